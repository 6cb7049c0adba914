import ./fixtures { route_of }

test "the load is what has boarded so far, less what has got off" {
  expect route_of([(10, 0), (5, 4), (0, 11)]).loads() == [10, 11, 0]
  expect route_of([(1, 0), (0, 4)]).loads() == [1, -3]
  expect Route.new().loads().is_empty()
}
