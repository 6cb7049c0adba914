import ./fixtures { named_surveys, route_of }

test "the load is what has boarded so far, less what has got off" {
  expect route_of([(10, 0), (5, 4), (0, 11)]).loads() == [10, 11, 0]
  expect route_of([(1, 0), (0, 4)]).loads() == [1, -3]
  expect Route.new().loads().is_empty()
}

test "a locked figure can only be changed by unlocking it" {
  var current = route_of([(9, 0), (0, 4), (0, 5)], [(0, 1, 4)])
  journey = Journey { from: 0, to: 1 }
  expect current.lock(journey, 3) fails :locked
  expect named_surveys(current) == ["AB 4"]
  current.unlock(journey)
  current.lock(journey, 3)
  expect named_surveys(current) == ["AB 3"]
}

test "a survey can't go backward, stay at one stop or leave the route" {
  var current = route_of([(9, 0), (0, 9)])
  (from, to) = each((1, 0), (1, 1), (0, 2))
  expect current.lock(Journey { from, to }, 1) fails :not_a_journey
}

test "surveys keep to their stops as others come and go" {
  var current = route_of(List.filled(4, (0, 0)), [(0, 1, 4), (1, 3, 2)])
  at = each(0..=4)
  current.insert_stop(at, Stop { name: "New" })
  expect named_surveys(current) == ["AB 4", "BD 2"]
  current.remove_stop(at)
  current.remove_stop(2)
  expect named_surveys(current) == ["AB 4", "BD 2"]
  expect current.remove_stop(each(0..3)) fails :stop_surveyed
}

test "the split keeps to its stop, until that's deleted or becomes an end" {
  var current = route_of(List.filled(5, (0, 0)))
  current.mark_split(2)
  current.insert_stop(2, Stop { name: "New" })
  expect current.split == 3
  current.remove_stop(0)
  current.remove_stop(4)
  expect current.split == 2 and current.stops[2].name == "C"
  current.remove_stop(each(2, 3))
  expect current.split is none
}
