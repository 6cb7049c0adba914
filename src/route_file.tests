import ./fixtures { invented_route, route_of }

fn problem_with_surveys(surveys: Str) -> Text {
  text = `{"stops": [{"name": "A"}, {"name": "B"}], "surveys": [` + surveys + "]}"
  _ = decode(text) catch invalid { return "{invalid.reason}" }
  "valid"
}

test "a route reads back as it was" (seed: u64, size: u8, first: Stop, is_balancing: Bool) {
  var typed = invented_route(seed, size % 12, 50, 30)
  typed.insert_stop(0, first)
  if typed.can_split_at(size % 5) { typed.mark_split(size % 5) }
  typed.set_balancing(is_balancing)
  expect decode(encode(typed)) == typed
}

test "a file written by hand is read" {
  text = `{"stops": [{"name": "A", "on": 5}, {"name": "B", "off": 4}], "surveys": [{"from": 1, "to": 2, "riders": 3}]}`
  expect decode(text) == route_of([(5, 0), (0, 4)], [(0, 1, 3)])
}

test "a survey that goes backward, leaves the route or is repeated is refused" {
  expect problem_with_surveys(`{"from": 2, "to": 1, "riders": 3}`)
    == "the survey from stop 2 to stop 1 isn't a journey on the route"
  expect problem_with_surveys(`{"from": 1, "to": 3, "riders": 3}`).contains("isn't a journey")
  expect problem_with_surveys(`{"from": 0, "to": 1, "riders": 3}`).contains("surveys[0].from")
  expect problem_with_surveys(
    `{"from": 1, "to": 2, "riders": 3}, {"from": 1, "to": 2, "riders": 4}`
  ).contains("is there twice")
}

test "a stop with a bad count, a blank name or a misspelled field is refused" {
  fields =
    each(`"name": "A", "on": -1`, `"name": "A", "on": 1.5`, `"name": " "`, `"name": "A", "of": 1`)
  expect decode(`{"stops": [{` + fields + "}]}") fails Invalid { .. }
}

test "a split at the end of the route is refused" {
  expect decode(`{"stops": [{"name": "A"}, {"name": "B"}], "split_at": 2}`) fails Invalid { .. }
}

test "balancing is off unless the file says otherwise, and is only written while it's on" {
  expect not decode(each(`{"stops": []}`, `{"stops": [], "balancing": false}`)).is_balancing
  expect decode(`{"stops": [], "balancing": true}`).is_balancing
  expect not encode(route_of([(5, 0), (0, 4)])).contains("balancing")
}
