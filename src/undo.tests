// Taking edits back.
import ./fixtures { invented_route, route_of }
import ./keyboard { Step, escape, open }

test "undo goes back through every edit" (seed: u64, size: u8, steps: List<Step>) {
  original = invented_route(seed, size % 6, 6, 25)
  var desk = open(original)
  for step in steps.first_items(30) { _ = desk.press(step.keys + escape) }
  expect desk.press("u".repeat(31)).contains("nothing to undo")
  expect desk.state.study.route == original
}

test "undo brings back a deleted stop and its table, which have to be saved" {
  var desk = open(route_of([(7, 0), (0, 7)]))
  _ = desk.press("d")
  desk.state.save_route((_, _) => {})
  expect desk.state.saving is :saved
  expect desk.press("u\t").contains("~7") and desk.state.saving is :due
}
