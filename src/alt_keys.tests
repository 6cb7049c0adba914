// Keys that are pressed with Alt, which a terminal sends as Esc and then the key.
import ./fixtures { plain_route, route_of }
import ./keyboard {
  alt, delete, down, end, escape, home, left, open, page_down, page_up, right, shift_tab, up,
}
import ./route { Route }

// Each key with Alt, both as Esc and that key, and as the terminals that have a code for Alt send
// it. Alt with Esc is left out, since that's just Esc twice.
fn alt_keys() -> List<Text> {
  var keys = List.filled_by(128, code => "{Char(u8(code))}").filter(key => key != escape)
  keys.extend(["é", up, down, left, right, home, end, page_up, page_down, delete, shift_tab])
  codes = ["1;3A", "1;3B", "1;3C", "1;3D", "1;3F", "1;3H", "3;3~", "5;3~", "6;3~", "13;3u", "27;3u"]
  keys.map(key => alt(key)) + codes.map(code => "\x1b[{code}")
}

test "no Alt key changes the route, closes or opens anything, or runs a command" {
  // There's an edit to undo, a split to save, and a lock to remove or an empty route to fill.
  (original, edits) = each(
    (route_of([(9, 0), (2, 4), (1, 3), (0, 5)], [(0, 1, 4)]), "{down}m{down}"),
    (Route.new(), "b"),
  )

  place = each("", "?", "5", "a", "aNew stop", "r", "\t", "\t?", "\t{right}5", "\t\t")
  for key in alt_keys() {
    var desk = open(original)
    _ = desk.press(edits + place)
    before = desk.state
    _ = desk.press(key)
    after = desk.state
    expect after.study.route == before.study.route and not desk.session.has_quit()
    expect after.prompt?.question == before.prompt?.question
    expect after.is_showing_help == before.is_showing_help and after.notice is none
    expect (after.screen, after.row, after.side, after.journey)
      == (before.screen, before.row, before.side, before.journey)

    // A prompt may lose a word, but nothing is typed into it.
    expect (after.prompt?.answer.size else 0) <= (before.prompt?.answer.size else 0)
  }
}

test "in a prompt, Alt keys move and erase by words" {
  (keys, name) = each(
    ("{alt("b")}Old ", "A Old Gate"),
    ("{home}{alt("f")}shram", "Ashram Gate"),
    ("{alt("b")}{alt("d")}Depot", "A Depot"),
  )

  var desk = open(route_of([(7, 0), (0, 7)]))
  _ = desk.press("r Gate{keys}\r")
  expect desk.state.study.route.stops.map(stop => stop.name) == [name, "B"]
}

test "Esc twice at once is Esc, and not Alt" {
  var desk = open(plain_route())
  expect desk.press("{down}r Gate").contains("Name of stop 2: AIIMS Gate")
  _ = desk.press(escape + escape)
  expect desk.state.prompt is none and desk.state.study.route == plain_route()
}
