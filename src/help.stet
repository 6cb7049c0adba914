// The list of keys.
import extra/term_ui as ui
import ./drawing { strong }

const keys: [(Str, Str); 15] = [
  ("Tab", "Go to the next screen: Counts, Journeys or Split"),
  ("Arrows", "Move. So do Page Up, Page Down, Home and End"),
  ("b", "Balance counts that don't quite agree, or stop doing so"),
  ("m", "Mark the split at this row's stop, or clear it"),
  ("s", "Save the split's comparison as a CSV file"),
  ("u", "Undo the last edit"),
  ("q", "Quit. Every edit is saved as you make it"),
  ("Counts", ""),
  ("0-9", "Type the selected count, and press Enter"),
  ("a  i", "Add a stop after this one, or insert one before it"),
  ("r  d", "Rename or delete this stop"),
  ("Paste", "Replace the stops with a spreadsheet's name, On and Off"),
  ("Journeys", ""),
  ("0-9", "Type a surveyed total, and press Enter to lock it"),
  ("d", "Unlock it, so that it's estimated again"),
]

pub fn dialog(edit is_open: Bool) {
  ui.dialog("help", "Keys", width: :fixed(72), () => {
    for (key, meaning) in keys {
      ui.row(() => {
        is_heading = meaning.is_empty()
        ui.label(if is_heading { key } else { "  {key}" }, style: strong, width: :fixed(10))
        ui.label(meaning)
      })
    }

    ui.label("")
    ui.label("[n] was surveyed, and ~n is an estimate. A plain n is a count,")
    ui.label("or follows from the counts. Underlined journeys cross the split.")
    ui.label("*n is a count that balancing changed, and (n) is what you typed.")
    ui.key_help()
    if ui.is_pressed(:escape, help: "close")
        or ui.is_pressed(:char('?'))
        or ui.is_pressed(:char('q')) {
      is_open = false
    }
  })
}
