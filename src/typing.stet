// Typing an answer: the keys that begin and end one, and the prompt that shows it.
import extra/term_ui as ui
import ./app { App, Question }
import ./drawing { shorten, strong, widest }
import ./route { max_count }

// The keys that begin typing a number. A sign or a point does too, so that -3 is refused and isn't
// taken as 3.
const number_keys = "0123456789-.,"

// Calls `begin` with the key, if one that begins a number was pressed.
pub fn on_number_key(begin: fn(Str)) {
  for key in number_keys.chars {
    if ui.is_pressed(:char(key)) { begin("{key}") }
  }
}

// The keys that close a prompt, apart from Enter, which its text input takes and reports.
pub fn handle_keys(edit state: App, question: Question) {
  if question is :count | :survey { handle_number_endings(edit state, question) }
  if ui.is_pressed(:escape, help: "cancel") { state.prompt = none }
}

// As in a spreadsheet, a key that leaves the cell enters the number.
fn handle_number_endings(edit state: App, question: Question) {
  if ui.is_pressed(:tab) {
    state.submit(if question is :count { :next_count } else { :right })
  }

  if ui.is_pressed(:up) { state.submit(:up) }
  if ui.is_pressed(:down) { state.submit(:down) }
  if ui.is_pressed(:tab, mods: :shift) or ui.is_pressed(:page_up) or ui.is_pressed(:page_down) {
    handle_enter(edit state)
  }
}

pub fn handle_enter(edit state: App) {
  state.submit(if state.prompt?.question is some(:count) { :next_count } else { :stay })
}

// Shows the prompt, if one is open. Like `ui.text_input`, it returns true when Enter is pressed.
pub fn prompt_line(edit state: App, columns: Size) -> Bool {
  label = question_text(state, state.prompt?.question else return false)
  var is_entered = false

  // The question makes way for a gap, the cursor and as much of the answer as a count can take.
  answer_width = min(state.prompt?.answer.size else 0, widest([max_count])) + 2
  ui.row(gap: 1, () => {
    ui.label(shorten(label, columns - answer_width), style: strong)
    if edit state.prompt is some(prompt) {
      is_entered = ui.text_input("answer", edit prompt.answer)
    }
  })

  is_entered
}

fn question_text(state: App, question: Question) -> Text {
  match question {
    :new_stop(at) => "Name of the new stop {at + 1}:"
    :name => "Name of stop {state.row + 1}:"
    :count => "Got {state.side.name} at stop {state.row + 1}:"
    :survey => "Riders surveyed from stop {state.journey.from + 1} to stop {state.journey.to + 1}:"
  }
}
