// The state of the interface, and what the planner can do to it. It knows nothing about keys.
import unicode
import ./route { Count, Name, Route, Stop, max_count }

pub type Side = on | off

// What the planner is typing. All but a new stop are about the selection.
pub type Question = new_stop(at: Size) | name | count
pub data Prompt { question: Question, answer: Text = "" }

pub type Notice = done(Text) | refused(Text)

pub data App {
  route: Route,
  // The selected stop, which is 0 while there are none.
  row: Size = 0,
  side: Side = :on,
  prompt: Prompt? = none,
  // What came of the last key.
  notice: Notice? = none,
}

pub fn App.new(take route: Route) -> App { App { route } }

// The selection stops at the edges.
pub fn App.move(edit self, down: Int, right: Int) {
  @row = (@row + down).clamp(0, max(@route.stops.size - 1, 0))
  if right != 0 {
    @side = if right > 0 { :off } else { :on }
  }
}

pub fn App.ask(edit self, question: Question, answer: Str = "") {
  @prompt = Prompt { question, answer }
}

// Acts on what was typed. An answer that's refused stays in the prompt, to be corrected.
pub fn App.submit(edit self) {
  prompt = @prompt else return
  answer = unicode.trim(prompt.answer)
  match prompt.question {
    :new_stop(at) => @add_stop(at, Name.of(answer) else return @refuse(needs_name))
    :name => @rename(Name.of(answer) else return @refuse(needs_name))
    :count => @set_count(parse_count(answer) else return @refuse(needs_count))
  }

  @prompt = none
}

const needs_name = "A stop needs a name."
const needs_count: Text = "Type a whole number of passengers, from 0 to {max_count}."

fn parse_count(text: Str) -> Count? { Count.of(try text.parse_digits(10)) }

fn App.refuse(edit self, reason: Str) { @notice = :refused(reason) }

fn App.add_stop(edit self, at: Size, name: Name) {
  @route.insert_stop(at, Stop { name })
  (@row, @side) = (at, :on)
}

fn App.rename(edit self, name: Name) {
  @route.replace_stop(@row, Stop { ..@route.stops[@row], name })
}

// Moves on to the next count, so that a sheet can be typed straight through.
fn App.set_count(edit self, count: Count) {
  stop = @route.stops[@row]
  match @side {
    :on => {
      @route.replace_stop(@row, Stop { ..stop, on: count })
      @move(0, 1)
    }
    :off => {
      @route.replace_stop(@row, Stop { ..stop, off: count })
      if @row + 1 < @route.stops.size { @move(1, -1) }
    }
  }
}

pub fn App.remove_stop(edit self) {
  name = @route.stops[@row].name
  @route.remove_stop(@row) catch refusal { return @refuse(refusal.message) }
  @notice = :done("Deleted {name}.")
  @move(0, 0)
}
