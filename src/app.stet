// The state of the interface, and what the planner can do to it. It knows nothing about keys.
import io
import unicode
import ./folder { CantSave }
import ./report
import ./route { Count, Journey, Name, Refusal, Route, Side, Stop, max_count, parse_count }
import ./route_file
import ./same_stops { has_as_many_visits, has_journey, has_locks_of, has_split_of }
import ./sheet
import ./study { Study }

pub table Screen | title: Str {
  counts         | "Counts"
  journeys       | "Journeys"
  split          | "Split"
}

// What the planner is typing. All but a new stop are about the selection.
pub type Question = new_stop(at: Size) | name | count | survey
pub data Prompt { question: Question, answer: Text = "" }

// Where the selection goes once an answer is entered.
pub type Heading = stay | up | down | right | next_count

pub type Notice = done(Text) | refused(Text)

// Whether the file has the route as it is now.
pub type Saving = saved | due | failed(reason: LogLine)

pub type App {
  // This is shared, since the whole App is copied for each key.
  pub readonly study: Frozen<Study>,
  // The route as it was before each edit, oldest first.
  history: List<Frozen<Route>> = [],
  pub readonly saving: Saving = :saved,
  // The route that was last loaded or saved, and each that has failed to save since. Such a save
  // may still have reached the file.
  maybe_on_file: List<Frozen<Route>>,
  pub readonly screen: Screen = :counts,
  // The selected stop, which is 0 while there are none.
  pub readonly row: Size = 0,
  pub readonly side: Side = :on,
  // The selected cell, which is outside the route while that has fewer than two stops.
  pub readonly journey: Journey = Journey { from: 0, to: 1 },
  pub prompt: Prompt? = none,
  pub is_showing_help: Bool = false,
  // What came of the last key.
  pub notice: Notice? = none,
}
  // **Every edit is due to be saved,** and only saving it says otherwise.
  claim every method except [save_route] {
    @saving is :due or (@study.route == old @study.route and @saving == old @saving)
  }

  // **Every edit can be undone.** A paste has its own claims for this rule and the next.
  claim every pub method except [undo, paste] {
    if @study.route == old @study.route {
      identical(@history, old @history)
    } else {
      identical(@history, old @history + [Frozen.of(old @study.route)])
    }
  }

  // **Only unlocking or undoing takes a lock away.**
  claim every pub method except [unlock, undo, paste] {
    keeps_locks(old @study.route, @study.route)
  }

  // **Balancing stays as the planner set it.**
  claim every pub method except [toggle_balancing, undo] {
    @study.route.is_balancing == old @study.route.is_balancing
  }

// Whether each lock still has its figure, where it was or moved along by a stop that came or went.
spec fn keeps_locks(before: Route, after: Route) -> Bool {
  n = before.stops.size
  any at in 0..=n {
    every journey, riders in before.surveys {
      moved = if after.stops.size > n {
        journey.after_insertion(at)
      } else if after.stops.size < n {
        journey.after_removal(at)
      } else {
        journey
      }

      after.surveys.get(moved) == some(riders)
    }
  }
}

pub fn App.new(take route: Route) -> App {
  App { maybe_on_file: [Frozen.of(route)], study: Frozen.of(Study.new(route)) }
}

// Goes to the next screen, or with -1 to the one before.
pub fn App.switch_screen(edit self, step: Int) {
  @screen = Screen.all[(Int(@screen) + step).floor_mod(Screen.all.size)]
}

pub fn App.move(edit self, down: Int, right: Int) {
  match @screen {
    :counts => {
      @select(@row + down, @journey.from, @journey.to)
      if right != 0 {
        @side = if right > 0 { :off } else { :on }
      }
    }
    :journeys => @select(@row, @journey.from + down, @journey.to + right)
    :split => @select(@row + down, @journey.from, @journey.to)
  }
}

// Each selection stops at the edges of its screen.
fn App.select(edit self, row: Int, from: Int, to: Int) {
  last = @study.route.stops.size - 1
  @row = row.clamp(0, max(last, 0))
  origin = from.clamp(0, max(last - 1, 0))
  @journey = Journey { from: origin, to: to.clamp(origin + 1, max(last, 1)) }
}

pub fn App.ask(edit self, question: Question, answer: Str = "") {
  @prompt = Prompt { question, answer }
}

// Acts on what was typed. An answer that's refused stays in the prompt, to be corrected.
pub fn App.submit(edit self, heading: Heading) {
  prompt = @prompt else return
  answer = unicode.trim(prompt.answer)
  match prompt.question {
    :new_stop(at) => @add_stop(at, Name.of(answer) else return @refuse(needs_name))
    :name => @rename(Name.of(answer) else return @refuse(needs_name))
    :count => @set_count(parse_count(answer) else return @refuse(needs_count))
    :survey => @lock(parse_count(answer) else return @refuse(needs_count))
  }

  @prompt = none
  @move_on(heading)
}

fn App.move_on(edit self, heading: Heading) {
  claim identical(self, App { ..old self, row: @row, side: @side, journey: @journey })

  match heading {
    :stay => {}
    :up => @move(-1, 0)
    :down => @move(1, 0)
    :right => @move(0, 1)
    :next_count => @select_next_count()
  }
}

// Goes from On to Off and then to the next stop, so that a sheet can be typed straight through.
fn App.select_next_count(edit self) {
  match @side {
    :on => @move(0, 1)
    :off => if @row + 1 < @study.route.stops.size { @move(1, -1) }
  }
}

const needs_name = "A stop needs a name."
const needs_count: Text = "Type a whole number of passengers, from 0 to {max_count}."

fn App.refuse(edit self, reason: Str) { @notice = :refused(reason) }

// An edit that fails changes nothing, and one that makes no difference leaves nothing to undo.
fn App.change_route<E>(edit self, change: fn(edit Route) fails E) {
  var changed = @study.route
  change(edit changed)
  if changed != @study.route { @record_edit(changed) }
}

// Every edit goes through here, so that it can be undone.
fn App.record_edit(edit self, take changed: Route) {
  @history.push(Frozen.of(@study.route))
  @adopt(changed)
}

pub fn App.undo(edit self) {
  // **Undo takes back just the last edit.**
  claim if old @history.is_empty() {
    identical(@study.route, old @study.route) and @history.is_empty()
  } else {
    identical(@history + [Frozen.of(@study.route)], old @history)
  }

  earlier = @history.pop() else return @refuse("There's nothing to undo.")
  @adopt(earlier)
  @notice = :done("Undid the last edit.")
}

fn App.adopt(edit self, take changed: Route) {
  @study = Frozen.of(Study.new(changed))
  @saving = :due

  // The route may now have fewer stops, so this brings the selection back inside it.
  @select(@row, @journey.from, @journey.to)
}

fn App.replace_stop(edit self, stop: Stop) {
  row = @row
  @change_route((edit changed) => changed.replace_stop(row, stop))
}

fn App.add_stop(edit self, at: Size, name: Name) {
  claim @study.route.stops
    == (old @study.route.stops)[..at] + [Stop { name }] + (old @study.route.stops)[at..]
  claim keeps_locks(old @study.route, @study.route)

  @change_route((edit changed) => changed.insert_stop(at, Stop { name }))
  (@row, @side) = (at, :on)
}

fn App.selected_stop(self) -> Stop { @study.route.stops[@row] }

// Whether the only difference between two routes is that the second has this stop at `at`.
spec fn only_replaces(before: Route, after: Route, at: Size, stop: Stop) -> Bool {
  at < before.stops.size
    and after.stops == before.stops[..at] + [stop] + before.stops[at + 1..]
    and after.surveys == before.surveys
    and after.split == before.split
}

fn App.rename(edit self, name: Name) {
  // **Renaming a stop loses no count.**
  claim only_replaces(old @study.route, @study.route, old @row, Stop {
    ..(old self).selected_stop(),
    name,
  })

  @replace_stop(Stop { ..@selected_stop(), name })
}

fn App.set_count(edit self, count: Count) {
  // **Typing a count changes just the one that's selected.**
  claim only_replaces(old @study.route, @study.route, old @row, match old @side {
    :on => Stop { ..(old self).selected_stop(), on: count }
    :off => Stop { ..(old self).selected_stop(), off: count }
  })

  stop = @selected_stop()
  match @side {
    :on => @replace_stop(Stop { ..stop, on: count })
    :off => @replace_stop(Stop { ..stop, off: count })
  }
}

pub fn App.remove_stop(edit self) {
  // **Deleting takes just the stop that's selected,** unless it has a lock.
  spec before = old @study.route
  spec at = old @row
  claim if (any journey, _ in before.surveys { journey.from == at or journey.to == at }) {
    @study.route == before
  } else {
    @study.route.stops == before.stops[..at] + before.stops[at + 1..]
  }

  name = @study.route.stops[@row].name
  row = @row
  @change_route((edit changed) => changed.remove_stop(row)) catch refusal {
    return @refuse(refusal.message)
  }

  @notice = :done("Deleted {name}. Press u to undo.")
}

// Makes the stops of a pasted sheet the route's.
pub fn App.paste(edit self, text: Str) {
  spec before = old @study.route
  spec is_taken = sheet.parse(text) succeeds
    and every journey, _ in before.surveys { has_journey(before.stops, journey, sheet.parse(text)) }

  // **A paste is taken whole or not at all,** the screen says which, and one undo takes it back.
  claim if is_taken {
    @study.route.stops == sheet.parse(text)
      and identical(@history, old @history + [Frozen.of(before)])
      and @notice is some(:done(_))
  } else {
    identical(self, App { ..old self, notice: @notice }) and @notice is some(:refused(_))
  }

  // **A paste never loses, changes or adds a lock,** and the mark stays with its stop.
  claim if is_taken {
    has_locks_of(@study.route, before)
      and has_locks_of(before, @study.route)
      and has_split_of(@study.route, before)
  }

  // **A paste never guesses which visit went or came,** for a lock or for the mark.
  claim every journey, _ in before.surveys {
    has_as_many_visits(before.stops, journey.from, @study.route.stops)
      and has_as_many_visits(before.stops, journey.to, @study.route.stops)
  }

  claim if before.split is some(marked) and @study.route.split is not none {
    has_as_many_visits(before.stops, marked, @study.route.stops)
  }

  // **A paste never sets a table of more than 500 stops to be worked out.**
  claim before Study.new(pasted) { pasted.stops.size <= 500 }

  stops = sheet.parse(text) catch e { return @refuse("Nothing was pasted: {e.explain()}") }
  var changed = @study.route
  changed.replace_stops(stops) catch lock {
    return @refuse("Nothing was pasted: {lock.explain(@study.route)}")
  }

  // Even a sheet that matches the route is recorded, or the undo that's offered would take back an
  // earlier edit.
  @record_edit(changed)
  (@row, @side) = (0, :on)
  pasted = @study.route.stops.size.with_noun("stop", "stops")
  @notice = :done("Pasted {pasted}. Press u to undo.")
}

// Says at once if the journey is locked, and not after the figure has been typed.
pub fn App.ask_for_survey(edit self, typed: Str) {
  if @study.route.surveys.has(@journey) { return @refuse(Refusal.locked.message) }
  @ask(:survey, typed)
}

fn App.lock(edit self, riders: Count) {
  // **A typed survey locks just the journey that's selected.**
  claim if old @study.route.is_journey(@journey) and not old @study.route.surveys.has(@journey) {
    @study.route.surveys.get(old @journey) == some(riders)
  }

  claim every other: Journey {
    other == old @journey
      or @study.route.surveys.get(other) == (old @study.route.surveys).get(other)
  }

  claim @study.route.stops == old @study.route.stops, @study.route.split == old @study.route.split
  claim keeps_locks(old @study.route, @study.route)

  journey = @journey
  @change_route((edit changed) => changed.lock(journey, riders)) catch refusal {
    @refuse(refusal.message)
  }
}

pub fn App.unlock(edit self) {
  // **Unlocking takes away just the lock that's selected.**
  claim every each: Journey {
    @study.route.surveys.get(each)
      == if each == old @journey { none } else { (old @study.route.surveys).get(each) }
  }

  claim @study.route.stops == old @study.route.stops, @study.route.split == old @study.route.split

  journey = @journey
  riders = @study.route.surveys.get(journey) else return @refuse("That journey isn't locked.")
  @change_route((edit changed) => changed.unlock(journey))
  @notice = :done("Unlocked the journey that was surveyed at {riders}.")
}

// Marks the split at the stop of the selected row, or clears it if it's there already.
pub fn App.toggle_split(edit self) {
  claim @study.route.stops == old @study.route.stops,
    @study.route.surveys == old @study.route.surveys

  // **The mark goes to the selected stop,** and is only cleared by choosing its own stop.
  spec chosen = old (if @screen is :journeys { @journey.from } else { @row })
  claim if old @study.route.split == chosen {
    @study.route.split is none
  } else if 0 < chosen < @study.route.stops.size - 1 {
    @study.route.split == chosen
  } else {
    @study.route.split == old @study.route.split
  }

  at = if @screen is :journeys { @journey.from } else { @row }
  mark: Size? = if @study.route.split == at { none } else { at }
  @change_route((edit changed) => changed.mark_split(mark)) catch refusal {
    @refuse(refusal.message)
  }
}

pub fn App.toggle_balancing(edit self) {
  // **Balancing never changes what was typed or locked.**
  claim @study.route.stops == old @study.route.stops,
    @study.route.surveys == old @study.route.surveys,
    @study.route.split == old @study.route.split
  claim @study.route.is_balancing != old @study.route.is_balancing

  is_on = not @study.route.is_balancing
  @change_route((edit changed) => changed.set_balancing(is_on))
}

// `save` writes the route to its file, and is given the routes that it may write over.
pub fn App.save_route(edit self, save: fn(Route, [Frozen<Route>]) fails CantSave) {
  current = Frozen.of(@study.route)
  @maybe_on_file.push_unique(current)
  save(@study.route, @maybe_on_file) catch e {
    @saving = :failed(e.reason)
    return
  }

  @maybe_on_file = [current]
  @saving = :saved
}

// `save` writes the report to a new file, and returns its name.
pub fn App.save_comparison(edit self, save: fn(Str) -> Text fails io.Error) {
  csv = report.comparison_csv(@study) catch reason { return @refuse(reason.message) }
  name = save(csv) catch e { return @refuse("The comparison wasn't saved: {e}") }
  @notice = :done("Saved the comparison as {name}, in the route's folder.")
}

const example: [u8] = embed "example.json"

pub fn App.load_example(edit self) {
  require @study.route.stops.is_empty()

  var loaded = route_file.decode(example) catch _ { panic("the example is a valid route") }
  loaded.set_balancing(@study.route.is_balancing)
  @change_route((edit changed) => changed = copy loaded)
  @notice = :done("The stops are real, but these counts and surveys are made up.")
}
