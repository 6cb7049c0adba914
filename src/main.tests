// These tests run the real main on a simulated machine, and type at its terminal.
import extra/tui
import server/scenarios {
  HostProcess, becomes_true, main_host, read_file, remove_file, run_command, start_command, wait,
  write_file,
}
import ./fixtures { plain_counts, route_of, short_exit_counts, with_balancing, with_names }
import ./keyboard { alt, ctrl_c, down, end, escape, left, paste, right, up }
import ./report
import ./route { Route }
import ./study { Study }

const route_path = "534/route.json"

fn with_route(typed: Route, story: fn()) {
  scenarios.run(main, autostart: false, () => {
    write_file(route_path, route_file.encode(typed))
    story()
  })
}

fn saved_route() -> Route {
  route_file.decode(read_file(route_path) else panic("it's missing"))
}

fn screen(program: HostProcess) -> Text {
  var pane = tui.Pane.new(80, 24, 0)
  _ = pane.push(program.terminal_output().bytes)
  pane.frame(0).text()
}

// Types the keys, and waits for the screen to show the text.
fn press(program: HostProcess, keys: Str, expected: Str) {
  program.type_text(keys)
  expect becomes_true(5s, () => screen(program).contains(expected))
}

fn start() -> HostProcess {
  program = start_command("534", has_terminal: true)
  press(program, "", "Where the Riders Went")
  program
}

fn fill_disk() { main_host().edit_disk(disk => disk.free_bytes = 0) }

test "a new route is saved as it's typed, and is there after a kill" with scenarios {
  scenarios.run(main, autostart: false, () => {
    first = start()
    press(first, "aA\r5\r0\raB\r0\r5\r\t5\r", "[5]")
    first.signal(:kill)
    expect saved_route() == route_of([(5, 0), (0, 5)], [(0, 1, 5)])

    second = start()
    press(second, "\t", "[5]")
    second.type_text("q")
    expect second.wait_for_exit(1s) == 0
  })
}

test "the README's example goes from counts to a saved comparison" with scenarios {
  scenarios.run(main, autostart: false, () => {
    program = start()
    stops = "aAshram\r50\r0\raAIIMS\r30\r20\raSaket\r20\r30\raMehrauli\r0\r50\r"
    press(program, stops, "All 4 stops")
    press(program, "\t{right}12\r", "1 Ashram          50   ~20   [12]  ~18")
    press(program, "\t{up}{up}m", "Split at AIIMS")
    program.type_text("sq")
    expect program.wait_for_exit(1s) == 0
    saved = read_file("534/comparison-1.csv") else panic("it's missing")
    expect saved.replace("\r\n", "\n").contains("""
      Outcome,Who,Riders,Peak load,Buses
      Today,The whole route,100,60
      Lose,Within Ashram (stop 1) to AIIMS (stop 2),20,50,12% fewer
      Gain,Within AIIMS (stop 2) to Mehrauli (stop 4),50,60,6% more
      Lose,Must change buses,30
      """)
  })
}

test "a pasted route is saved, and is there when the folder is reopened" with scenarios {
  scenarios.run(main, autostart: false, () => {
    first = start()
    sheet = paste("A\t50\t0\rB\t30\t20\rC\t20\t30\rD\t0\t50")
    press(first, sheet, "Pasted 4 stops. Press u to undo.")
    press(first, "u", "Press a to add")
    expect saved_route() == Route.new()

    // A slow line may deliver a paste in pieces.
    first.type_text(sheet[..14])
    wait(3s)
    expect saved_route() == Route.new()
    press(first, sheet[14..], "Pasted 4 stops.")
    first.signal(:kill)
    expect saved_route() == route_of(plain_counts)
    press(start(), "", "All 4 stops")
  })
}

test "Alt-B doesn't leave a rename, but Esc does, and b after a pause is a command" with scenarios {
  with_route(route_of(plain_counts), () => {
    program = start()
    press(program, "{down}r{alt("b")}{end} Gate\r", "2 B Gate")
    expect saved_route().stops.map(stop => stop.name) == ["A", "B Gate", "C", "D"]
    expect not saved_route().is_balancing

    press(program, "r", "Name of stop 2")
    program.type_text(escape)
    wait(200ms)
    expect not screen(program).contains("Name of stop 2")
    press(program, "b", "Balancing is on")
  })
}

test "Alt with a command's letter doesn't run it" with scenarios {
  original = route_of(plain_counts, [(0, 2, 12)])
  with_route(original, () => {
    program = start()
    press(program, "\t{right}", "[12] surveyed and locked")
    program.type_text(alt("d") + alt("b") + alt("m") + alt("q"))
    wait(1s)
    expect program.exit_code() is none and saved_route() == original

    program.type_text("\t\t{down}{alt("d")}{alt("m")}q")
    expect program.wait_for_exit(1s) == 0 and saved_route() == original
  })
}

test "a route that's too long to paste still opens, and can be added to" with scenarios {
  with_route(route_of(List.filled(501, (0, 0))), () => {
    program = start()
    press(program, "", "All 501 stops")
    press(program, "aDepot\r", "All 502 stops")
    expect saved_route().stops.size == 502
  })
}

test "Ctrl-C keeps the edits, and isn't a success" with scenarios {
  with_route(route_of([(5, 0), (0, 5)]), () => {
    program = start()
    program.type_text("6\r{ctrl_c}")
    expect program.wait_for_exit(1s) == 130 and saved_route() == route_of([(6, 0), (0, 5)])
  })
}

test "a second copy can't open the same route" with scenarios {
  with_route(route_of([(5, 0), (0, 5)]), () => {
    first = start()
    second = start_command("534", has_terminal: true)
    press(first, "6\r", "6 got on")
    expect second.wait_for_exit(1s) == 1 and screen(second).contains("open in another window")
    expect saved_route() == route_of([(6, 0), (0, 5)])
  })
}

test "a failed save is shown, and tried again" with scenarios {
  with_route(route_of([(5, 0), (0, 5)]), () => {
    program = start()
    fill_disk()
    press(program, "6\r", "Not saved")
    main_host().edit_disk(disk => disk.free_bytes = 1 << 30)
    expect becomes_true(5s, () => not screen(program).contains("Not saved"))
    expect saved_route() == route_of([(6, 0), (0, 5)])
  })
}

test "a save that reached the file, but was reported as failed, doesn't stop later ones"
    with scenarios {
  good_syncs = each(0, 1)
  with_route(route_of([(5, 0), (0, 5)]), () => {
    program = start()
    main_host().edit_disk(disk => disk.syncs_before_failure = good_syncs)
    press(program, "6\r", "Not saved")
    expect saved_route() == route_of([(5 + good_syncs, 0), (0, 5)])
    press(program, "{left}7\r", "7 got on")
    main_host().edit_disk(disk => disk.syncs_before_failure = none)
    expect becomes_true(5s, () => not screen(program).contains("Not saved"))
    expect saved_route() == route_of([(7, 0), (0, 5)])
  })
}

test "a route that can't be saved is printed at the end" with scenarios {
  with_route(route_of([(5, 0), (0, 5)]), () => {
    program = start()
    fill_disk()
    program.type_text("6\rq")
    expect program.wait_for_exit(1s) == 1 and program.terminal_output().contains(`"on": 6`)
    expect saved_route() == route_of([(5, 0), (0, 5)])
  })
}

test "a route that's put in the folder while it's open isn't written over" with scenarios {
  with_route(route_of([(5, 0), (0, 5)]), () => {
    program = start()
    other = route_of([(9, 0), (0, 2), (0, 7)])
    write_file(route_path, route_file.encode(other))
    press(program, "6\r", "6 got on")
    expect saved_route() == other and screen(program).contains("Not saved")
    program.type_text("q")
    expect program.wait_for_exit(1s) == 1 and program.terminal_output().contains(`"on": 6`)
    expect saved_route() == other
  })
}

// The planner types a count. The rest are done to the file by something else.
type Event = typed | replaced | damaged | put_back | removed

test "an edit is saved just when that destroys nothing, and the screen says if it isn't"
    with scenarios {
  events = [each(Event.all), each(Event.all), each(Event.all)]
  with_route(route_of([(5, 0), (0, 5)]), () => {
    program = start()
    var own = saved_route(), unsaved: Route? = none, foreign: Text? = none
    for at, event in events {
      match event {
        :typed => {
          program.type_text("{10 + at}\r{left}")
          unsaved = route_of([(10 + at, 0), (0, 5)])
        }
        :replaced => foreign = route_file.encode(route_of([(20 + at, 0), (0, 5)]))
        :damaged => foreign = `{"stops": [`
        :put_back => {
          write_file(route_path, route_file.encode(own))
          foreign = none
        }
        :removed => {
          remove_file(route_path)
          foreign = none
        }
      }

      if event is :replaced | :damaged and foreign is some(text) { write_file(route_path, text) }
      wait(2 * retry_interval)
      if foreign is not none {
        expect read_file(route_path) == foreign
      } else if unsaved.take() is some(edited) {
        expect saved_route() == edited
        own = edited
      }

      expect screen(program).contains("Not saved") == (unsaved is not none)
    }
  })
}

type Departure = quit | ctrl_c | terminated | hung_up | input_closed

fn leave(program: HostProcess, how: Departure) {
  match how {
    :quit => program.type_text("q")
    :ctrl_c => program.type_text(ctrl_c)
    :terminated => program.signal(:term)
    :hung_up => program.signal(:hup)
    :input_closed => program.close_input()
  }
}

test "however it ends, a save that had failed is tried once more" with scenarios {
  how = each(Departure.all)
  with_route(route_of([(5, 0), (0, 5)]), () => {
    program = start()
    fill_disk()
    press(program, "6\r", "Not saved")
    main_host().edit_disk(disk => disk.free_bytes = 1 << 30)
    leave(program, how)
    expect program.wait_for_exit(1s) is not none and saved_route() == route_of([(6, 0), (0, 5)])
  })
}

test "however it ends, a route that still can't be saved is printed" with scenarios {
  how = each(Departure.all)
  with_route(route_of([(5, 0), (0, 5)]), () => {
    program = start()
    fill_disk()
    press(program, "6\r", "Not saved")
    leave(program, how)
    expect program.wait_for_exit(1s) is some(code) and code != 0
    expect program.terminal_output().contains(`"on": 6`)
  })
}

test "whatever fails, the file has the old route or the new one, and the new one after a clean exit"
    with scenarios {
  (before, after) = (route_of([(5, 0), (0, 5)]), route_of([(6, 0), (0, 5)]))
  with_route(before, () => {
    exit_code = simulate(() => {
      program = start_command("534", has_terminal: true)
      _ = becomes_true(
        1m,
        () => program.exit_code() is not none or screen(program).contains("Riders"),
      )
      program.type_text("6\rq")
      program.wait_for_exit(5m)
    })

    expect saved_route() == after or (saved_route() == before and exit_code != 0)
  })
}

test "a file that isn't a route is left alone" with scenarios {
  scenarios.run(main, autostart: false, () => {
    write_file(route_path, "shopping list")
    program = start_command("534", has_terminal: true)
    expect program.wait_for_exit(1s) == 1 and screen(program).contains("route.json isn't valid")
    expect read_file(route_path) == "shopping list"
  })
}

test "it says so if there's no terminal" with scenarios {
  scenarios.run(main, autostart: false, () => {
    outcome = run_command("534")
    expect outcome.exit_code == 1 and outcome.stderr.contains("can't use the terminal")
  })
}

test "each comparison gets a file of its own" with scenarios {
  with_route(route_of([(9, 0), (0, 2), (0, 3), (0, 4)]), () => {
    write_file("534/comparison-1.csv", "last week's")
    program = start()
    press(program, "{down}ms", "comparison-2.csv")
    press(program, "{down}ms", "comparison-3.csv")
    expect read_file("534/comparison-1.csv") == "last week's"
    expect read_file("534/comparison-2.csv") is some(csv) and csv.contains("Must change buses,7")
    expect read_file("534/comparison-3.csv") is some(csv) and csv.contains("Must change buses,4")
    expect saved_route().split == 2
  })
}

test "a split with equal halves changes nothing, on the screen or in its file" with scenarios {
  with_route(
    with_names(route_of([(10, 0), (10, 10), (0, 10)]), ["Ashram", "AIIMS", "Saket"]),
    () => {
      program = start()
      press(program, "\t\t{down}ms", "Saved the comparison")
      lines = screen(program).lines().map(line => line.words().list().join(" "))
      expect lines.has("Same Ashram to AIIMS 10 10 as today")
      expect lines.has("Same AIIMS to Saket 10 10 as today")
      expect lines.has("[0] surveyed and ~0 estimated") and not screen(program).contains("led by")
      expect read_file("534/comparison-1.csv") is some(csv)
        and csv.lines().has("Ashram (stop 1),AIIMS (stop 2),,10,Same,same wait")
    },
  )
}

test "whatever fails, a comparison is whole or missing, and is there if the screen said so"
    with scenarios {
  var typed = route_of([(9, 0), (0, 2), (0, 7)])
  typed.mark_split(1)
  whole = report.comparison_csv(Study.new(typed))
  with_route(typed, () => {
    write_file("534/comparison-1.csv", "last week's")
    was_told = simulate(() => {
      program = start_command("534", has_terminal: true)
      _ = becomes_true(
        1m,
        () => program.exit_code() is not none or screen(program).contains("Riders"),
      )
      program.type_text("s")
      is_saved = becomes_true(1m, () => screen(program).contains("Saved the comparison"))
      program.type_text("q")
      _ = program.wait_for_exit(5m)
      is_saved
    })

    saved = read_file("534/comparison-2.csv")
    expect saved == whole or (saved is none and not was_told)
    expect read_file("534/comparison-1.csv") == "last week's" and saved_route() == typed
  })
}

test "a comparison that can't be saved is reported" with scenarios {
  with_route(route_of([(9, 0), (0, 2), (0, 7)]), () => {
    program = start()
    press(program, "{down}m", "Split at")
    fill_disk()
    press(program, "s", "The comparison wasn't saved")
    expect read_file("534/comparison-1.csv") is none
  })
}

test "a balanced route is saved as it was typed, and looks the same when it's reopened"
    with scenarios {
  (typed, cell, stars) = each(
    (route_of(short_exit_counts), "*20 (18)", 4),
    (route_of([(10, 0), (0, 3), (0, 3), (0, 3)]), "*4 (3)", 2),
  )

  with_route(typed, () => {
    first = start()
    press(first, "b", "Balancing is on")
    balanced = screen(first)
    expect balanced.contains(cell) and balanced.count("*") == stars  // The total has one too.
    first.type_text("q")
    expect first.wait_for_exit(1s) == 0 and saved_route() == with_balancing(typed)

    second = start()
    expect screen(second) == balanced
    press(second, "b", "Can't be reconciled")
    expect saved_route() == typed
  })
}
