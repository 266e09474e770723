// These tests run whole copies of the program on a simulated machine.
import json
import extra/tui
import server/scenarios {
  HostProcess, becomes_true, main_host, read_file, run_command, start_command, write_file,
}
import ./answers
import ./keyboard { backspace, clear_line, down, right, to_row }
import ./main
import ./read_back { Exported, compact }
import ./samples { picks, small_form }

fn screen(app: HostProcess) -> Text {
  var pane = tui.Pane.new(80, 24, 0)
  _ = pane.push(app.terminal_output().bytes)
  pane.frame(0).text()
}

// Types the keys, and waits for the screen to show the text.
fn press(app: HostProcess, keys: Str, expected: Str) {
  app.type_text(keys)
  expect becomes_true(10s, () => screen(app).contains(expected))
}

fn start() -> HostProcess {
  app = start_command("", has_terminal: true)
  press(app, "", "Dimensions")
  app
}

data SavedRules is json.Json { must_run: List<Map<Text, Text>> }

test "the example in README.md runs as it's shown" with scenarios {
  scenarios.run(main.main, autostart: false, () => {
    app = start()
    press(app, "aos: linux, windows, macos +15\racpu: x86, arm\r", "6 jobs, 90 min. Full coverage")
    press(app, "2a{right.repeat(3)}{down}{right.repeat(2)}\r", "5 jobs, 65 min.")
    press(app, "3a{right}{down}{right}\r", "os=linux, cpu=x86")
    press(app, "4{down}\r40\r", "4 jobs, 40 min. Partial coverage: 1 of 5 usable pairs untested.")
    press(app, "{down}\r{backspace}3\r5", "Run 2: 2 jobs, 35 min")
    press(app, "e\r", "Exported 6 jobs to jobs.json.")
    app.type_text("q")
    expect app.wait_for_exit(5s) == 0
    expect compact(run_command("--build 412").stdout)
      == [
        `{"run":2,"runs":2,"minutes":35,"allowance_minutes":40,"jobs":[`,
        `{"run":2,"values":{"os":"linux","cpu":"x86"},"minutes":10,"must_run":true},`,
        `{"run":2,"values":{"os":"macos","cpu":"x86"},"minutes":25,"must_run":false}],`,
        `"invalid_must_runs":[]}`,
      ].join("")
  })
}

test "an answer survives a kill" with scenarios {
  scenarios.run(main.main, autostart: false, () => {
    first = start()
    press(first, "aos: linux, macos\racpu: x86, arm\r", "4 jobs")
    first.signal(:kill)
    press(start(), "", "4 jobs")
  })
}

test "the most runs is still there after a restart" with scenarios {
  scenarios.run(main.main, autostart: false, () => {
    first = start()
    press(first, "4{down}{down}\r{backspace}3\r", "Most runs in the rotation    3")
    first.type_text("q")
    expect first.wait_for_exit(5s) == 0
    press(start(), "4", "Most runs in the rotation    3")
  })
}

test "a value stays off through an edit and a restart, and keeps its forbidden pair"
    with scenarios {
  scenarios.run(main.main, autostart: false, () => {
    to_macos = to_row(3)
    first = start()
    press(first, "aos: linux, windows, macos +15\racpu: x86, arm\r2a   {down}  \r", "5 jobs")
    press(first, "{to_macos}o\r{clear_line}darwin +20\r", "darwin  +20 min  (off)")
    first.type_text("q")
    expect first.wait_for_exit(5s) == 0

    second = start()
    press(second, "", "darwin  +20 min  (off)")
    press(second, "2", "os=darwin, cpu=arm")
    press(second, "{to_macos}o", "5 jobs, 70 min.")
    press(second, "5", "darwin   x86")
    expect not screen(second).contains("darwin   arm")
  })
}

test "names that are edited to have a colon and a comma mean the same after a restart"
    with scenarios {
  scenarios.run(main.main, autostart: false, () => {
    var form = small_form()
    form.add_must_run(picks(form, "linux"))
    write_file("matrix.json", answers.encode(form))
    first = start()
    press(
      first,
      "\r{clear_line}os: family\r{down}\r{clear_line}linux, musl +2\r",
      "6 jobs, 94 min.",
    )
    press(first, "e\r", "Exported 6 jobs")
    first.type_text("q")
    expect first.wait_for_exit(5s) == 0
    saved = read_file("matrix.json") else panic("the answers weren't saved")
    expect json.decode<SavedRules>(saved).must_run
      == [Map.of_pairs([("os: family", "linux, musl")])]

    exported = read_file("jobs.json") else panic("nothing was exported")
    write_file("jobs.json", "earlier")
    second = start()
    press(second, "", "6 jobs, 94 min.")
    press(second, "e\r", "Exported 6 jobs")
    expect read_file("jobs.json") == exported
  })
}

test "of two copies that change one file at once, one is saved and the other is told"
    with scenarios {
  scenarios.run(main.main, autostart: false, () => {
    copies = [start(), start()]
    for at, app in copies { app.type_text("aos: system{at}\r") }
    for at, app in copies { press(app, "", "    system{at}") }
    loser =
      copies.find_where(app => screen(app).contains("Not saved")) else panic("neither was told")
    for app in copies { app.type_text("q") }
    expect copies[loser].wait_for_exit(5s) == 1 and copies[1 - loser].wait_for_exit(5s) == 0
    press(start(), "", "system{1 - loser}")
  })
}

test "a save that failed is tried again by itself" with scenarios {
  scenarios.run(main.main, autostart: false, () => {
    first = start()
    main_host().edit_disk(disk => disk.free_bytes = 0)
    press(first, "aos: linux\r", "Not saved")
    main_host().edit_disk(disk => disk.free_bytes = 1 << 20)
    expect becomes_true(10s, () => not screen(first).contains("Not saved"))
    first.signal(:kill)
    press(start(), "", "linux")
  })
}
