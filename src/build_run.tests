// These tests run the real main on a simulated machine, with no terminal.
import server/scenarios { CommandResult, read_file, run_command, write_file }
import ./form { Form, RunCount }
import ./main
import ./read_back { Printed, compact, export_of }
import ./samples {
  Outage, Sketch, picks, plain_form, small_form, small_rotation, switch, with_stranded_s390x,
}

fn printed(arguments: Str) -> Printed {
  ended = run_command(arguments)
  expect ended.exit_code == 0
  json.decode<Printed>(ended.stdout)
}

// Returns what `--build 1` prints for the form, without its spaces.
fn compact_run(form: Form) -> Text {
  write_file("matrix.json", answers.encode(form))
  ended = run_command("--build 1")
  expect ended.exit_code == 0
  compact(ended.stdout)
}

fn failure(message: Str) -> CommandResult {
  CommandResult { exit_code: 1, stderr: "build-matrix: {message}\n" }
}

test "builds get the runs in turn, and no file changes" with scenarios {
  scenarios.run(main.main, autostart: false, () => {
    saved = answers.encode(small_rotation())
    write_file("matrix.json", saved)
    jobs = export_of(Plan(small_rotation())).jobs
    first = Printed {
      run: 1,
      runs: 3,
      minutes: 40,
      allowance_minutes: 40,
      jobs: copy jobs[..4],
      invalid_must_runs: [],
    }

    for build in [1, 4, 1_000_000_000_000] { expect printed("--build {build}") == first }
    expect printed("--build 5") == Printed { ..first, run: 2, minutes: 25, jobs: [jobs[4]] }
    expect run_command("--build 3").stderr.lines() == [
      "3 runs, 6 jobs, longest run 40 min. For the runs together, not one night:",
      "Full coverage of 6 usable pairs.",
    ]
    expect read_file("matrix.json") == saved and read_file("jobs.json") is none
  })
}

test "a list that's over the allowance is printed, with every warning" with scenarios {
  scenarios.run(main.main, autostart: false, () => {
    var form = with_stranded_s390x()
    for names in ["linux x86", "s390x"] { form.add_must_run(picks(form, names)) }
    form.allowance = 5
    write_file("project.json", answers.encode(form))
    expect printed("--build 2 project.json").minutes == 10
    expect run_command("project.json --build 2").stderr.lines() == [
      "1 job, 10 min. Partial coverage: 5 of 6 usable pairs untested.",
      "4 values in no job: cpu=s390x (impossible), os=windows (untested), os=macos (untested), cpu=arm (untested)",
      "The must-run jobs alone are 5 min over the allowance.",
      "1 must-run is left out, because the forbidden pairs allow no such job.",
    ]
  })
}

test "without answers or jobs, it only says why" with scenarios {
  scenarios.run(main.main, autostart: false, () => {
    expect run_command("--build 1")
      == failure(`can't read the answers in matrix.json: "matrix.json": no such file or folder`)
    expect read_file("matrix.json") is none

    write_file("matrix.json", `{"dimensions":[],"base_minutes":10,"runs":0}`)
    unreadable = run_command("--build 1")
    expect unreadable.exit_code == 1 and unreadable.stdout == ""
    expect unreadable.stderr.contains("can't read the answers")

    var impossible = plain_form([1, 1])
    impossible.forbid(picks(impossible, "v0.0 v1.0"))
    for (form, why) in [
      (small_form(allowance: 5, most_runs: 5), "None fits within the allowance."),
      (plain_form([2]), "It takes at least two dimensions to make pairs."),
      (impossible, "No job is possible: every combination has a forbidden pair."),
    ] {
      write_file("matrix.json", answers.encode(form))
      expect run_command("--build 1") == failure("there are no jobs. {why}")
    }

    expect read_file("jobs.json") is none
  })
}

test "--build says so if standard output has no room" with main {
  run_as_written()
  Env.arguments = ["--build", "1"]
  io.save("matrix.json", answers.encode(small_form()))
  Stdout.write_unbuffered.answer_next(:failed(:full))
  expect main.main() == 1 and Log.lines.any(line => line.contains("can't print the run"))
}

test "a build has no value that's off, and says so" with scenarios {
  scenarios.run(main.main, autostart: false, () => {
    var form = small_rotation()
    switch(edit form, "macos")
    write_file("matrix.json", answers.encode(form))
    list = export_of(Plan(form))
    expect list.run_minutes == [40] and list.jobs.all(job => job.values["os"] != "macos")
    expect printed("--build 2") == Printed {
      run: 1,
      runs: 1,
      minutes: 40,
      allowance_minutes: 40,
      jobs: list.jobs,
      invalid_must_runs: [],
    }

    expect run_command("--build 2").stderr.lines()
      == ["4 jobs, 40 min. Full coverage of 4 usable pairs.", "1 value in no job: os=macos (off)"]

    switch(edit form, "macos x86 arm")
    write_file("matrix.json", answers.encode(form))
    expect run_command("--build 1")
      == failure("there are no jobs. No job is possible: all of cpu's values are off.")
  })
}

test "a build's JSON names a must-run that's left out" with scenarios {
  scenarios.run(main.main, autostart: false, () => {
    var form = small_form()
    form.add_must_run(picks(form, "macos arm"))
    switch(edit form, "macos")
    text = compact_run(form)
    expect text.contains(`"invalid_must_runs":[{"os":"macos","cpu":"arm"}]`)
    expect not text.contains("allowance_minutes") and json.decode<Printed>(text).jobs.size == 4
  })
}

test "a build's JSON shows that its run is over the allowance" with scenarios {
  scenarios.run(main.main, autostart: false, () => {
    var form = small_form()
    form.add_must_run(picks(form, "macos"))
    form.allowance = 20
    expect compact_run(form)
      == [
        `{"run":1,"runs":1,"minutes":25,"allowance_minutes":20,"jobs":[`,
        `{"run":1,"values":{"os":"macos","cpu":"x86"},"minutes":25,"must_run":true}],`,
        `"invalid_must_runs":[]}`,
      ].join("")
  })
}

test "a search that was cut short isn't taken to show that no job fits" {
  plan = Plan(small_form(allowance: 5, most_runs: 5), search_steps: 0)
  expect plan.jobs == [] and summary.why_no_jobs(plan).contains("cut short")
  expect summary.in_full(plan).contains("The search was cut short")
}

test "a bad build number, or --build with --out, is a bad option" with scenarios {
  scenarios.run(main.main, autostart: false, () => {
    write_file("matrix.json", answers.encode(small_rotation()))
    for rest in ["0", "x", "-1", "2.5", "1000000000001", "", "1 --out a.json"] {
      ended = run_command("--build {rest}")
      expect ended.exit_code == 2 and ended.stdout == "" and ended.stderr.contains("--build")
    }

    expect read_file("a.json") is none
  })
}

test "builds get the export's runs in order, however often they have gone round" (
  sketch: Sketch,
  most_runs: RunCount,
  rounds: u32,
) {
  var form = sketch.form()
  form.most_runs = most_runs
  plan = Plan(form)
  list = export_of(plan)
  runs = list.run_minutes.size
  for at, minutes in list.run_minutes {
    text = encode(plan, BuildNumber(Int(rounds) * runs + at + 1))
    jobs = list.jobs.filter(job => job.run == at + 1)
    expect json.decode<Printed>(text) == Printed {
      run: at + 1,
      runs,
      minutes,
      allowance_minutes: list.allowance_minutes,
      jobs,
      invalid_must_runs: list.invalid_must_runs,
    }
  }
}

test "a build's JSON has the allowance, and has each must-run in a job or else names it" (
  sketch: Sketch,
  outage: Outage,
  most_runs: RunCount,
  build: BuildNumber,
) {
  var form = outage.applied_to(sketch.form())
  form.most_runs = most_runs
  plan = Plan(form)
  told = json.decode<Printed>(encode(plan, build))
  list = export_of(plan)
  expect told.invalid_must_runs == list.invalid_must_runs
  expect told.allowance_minutes == list.allowance_minutes == form.allowance

  for must_run in form.must_runs {
    names = answers.picks_by_name(form, must_run)
    is_run = told.jobs.any(job => names.all((dimension, value) => job.values[dimension] == value))
    expect is_run != told.invalid_must_runs.has(names)
  }
}
