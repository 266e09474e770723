// Runs the real main, and checks when an export is written and when it's refused.
import io
import json
import tasks
import ./answers
import ./export
import ./keyboard { ctrl_c, down, escape, switch_linux, two_dimensions }
import ./main
import ./outsider { Change, Contents, change_file, run_beside }
import ./plan { Plan }
import ./read_back { Exported }

with main

type Step = switch | export | outside(Change)
type Steps = List<Step> where it.size <= 8

// The steps are all over before a failed save is retried.
const turn = 400ms

fn read_export(path: Str = "jobs.json") -> Exported { json.decode<Exported>(Fs.files[path]) }

fn expect_exports_only_beside_own_answers(steps: [Step]) {
  run_as_written()
  change_file(:put(:linux_on))
  Stdin.after(1s, down)
  for at, step in steps {
    time = 2s + turn * at
    if step is :switch { Stdin.after(time + 100ms, "o") }
    if step is :export {
      Stdin.after(time + 100ms, "e\r")
      Stdin.after(time + 200ms, escape)
    }
  }

  Stdin.after(10s, ctrl_c)
  _ = run_beside(() => act_and_check(steps))
}

// `shown` is on the form, `held` is in the file, and `own` is what the form last read or saved.
fn act_and_check(steps: [Step]) {
  var shown = Contents.linux_on, own = shown, held: Contents? = shown
  for step in steps {
    io.remove("jobs.json")
    match step {
      :switch => {
        shown = if shown is :linux_on { :linux_off } else { :linux_on }
        if held is none or held == own or held == shown { (held, own) = (shown, shown) }
      }
      :export => {}
      :outside(change) => {
        change_file(change)
        held = change.leaves()
      }
    }

    _ = tasks.sleep(turn)
    expect Fs.files.get("matrix.json").map(bytes => bytes.utf8_lossy())
      == held.map(contents => contents.text())
    expect Fs.files.has("jobs.json") == (step is :export and (held is none or held == own))
    if Fs.files.get("jobs.json") is some(exported) {
      expect exported == export.encode(Plan(answers.decode(shown.text())))
    }
  }
}

test "the export is for the answers as they are now" {
  run_as_written()
  Env.arguments = ["--out", "ci.json"]
  Stdin.after(1s, two_dimensions)
  Stdin.after(2s, "e\r")
  Stdin.after(3s, "vriscv\r")
  Stdin.after(4s, "e\r")
  Stdin.after(5s, "q")
  expect main.main() == 0 and Stdout.out.contains("Exported 6 jobs to ci.json")
  expect read_export("ci.json").jobs.size == 6
}

test "a list that's out of date isn't exported by keys that are typed ahead" {
  run_as_written()
  Stdin.after(1s, two_dimensions)
  Stdin.after(2s, "vriscv\re\r")
  Stdin.after(3s, ctrl_c)
  _ = main.main()
  expect Stdout.out.contains("Not exported") and not Fs.files.has("jobs.json")
}

test "an empty list, or one that's canceled, doesn't replace the last export" {
  run_as_written()
  Fs.files["jobs.json"] = copy "earlier".bytes
  Stdin.after(1s, "e\r")
  Stdin.after(2s, escape)
  Stdin.after(3s, "{two_dimensions}e")
  Stdin.after(4s, escape)
  Stdin.after(5s, "q")
  expect main.main() == 0
    and Stdout.out.contains("there are no jobs")
    and Fs.files["jobs.json"] == "earlier"
}

test "nothing is exported while a dimension's values are all off" {
  run_as_written()
  Stdin.after(1s, "{two_dimensions}{down}o{down}o")
  Stdin.after(2s, "e\r")
  Stdin.after(3s, ctrl_c)
  _ = main.main()
  expect Stdout.out.contains("all of cpu's values are off") and Stdout.out.contains("Not exported")
  expect not Fs.files.has("jobs.json")
}

test "an export that fails says so" {
  run_as_written()
  Env.arguments = ["--out", "missing/jobs.json"]
  Stdin.after(1s, two_dimensions)
  Stdin.after(2s, "e\r")
  Stdin.after(3s, ctrl_c)
  _ = main.main()
  expect Stdout.out.contains("Not exported") and not Stdout.out.contains("Exported 4")
}

test "a form whose answers file has changed exports nothing until it's started again" {
  run_as_written()
  change_file(:put(:linux_on))
  Stdin.after(3s, "e\r")
  Stdin.after(4s, escape)
  Stdin.after(5s, "q")
  expect run_beside(() => change_file(:put(:no_macos_on_arm))) == 0
  expect not Fs.files.has("jobs.json")
    and Fs.files["matrix.json"] == Contents.no_macos_on_arm.text()
  expect Stdout.out.contains("Not exported: something else has changed the answers file")
  expect Stdout.out.contains("start the form again")

  Stdin.after(1s, "e\r")
  Stdin.after(2s, "q")
  expect main.main() == 0 and read_export().jobs.size == 5
  expect read_export().minutes == 65
}

test "an edit after the answers file has changed doesn't let the export through" {
  run_as_written()
  change_file(:put(:linux_on))
  io.save("jobs.json", "earlier")
  Stdin.after(3s, switch_linux)
  Stdin.after(4s, "e\r")
  Stdin.after(5s, ctrl_c)
  expect run_beside(() => change_file(:put(:no_macos_on_arm))) == 1
  expect Fs.files["jobs.json"] == "earlier"
    and Fs.files["matrix.json"] == Contents.no_macos_on_arm.text()
}

test "an answers file that's written again as it was, or is deleted, doesn't stop the export" {
  run_as_written()
  change_file(:put(:linux_on))
  (keys, jobs) = each(("", 6), (switch_linux, 4))
  change: Change = each(:put(:linux_on), :delete)
  Stdin.after(3s, "{keys}e")
  Stdin.after(4s, "\r")
  Stdin.after(5s, "q")
  exit_code = run_beside(() => change_file(change))
  expect exit_code == 0 and read_export().jobs.size == jobs
}

test "an export is written just when the answers file is missing or holds the form's own answers" (
  steps: Steps,
) {
  expect_exports_only_beside_own_answers(steps + [:export])
}

test "once an outside change is taken back, the export has the edit that's waiting to be saved" {
  expect_exports_only_beside_own_answers([
    :outside(:put(:garbage)),
    :switch,
    :outside(:put(:linux_on)),
    :export,
  ])
}

test "answers that the form once saved, or was refused to save, are someone else's when they come back" {
  expect_exports_only_beside_own_answers(
    each(
      [:switch, :outside(:put(:linux_on)), :export],
      [:outside(:put(:no_macos_on_arm)), :switch, :switch, :outside(:put(:linux_off)), :export],
    )
  )
}

test "answers that appear in a file which was missing, or that can't be read, stop the export" {
  run_as_written()
  is_new = each(true, false)
  if not is_new { change_file(:put(:linux_on)) }
  if is_new { Stdin.after(2500ms, two_dimensions) }
  Stdin.after(3s, "e\r")
  Stdin.after(4s, ctrl_c)
  _ = run_beside(() => if is_new {
    change_file(:put(:linux_on))
  } else {
    Fs.denied = ["matrix.json"]
  })

  expect Stdout.out.contains("Not exported") and not Fs.files.has("jobs.json")
}
