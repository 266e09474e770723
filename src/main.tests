// These tests run the real main on a fake terminal.
import file_details
import json
import system
import ./keyboard { ctrl_c, down, escape, two_dimensions }
import ./outsider { Change, Contents, change_file, run_beside, saved_dimensions }
import ./plan { Plan }

with main

test "q quits, and the terminal is put back" {
  // If the q were lost, the program would rightly keep running.
  run_as_written()
  Stdin.after(2s, "q")
  expect main() == 0 and Terminal.mode is :normal
  expect Stdout.out.contains("Dimensions")
}

test "Ctrl-C isn't a success" {
  run_as_written()
  Stdin.after(1s, ctrl_c)
  expect main() == 130
}

test "the terminal is put back after SIGTERM" {
  run_as_written()  // If the signal were lost, the program would rightly keep running.
  Signals.after(1s, :term)
  _ = main()
  expect Terminal.mode is :normal and Signals.exit_signal == :term
}

test "it says so if there's no terminal" {
  Terminal.attached = false
  expect main() == 1 and Log.lines.any(line => line.contains("can't use the terminal"))
}

test "--build says so if standard output has no room" {
  run_as_written()
  Env.arguments = ["--build", "1"]
  change_file(:put(:linux_on))
  Stdout.write_unbuffered.answer_next(:failed(:full))
  expect main() == 1 and Log.lines.any(line => line.contains("can't print the run"))
}

test "the export is for the answers as they are now" {
  run_as_written()
  Env.arguments = ["--out", "ci.json"]
  Stdin.after(1s, two_dimensions)
  Stdin.after(2s, "e\r")
  Stdin.after(3s, "vriscv\r")
  Stdin.after(4s, "e\r")
  Stdin.after(5s, "q")
  expect main() == 0 and Stdout.out.contains("Exported 6 jobs to ci.json")
  expect json.parse(Fs.files["ci.json"]).at("jobs").items().count() == 6
}

test "a list that's out of date isn't exported by keys that are typed ahead" {
  run_as_written()
  Stdin.after(1s, two_dimensions)
  Stdin.after(2s, "vriscv\re\r")
  Stdin.after(3s, ctrl_c)
  _ = main()
  expect Stdout.out.contains("Not exported") and not Fs.files.has("jobs.json")
}

test "the export can't replace the answers" {
  run_as_written()
  Env.arguments = ["--out", "./matrix.json"]
  Stdin.after(1s, two_dimensions)
  Stdin.after(2s, "e\r")
  Stdin.after(3s, ctrl_c)
  _ = main()
  expect Stdout.out.contains("holds the answers")
    and saved_dimensions("matrix.json") == ["os", "cpu"]
}

test "an empty list, or one that's canceled, doesn't replace the last export" {
  run_as_written()
  Fs.files["jobs.json"] = copy "earlier".bytes
  Stdin.after(1s, "e\r")
  Stdin.after(2s, escape)
  Stdin.after(3s, "{two_dimensions}e")
  Stdin.after(4s, escape)
  Stdin.after(5s, "q")
  expect main() == 0
    and Stdout.out.contains("there are no jobs")
    and Fs.files["jobs.json"] == "earlier"
}

test "nothing is exported while a dimension's values are all off" {
  run_as_written()
  Stdin.after(1s, "{two_dimensions}{down}o{down}o")
  Stdin.after(2s, "e\r")
  Stdin.after(3s, ctrl_c)
  _ = main()
  expect Stdout.out.contains("all of cpu's values are off") and Stdout.out.contains("Not exported")
  expect not Fs.files.has("jobs.json")
}

test "an export that fails says so" {
  run_as_written()
  Env.arguments = ["--out", "missing/jobs.json"]
  Stdin.after(1s, two_dimensions)
  Stdin.after(2s, "e\r")
  Stdin.after(3s, ctrl_c)
  _ = main()
  expect Stdout.out.contains("Not exported") and not Stdout.out.contains("Exported 4")
}

test "the export can't take the answers' name while their file is missing" {
  run_as_written()
  Env.arguments = ["--out", each("matrix.json", "./matrix.json", "/here/matrix.json")]
  Stdin.after(1s, two_dimensions)
  Stdin.after(3s, "e\r")
  Stdin.after(4s, ctrl_c)
  expect run_beside(() => change_file(:delete)) == 130 and Stdout.out.contains("holds the answers")
  expect saved_dimensions("matrix.json") == ["os", "cpu"]
}

const switch_linux = "{down}o"

fn exported_job_count() -> Int { json.parse(Fs.files["jobs.json"]).at("jobs").items().count() }

test "a form whose answers file has changed exports nothing until it's started again" {
  run_as_written()
  change_file(:put(:linux_on))
  Stdin.after(3s, "e\r")
  Stdin.after(4s, escape)
  Stdin.after(5s, "q")
  expect run_beside(() => change_file(:put(:no_macos_on_arm))) == 0
  expect not Fs.files.has("jobs.json")
    and Fs.files["matrix.json"] == Contents.no_macos_on_arm.text()
  expect Stdout.out.contains("Not exported: something else has changed the answers file")
  expect Stdout.out.contains("start the form again")

  Stdin.after(1s, "e\r")
  Stdin.after(2s, "q")
  expect main() == 0 and exported_job_count() == 5
  expect json.parse(Fs.files["jobs.json"]).at("minutes").int() == 65
}

test "an edit after the answers file has changed doesn't let the export through" {
  run_as_written()
  change_file(:put(:linux_on))
  io.save("jobs.json", "earlier")
  Stdin.after(3s, switch_linux)
  Stdin.after(4s, "e\r")
  Stdin.after(5s, ctrl_c)
  expect run_beside(() => change_file(:put(:no_macos_on_arm))) == 1
  expect Fs.files["jobs.json"] == "earlier"
    and Fs.files["matrix.json"] == Contents.no_macos_on_arm.text()
}

test "an answers file that's written again as it was, or is deleted, doesn't stop the export" {
  run_as_written()
  change_file(:put(:linux_on))
  (keys, jobs) = each(("", 6), (switch_linux, 4))
  change: Change = each(:put(:linux_on), :delete)
  Stdin.after(3s, "{keys}e")
  Stdin.after(4s, "\r")
  Stdin.after(5s, "q")
  exit_code = run_beside(() => change_file(change))
  expect exit_code == 0 and exported_job_count() == jobs
}

type ExportStep = switch | export | outside(Change)
type ExportSteps = List<ExportStep> where it.size <= 8

// The steps are all over before a failed save is retried.
const turn = 400ms

fn expect_exports_only_beside_own_answers(steps: [ExportStep]) {
  run_as_written()
  change_file(:put(:linux_on))
  Stdin.after(1s, down)
  for at, step in steps {
    time = 2s + turn * at
    if step is :switch { Stdin.after(time + 100ms, "o") }
    if step is :export {
      Stdin.after(time + 100ms, "e\r")
      Stdin.after(time + 200ms, escape)
    }
  }

  Stdin.after(10s, ctrl_c)
  _ = run_beside(() => act_and_check(steps))
}

// `shown` is on the form, `held` is in the file, and `own` is what the form last read or saved.
fn act_and_check(steps: [ExportStep]) {
  var shown = Contents.linux_on, own = shown, held: Contents? = shown
  for step in steps {
    io.remove("jobs.json")
    match step {
      :switch => {
        shown = if shown is :linux_on { :linux_off } else { :linux_on }
        if held is none or held == own or held == shown { (held, own) = (shown, shown) }
      }
      :export => {}
      :outside(change) => {
        change_file(change)
        held = change.leaves()
      }
    }

    _ = tasks.sleep(turn)
    expect Fs.files.get("matrix.json").map(bytes => bytes.utf8_lossy())
      == held.map(contents => contents.text())
    expect Fs.files.has("jobs.json") == (step is :export and (held is none or held == own))
    if Fs.files.get("jobs.json") is some(exported) {
      expect exported == export.encode(Plan(answers.decode(shown.text())))
    }
  }
}

test "an export is written just when the answers file is missing or holds the form's own answers" (
  steps: ExportSteps,
) {
  expect_exports_only_beside_own_answers(steps + [:export])
}

test "once an outside change is taken back, the export has the edit that's waiting to be saved" {
  expect_exports_only_beside_own_answers([
    :outside(:put(:garbage)),
    :switch,
    :outside(:put(:linux_on)),
    :export,
  ])
}

test "answers that the form once saved, or was refused to save, are someone else's when they come back" {
  expect_exports_only_beside_own_answers(
    each(
      [:switch, :outside(:put(:linux_on)), :export],
      [:outside(:put(:no_macos_on_arm)), :switch, :switch, :outside(:put(:linux_off)), :export],
    )
  )
}

test "answers that appear in a file which was missing, or that can't be read, stop the export" {
  run_as_written()
  is_new = each(true, false)
  if not is_new { change_file(:put(:linux_on)) }
  if is_new { Stdin.after(2500ms, two_dimensions) }
  Stdin.after(3s, "e\r")
  Stdin.after(4s, ctrl_c)
  _ = run_beside(() => if is_new {
    change_file(:put(:linux_on))
  } else {
    Fs.denied = ["matrix.json"]
  })

  expect Stdout.out.contains("Not exported") and not Fs.files.has("jobs.json")
}

test "the export can't take the missing answers' place by way of a link" {
  run_as_written()
  (link, target, out): (Path, Path, Str) =
    each(("jobs.json", "matrix.json", "jobs.json"), ("matrix.json", "real.json", "real.json"))
  Env.arguments = ["--out", out]
  change_file(:put(:linux_on), target)
  file_details.make_symlink(target, link)
  Stdin.after(1s, switch_linux)
  Stdin.after(3s, "e\r")
  Stdin.after(4s, escape)
  Stdin.after(5s, "q")
  exit_code = run_beside(() => change_file(:delete, target))
  expect Stdout.out.contains("Not exported: that file holds the answers")
  expect exit_code == 0 and io.read_text(target) == Contents.linux_off.text()
}

test "the export can't replace the answers by way of a hard link" {
  run_as_written()
  Env.arguments = ["-o", "ci.json"]
  change_file(:put(:linux_on))
  file_details.make_hard_link("matrix.json", "ci.json")
  Stdin.after(1s, "e\r")
  Stdin.after(2s, ctrl_c)
  expect main() == 130 and Stdout.out.contains("Not exported: that file holds the answers")
  expect io.read_text("matrix.json") == io.read_text("ci.json") == Contents.linux_on.text()
}

// The answers' name, the export's, and two others.
const places: List<Text> = ["matrix.json", "jobs.json", "other.json", "sub/matrix.json"]

type Place = Int where 0 <= it <= 3
type Spelling = relative | absolute | through_folder_link

// Returns none if the links go round in a circle.
fn end_of(links: [(Place, Spelling)?], start: Place) -> Place? {
  var place = start
  for _ in places { place = (links[place] else return place).0 }
  none
}

test "however the names are linked, the export is refused just when it would land on the answers" (
  links: [(Place, Spelling)?; 4],
  is_deleted: Bool,
) {
  run_as_written()
  answers_place = end_of(links, 0) else return
  io.make_folders("sub")
  file_details.make_symlink("/here", "shortcut")
  for at, link in links {
    (to, spelling) = link else continue
    start: Str = match spelling {
      :relative => if at == 3 { "../" } else { "" }
      :absolute => "/here/"
      :through_folder_link => "/here/shortcut/"
    }

    file_details.make_symlink(system.any_path("{start}{places[to]}"), system.any_path(places[at]))
  }

  home = system.any_path(places[answers_place])
  change_file(:put(:linux_on), home)
  Stdin.after(1s, switch_linux)
  Stdin.after(3s, "e\r")
  Stdin.after(4s, ctrl_c)
  expect run_beside(() => if is_deleted { change_file(:delete, home) }) == 130
  expect io.read_text(home) == Contents.linux_off.text()

  export_place = end_of(links, 1)
  expect Stdout.out.contains("that file holds the answers") == (export_place == answers_place)
  if export_place is some(place) and place != answers_place {
    expect Fs.files[places[place]] == export.encode(Plan(answers.decode(io.read(home))))
  }
}
