// Runs the real main, and checks that the answers reach their file or are printed.
import tasks
import ./answers
import ./keyboard { ctrl_c, two_dimensions }
import ./main
import ./outsider { Change, Contents, change_file, run_beside, saved_dimensions }

with main

type Step = add_dimension | undo | outside(Change)
type Steps = List<Step> where it.size <= 6

test "answers are saved however the program ends, and the next run starts from them" {
  run_as_written()
  Env.arguments = ["project.json"]
  Stdin.after(1s, "aos: linux\r{each("q", ctrl_c)}")
  _ = main.main()
  Stdin.after(1s, "acpu: arm\r")
  Signals.after(2s, :term)
  _ = main.main()
  expect saved_dimensions("project.json") == ["os", "cpu"]
}

test "no file is made for a form that wasn't touched" {
  run_as_written()
  Stdin.after(1s, "23456q")
  expect main.main() == 0 and Fs.files.is_empty()
}

test "a file that doesn't hold answers is left alone" {
  run_as_written()
  contents = each(
    "shopping list",
    `{"dimensions":[],"base_minutes":10,"runs":0}`,
    `{"dimensions":[{"name":"os","values":[{"name":"macos","off":"yes"}]}],"base_minutes":10}`,
  )
  Fs.files["matrix.json"] = copy contents.bytes
  expect main.main() == 1 and Fs.files["matrix.json"] == contents
  expect Log.lines.any(line => line.contains("can't read the answers"))
}

test "answers that can't be saved are flagged, and printed at the end" {
  run_as_written()
  Fs.free_bytes = 0
  Stdin.after(1s, "aos: linux\r")
  Stdin.after(2s, "q")
  expect main.main() == 1
  expect Stdout.out.contains("Not saved") and Stdout.out.contains(`"name": "linux"`)
}

test "answers whose file is deleted after their last save are saved again at the end" {
  run_as_written()
  Stdin.after(1s, two_dimensions)
  Stdin.after(3s, "q")
  expect run_beside(() => change_file(:delete)) == 0
  expect Fs.files.has("matrix.json") and saved_dimensions("matrix.json") == ["os", "cpu"]
}

test "answers whose file is overwritten after their last save are printed at the end" {
  run_as_written()
  Stdin.after(1s, two_dimensions)
  Stdin.after(3s, "q")
  expect run_beside(() => change_file(:put(:garbage))) == 1
  expect Fs.files["matrix.json"] == Contents.garbage.text() and Stdout.out.contains(`"name": "cpu"`)
}

test "whatever happens to the file, what was entered ends up in it or is printed" (
  has_file: Bool,
  steps: Steps,
  is_interrupted: Bool,
) {
  run_as_written()
  if has_file {
    Fs.files["matrix.json"] = copy `{"dimensions":[],"base_minutes":10}`.bytes
  }

  var entered = List<Text>(), was_edited = false, last_change: Change? = none
  for at, step in steps {
    time = 2s + 1s * at
    match step {
      :add_dimension => {
        Stdin.after(time, "ad{at}: x\r")
        entered.push("d{at}")
        was_edited = true
      }
      :undo => {
        Stdin.after(time, "u")
        _ = entered.pop()
      }
      :outside(change) => last_change = change
    }
  }

  Stdin.after(11s, if is_interrupted { ctrl_c } else { "q" })
  exit_code = run_beside(() => {
    for step in steps {
      if step is :outside(change) { change_file(change) }
      _ = tasks.sleep(1s)
    }
  })

  theirs = last_change?.leaves()
  if theirs is some(contents) { expect Fs.files["matrix.json"] == contents.text() }
  if was_edited and theirs is not none {
    printed = Stdout.out.cut_bytes("\{\n").1 else panic("nothing was printed")
    expect answers.decode(concat(["\{", printed])).dimensions.map(entry => entry.name) == entered
    expect exit_code == 1
  } else {
    expect exit_code == if is_interrupted { 130 } else { 0 }
    expect Fs.files.has("matrix.json")
      == (was_edited or theirs is not none or (has_file and last_change is none))
    if was_edited { expect saved_dimensions("matrix.json") == entered }
  }
}
