// Runs the real main, and checks that an export never lands on the answers, by any name or link.
import file_details
import io
import system
import ./answers
import ./export
import ./keyboard { ctrl_c, escape, switch_linux, two_dimensions }
import ./main
import ./outsider { Contents, change_file, run_beside, saved_dimensions }
import ./plan { Plan }

with main

// The answers' name, the export's, and two others.
const places: List<Text> = ["matrix.json", "jobs.json", "other.json", "sub/matrix.json"]

type Place = Int where 0 <= it <= 3
type Spelling = relative | absolute | through_folder_link

// Returns none if the links go round in a circle.
fn end_of(links: [(Place, Spelling)?], start: Place) -> Place? {
  var place = start
  for _ in places { place = (links[place] else return place).0 }
  none
}

test "the export can't replace the answers" {
  run_as_written()
  Env.arguments = ["--out", "./matrix.json"]
  Stdin.after(1s, two_dimensions)
  Stdin.after(2s, "e\r")
  Stdin.after(3s, ctrl_c)
  _ = main.main()
  expect Stdout.out.contains("holds the answers")
    and saved_dimensions("matrix.json") == ["os", "cpu"]
}

test "the export can't take the answers' name while their file is missing" {
  run_as_written()
  Env.arguments = ["--out", each("matrix.json", "./matrix.json", "/here/matrix.json")]
  Stdin.after(1s, two_dimensions)
  Stdin.after(3s, "e\r")
  Stdin.after(4s, ctrl_c)
  expect run_beside(() => change_file(:delete)) == 130 and Stdout.out.contains("holds the answers")
  expect saved_dimensions("matrix.json") == ["os", "cpu"]
}

test "the export can't replace the answers by way of a hard link" {
  run_as_written()
  Env.arguments = ["-o", "ci.json"]
  change_file(:put(:linux_on))
  file_details.make_hard_link("matrix.json", "ci.json")
  Stdin.after(1s, "e\r")
  Stdin.after(2s, ctrl_c)
  expect main.main() == 130 and Stdout.out.contains("Not exported: that file holds the answers")
  expect io.read_text("matrix.json") == io.read_text("ci.json") == Contents.linux_on.text()
}

test "the export can't take the missing answers' place by way of a link" {
  run_as_written()
  (link, target, out): (Path, Path, Str) =
    each(("jobs.json", "matrix.json", "jobs.json"), ("matrix.json", "real.json", "real.json"))
  Env.arguments = ["--out", out]
  change_file(:put(:linux_on), target)
  file_details.make_symlink(target, link)
  Stdin.after(1s, switch_linux)
  Stdin.after(3s, "e\r")
  Stdin.after(4s, escape)
  Stdin.after(5s, "q")
  exit_code = run_beside(() => change_file(:delete, target))
  expect Stdout.out.contains("Not exported: that file holds the answers")
  expect exit_code == 0 and io.read_text(target) == Contents.linux_off.text()
}

test "however the names are linked, the export is refused just when it would land on the answers" (
  links: [(Place, Spelling)?; 4],
  is_deleted: Bool,
) {
  run_as_written()
  answers_place = end_of(links, 0) else return
  io.make_folders("sub")
  file_details.make_symlink("/here", "shortcut")
  for at, link in links {
    (to, spelling) = link else continue
    start: Str = match spelling {
      :relative => if at == 3 { "../" } else { "" }
      :absolute => "/here/"
      :through_folder_link => "/here/shortcut/"
    }

    file_details.make_symlink(system.any_path("{start}{places[to]}"), system.any_path(places[at]))
  }

  home = system.any_path(places[answers_place])
  change_file(:put(:linux_on), home)
  Stdin.after(1s, switch_linux)
  Stdin.after(3s, "e\r")
  Stdin.after(4s, ctrl_c)
  expect run_beside(() => if is_deleted { change_file(:delete, home) }) == 130
  expect io.read_text(home) == Contents.linux_off.text()

  export_place = end_of(links, 1)
  expect Stdout.out.contains("that file holds the answers") == (export_place == answers_place)
  if export_place is some(place) and place != answers_place {
    expect Fs.files[places[place]] == export.encode(Plan(answers.decode(io.read(home))))
  }
}
