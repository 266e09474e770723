// Changes the answers file from outside the form, as a pull or another shell would. To test a new
// kind of change, add a case here, and the generated tests of saving and exporting both draw it.
import io
import tasks
import ./answers
import ./main
import ./samples { picks, small_form, switch }

// All but `garbage` are the small form's answers.
pub type Contents = linux_on | linux_off | no_macos_on_arm | garbage

pub fn Contents.text(self) -> Text {
  var form = small_form()
  match self {
    :linux_on => {}
    :linux_off => switch(edit form, "linux")
    :no_macos_on_arm => form.forbid(picks(form, "macos arm"))
    :garbage => return "<<<<<<< HEAD"
  }

  answers.encode(form)
}

pub type Change = delete | put(Contents)

pub fn change_file(change: Change, path: Path = "matrix.json") {
  match change {
    :delete => io.remove(path)
    :put(contents) => io.save(path, contents.text())
  }
}

// Returns what the file holds afterward, or none if it's missing.
pub fn Change.leaves(self) -> Contents? {
  match self {
    :delete => none
    :put(contents) => contents
  }
}

// Runs main, and does something else after two seconds.
pub fn run_beside<E>(outsider: fn() fails E) -> u8 {
  (exit_code, _) = tasks.all(
    () => main.main(),
    () => {
      _ = tasks.sleep(2s)
      outsider()
    },
  )

  exit_code
}

pub fn saved_dimensions(path: Path) -> List<Text> {
  answers.decode(io.read(path)).dimensions.map(dimension => dimension.name)
}
