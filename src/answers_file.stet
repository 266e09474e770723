// Keeps the answers in their file, without ever overwriting what someone else has put there. The
// two checks that an export has to pass are here too, so this is all that protects the answers.
import file_details
import io
import ./answers
import ./form { Form }

// How long a save waits for another run's, since the screen is frozen meanwhile.
const turn_wait = 1s

pub type AnswersFile {
  pub readonly path: Path,
  // The answers as they were opened, until they're first changed.
  untouched: Form?,
  // What the file may hold if nobody else has changed it. There can be several, because a save that
  // reports a failure may still have replaced the file.
  own_versions: List<List<u8>>,
}

pub data ChangedElsewhere {}

ChangedElsewhere is Shown {
  fn text(self) -> LogLine { "something else has changed the file since it was opened" }
}

// A file that doesn't exist gives an empty form, and isn't created until that's changed.
pub fn open(path: Path) -> (AnswersFile, Form) {
  bytes = io.read(path) catch io.Error { reason: :missing, .. } {
    return (AnswersFile { path, untouched: Form.new(), own_versions: [] }, Form.new())
  }

  form = answers.decode(bytes)
  (AnswersFile { path, untouched: form, own_versions: [bytes] }, form)
}

// Once the answers have been changed, every call looks at the file, since something else may have
// deleted or replaced it after the last save.
pub fn AnswersFile.save(edit self, form: Form) {
  claim if succeeds and old @untouched != form { io.update returned _ and @untouched is none }

  if @untouched == form { return }
  bytes = answers.encode(form).into_bytes()
  @untouched = none
  io.update(@path, wait: turn_wait, f: current => {
    if current is some(found) and found != bytes and not @is_own(found) { fail ChangedElsewhere {} }
    bytes
  }) catch io.Error(e) {
    @own_versions.push_unique(bytes)
    fail e
  }

  @own_versions = [bytes]
}

pub fn AnswersFile.is_own(self, contents: [u8]) -> Bool {
  @own_versions.any(version => version == contents)
}

// Looks at the file now. One that's missing holds nobody else's answers.
pub fn AnswersFile.is_changed_elsewhere(self) -> Bool {
  claim if succeeds and not result {
    io.read(@path, _) failed io.Error { reason: :missing, .. }
      or any io.read(path, _) returned found { path == @path and @is_own(found) }
  }

  // Reading a pipe would freeze the form.
  if io.stat(@path) is some(stat) and stat.kind is not :file { return true }
  found = io.read(@path) catch io.Error { reason: :missing, .. } { return false }
  not @is_own(found)
}

// Returns whether a save to `out` would land on the answers. `is_same_file` sees through a hard
// link, and `is_within` works even if the file is missing. But neither follows a symbolic link to a
// missing file, as a save does.
pub fn AnswersFile.would_be_replaced_by(self, out: Path) -> Bool {
  claim if succeeds and not result {
    io.is_same_file(out, @path) returned false and any io.is_within(written, home) returned false {
      saved_at(out) returned written and saved_at(@path) returned home
    }
  }

  io.is_same_file(out, @path) or io.is_within(saved_at(out), saved_at(@path))
}

// A save can't follow a link into a folder that's gone, for example, so that leads nowhere.
fn saved_at(path: Path) -> Path {
  file_details.resolve_link(path) catch io.Error { reason: :denied, .. } { path }
}
