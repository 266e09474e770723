// Runs the view with no terminal, and reads its screens.
import extra/term_ui as ui
import ./app { App }
import ./form { Form }
import ./keyboard { clear_line, down }
import ./plan { Plan }
import ./read_back { Exported, export_of }
import ./selection
import ./view

// Widths at which the form shows everything whole.
pub type Columns = Int where 40 <= it <= 120

pub data Visit { app: App, session: ui.Session, search_steps: Size = selection.search_steps }

pub fn Visit.new(form: Form, size: (Int, Int) = (80, 24)) -> Visit {
  Visit { app: App(form), session: ui.Session.new(size) }
}

// Returns the text on the screen after these keys are typed.
pub fn Visit.press(edit self, keys: Str) -> ignorable Text {
  @session.send_keys(keys)
  search_steps = @search_steps
  edit app = @app
  @session
    .render((edit provider) => with ui.View = edit provider {
      plan = Frozen.of(Plan(app.form, search_steps))
      view.show(edit app, plan, _ => {})
    })
    .text()
}

// Clicks where the screen first shows the text, and returns the screen.
pub fn Visit.click(edit self, text: Str) -> Text {
  for row, line in @press("").lines() {
    (before, some(_)) = line.cut_text(text) else continue
    place = "{before.char_count() + 1};{row + 1}"
    return @press("\x1b[<0;{place}M\x1b[<0;{place}m")
  }

  panic("the screen doesn't show {text}")
}

// Follows the Coverage page's advice, and returns the screen.
pub fn Visit.ask_for_full_coverage(edit self) -> Text {
  quote = between(@press("6"), "An allowance of", "would") else ""
  @press("4{down}\r{clear_line}{quote}\r")
}

pub fn Visit.exported(self) -> Exported { export_of(Plan(@app.form, @search_steps)) }

// The Coverage page and the export both have just these values, in this order.
pub fn Visit.expect_named(edit self, impossible: [Text], untested: [Text], off: [Text] = []) {
  screen = @press("6")
  expect section(screen, "Values that are off") == off
  expect section(screen, "Impossible values") == impossible
  expect section(screen, "Untested values") == untested
  exported = @exported()
  expect spelled(exported.off_values) == off
  expect spelled(exported.impossible_values) == impossible
  expect spelled(exported.untested_values) == untested
}

// Writes an export's entries as the screen does, such as "cpu=s390x".
fn spelled(entries: [Map<Text, Text>]) -> List<Text> {
  entries.map(entry => entry.map((dimension, value) => "{dimension}={value}").join(", "))
}

// Returns what the screen has between two pieces of text.
pub fn between(screen: Str, before: Str, after: Str) -> Text? {
  (try screen.cut_text(before).1).cut_text(after).0.trim()
}

// Returns the rows that the Coverage page has under a heading.
pub fn section(screen: Str, heading: Str) -> List<Text> {
  rest = screen.cut_text(heading).1 else return []
  var rows = List<Text>()
  for line in rest.lines()[1..] {
    row = line.replace("│", "").replace("┃", "")  // The border, and the scroll bar.
    if row.is_blank() { break }
    rows.push(row.trim())
  }

  rows
}

// Returns the page's rows that aren't blank, with single spaces between their words.
pub fn page_rows(screen: Str) -> List<Text> {
  screen.lines()
    .filter(line => line.starts_with("│"))
    .map(line => line.replace("│", "").words().list().join(" "))
    .filter(row => row != "")
}
