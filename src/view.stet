// The frame around the pages, and the keys that work on all of them.
import extra/term_ui as ui
import extra/tui { Style }
import ./app { App, Page }
import ./dialogs
import ./export { NotExported }
import ./plan { Plan }
import ./questions
import ./results
import ./styles

// This runs again after every key, so the state may only change inside a handler. `plan` is for
// the app's form, or none while that's being worked out.
pub fn show(edit app: App, plan: Frozen<Plan>?, export: fn(Plan) fails NotExported) {
  // A notice lasts until the next key.
  ui.intercept_keys(_ => {
    app.notice.clear()
    false
  })

  ui.row(gap: 2, padding: (1, 0), children: () => {
    ui.label("Build Matrix Request Form", style: styles.heading)
    ui.label(app.answers_name, style: styles.hint, align: :right, width: :fill)
  })

  page_tabs(edit app)
  ui.panel(app.page.title, height: :fill, padding: (1, 0), () => match app.page {
    :dimensions => questions.dimensions(edit app)
    :forbidden => questions.forbidden(edit app)
    :must_run => questions.must_runs(edit app, plan)
    :time => questions.time(edit app)
    :jobs => if plan is some(ready) { results.jobs(edit app, ready.value) }
    :coverage => if plan is some(ready) { results.coverage(ready.value) }
  })

  results.status(plan)
  if ui.is_pressed(:char('u'), help: "undo") { app.undo() }
  if ui.is_pressed(:char('e'), help: "export") { app.dialog = :export }
  if ui.is_pressed(:char('q'), help: "quit") { ui.quit() }
  if app.save_problem is some(problem) { ui.text("Not saved: {problem}", style: styles.bad) }
  if not app.notice.is_empty() { ui.text(app.notice, style: styles.caution) }
  ui.key_help()
  dialogs.show(edit app, plan, export)
}

fn page_tabs(edit app: App) {
  ui.row(
    () => for at, page in Page.all {
      ui.row(() => {
        ui.label(" {at + 1} {page.title} ", style: Style { reverse: page == app.page })
        if ui.is_clicked() or ui.is_pressed(:char(Char(u8('1' + at)))) { app.go_to(page) }
      })
    }
  )

  if ui.is_pressed(:right) { app.go_to(Page.all[(Int(app.page) + 1) % Page.all.size]) }
  if ui.is_pressed(:left) {
    app.go_to(Page.all[(Int(app.page) - 1).floor_mod(Page.all.size)])
  }
}
