// What the screen shows, and what each key does.
import extra/term_ui as ui
import extra/tui { Style }
import ./app { App }

pub fn show(app: App) {
  ui.label(app.total.with_noun("line", "lines"))
  if app.problem is some(problem) { ui.label(problem, style: Style { color: :red }) }
  ui.spacer()
  if ui.is_pressed(:char('q'), help: "quit") { ui.quit() }
  ui.key_help()
}
