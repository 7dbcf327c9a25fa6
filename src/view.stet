// What the screen shows, and what each key does.
import printf
import extra/term_ui as ui
import extra/tui { Run, Style }
import ./app { App }
import ./pattern { Pattern, blank }
import ./rows { Row }

const count_columns = 11
const rate_columns = 9
const wide_screen = 100

const heading_style = Style { dim: true }
const trend_style = Style { color: :green }
const blank_style = Style { color: :cyan }

pub fn show(edit app: App) {
  status_bar(app)
  template_table(app)
  if app.problem is some(problem) { ui.label(problem, style: Style { color: :red, bold: true }) }
  if ui.is_pressed(:char('s'), help: "sort") { app.change_order() }
  if ui.is_pressed(:char('q'), help: "quit") { ui.quit() }
  ui.key_help()
}

fn status_bar(app: App) {
  ui.row(gap: 2, () => {
    ui.label(app.title, style: Style { bold: true }, width: :fill)
    ui.label(counted(app.rows().total, "line"))
    ui.label(rate_text(app.rows().activity.rate(app.now)))
    ui.label(counted(app.ranking.size, "template"))
  })
}

fn counted(count: Int, noun: Str) -> Text {
  "{count.with_commas()} {noun}{if count == 1 { "" } else { "s" }}"
}

fn rate_text(rate: F64) -> Text {
  "{rate.to_fixed(if rate < 100.0 { 1 } else { 0 }).with_commas()}/s"
}

fn template_table(app: App) {
  ui.with_size((width, height) => {
    trend_columns = if width >= wide_screen { 12 } else { 6 }
    ui.row(gap: 1, () => {
      ui.label("COUNT", style: heading_style, align: :right, width: :fixed(count_columns))
      ui.label("RATE", style: heading_style, align: :right, width: :fixed(rate_columns))
      ui.label("1 MIN", style: heading_style, width: :fixed(trend_columns))
      ui.label("TEMPLATE, by {app.order}", style: heading_style)
    })

    for id in app.ranking.first_items(max(height - 1, 0)) {
      template_row(app.rows().row(id), app.now, trend_columns)
    }
  })
}

fn template_row(row: Row, now: Size, trend_columns: Size) {
  ui.row(gap: 1, () => {
    ui.label(row.count.with_commas(), align: :right, width: :fixed(count_columns))
    ui.label(rate_text(row.activity.rate(now)), align: :right, width: :fixed(rate_columns))
    ui.sparkline(
      row.activity.trend(now, trend_columns),
      style: trend_style,
      width: :fixed(trend_columns),
    )
    ui.styled_text(template_runs(row.pattern), wraps: false, width: :fill)
  })
}

fn template_runs(pattern: Pattern) -> List<Run> {
  if pattern.tokens.is_empty() { return [Run { text: "(blank line)", style: heading_style }] }

  text = printf.replace_control_chars(pattern.text())
  var runs = List<Run>()
  for at, words in text.split_text(blank) {
    if at > 0 { runs.push(Run { text: blank, style: blank_style }) }
    runs.push(Run { text: words })
  }

  runs
}
