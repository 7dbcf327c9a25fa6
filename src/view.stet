// What the screen shows, and what each key does.
import printf
import extra/term_ui as ui
import extra/tui { Run, Style }
import ./app { App }
import ./colors { without_colors }
import ./pattern { Pattern, blank }
import ./rows { Attention, Id, Row }
import ./samples { Sample }
import ./surge { Surge }

const badge_columns = 5
const count_columns = 11
const rate_columns = 9
const wide_screen = 100
const full_help_columns = 88
const max_template_rows = 4
const megabyte = 1_000_000
const sideways_step = 20

const heading_style = Style { dim: true }
const new_style = Style { color: :yellow, bold: true }
const new_badge_style = Style { color: :black, background: :yellow, bold: true }
const surge_style = Style { color: :magenta, bold: true }
const surge_badge_style = Style { color: :black, background: :magenta, bold: true }
const frozen_style = Style { color: :black, background: :cyan }
const trend_style = Style { color: :green }
const blank_style = Style { color: :cyan }

pub fn show(edit app: App) {
  // **Nothing that's typed at the prompt is a command.**
  claim if old app.prompt is not none and old app.opened is none {
    app.differs_only_in_filter(old app) and ui.quit never called
  }

  status_bar(app)
  if app.opened is some(id) { real_lines(edit app, id) } else { template_table(edit app) }
  if app.is_frozen() {
    ui.label(
      " FROZEN, with {counted(app.unshown_lines(), "more line")} counted since",
      style: frozen_style,
    )
  }

  if app.unread_bytes >= megabyte {
    ui.label("Catching up, {(app.unread_bytes / megabyte).with_commas()} MB to go")
  }

  if app.problem is some(problem) { ui.label(problem, style: Style { color: :red, bold: true }) }
  if app.prompt is none { command_keys(edit app) } else { filter_prompt(edit app) }
}

fn command_keys(edit app: App) {
  if ui.is_pressed(:char('a'), help: "ack") { app.acknowledge() }
  if ui.is_pressed(:char('A'), help: "all") { app.acknowledge_all() }
  if ui.is_pressed(:char('m'), help: "mute") { app.toggle_mute() }
  if ui.is_pressed(:char('f'), help: if app.is_frozen() { "resume" } else { "freeze" }) {
    app.toggle_freeze()
  }

  if ui.is_pressed(:char('s'), help: "sort") { app.change_order() }
  if ui.is_pressed(:char('q'), help: "quit") { ui.quit() }
  ui.key_help()
}

fn filter_prompt(edit app: App) {
  claim app.differs_only_in_filter(old app)

  // The cursor stays at the end, so that Backspace always removes the last character.
  ui.intercept_keys(event => moves_cursor_back(event))
  ui.row(() => {
    ui.label("/")
    if edit app.prompt is some(text) and ui.text_input("filter", edit text) { app.submit_prompt() }
  })

  if ui.is_pressed(:escape) { app.prompt = none }
}

fn moves_cursor_back(event: tui.Event) -> Bool {
  event is :key(:left | :home, _) | :key(:char('a' | 'b'), :ctrl) | :key(:char('b'), :alt)
}

fn status_bar(app: App) {
  ui.row(gap: 2, () => {
    ui.label(app.title, style: Style { bold: true }, width: :fill)
    if app.settling_left() is some(left) { ui.label("settling in, {left.ms().ceil_div(1000)}s") }
    light_count(app.count_rows(:new), "NEW", new_badge_style)
    light_count(app.count_rows(:surge), "SURGE", surge_badge_style)
    ui.label(counted(app.rows().total, "line"))
    ui.label(rate_text(app.rows().activity.rate(app.now())))
    ui.label(counted(app.ranking.size, "template"))
    muted = app.count_rows(:muted)
    if muted > 0 { ui.label("{muted.with_commas()} muted") }
  })
}

// Its width is fixed, so that a crowded line is cut elsewhere.
fn light_count(count: Size, badge: Str, style: Style) {
  if count == 0 { return }
  text = " {count.with_commas()} {badge} "
  ui.label(text, style: style, width: :fixed(text.size))
}

fn counted(count: Int, noun: Str) -> Text {
  "{count.with_commas()} {noun}{if count == 1 { "" } else { "s" }}"
}

fn rate_text(rate: F64) -> Text {
  "{rate.to_fixed(if rate < 100.0 { 1 } else { 0 }).with_commas()}/s"
}

fn template_table(edit app: App) {
  claim if old app.prompt is not none {
    app.differs_only_in_filter(old app) and app.prompt is not none
  }

  ui.with_size((width, height) => {
    trend_columns = if width >= wide_screen { 12 } else { 6 }
    ui.row(gap: 1, () => {
      ui.label("", width: :fixed(badge_columns))
      ui.label("COUNT", style: heading_style, align: :right, width: :fixed(count_columns))
      ui.label("RATE", style: heading_style, align: :right, width: :fixed(rate_columns))
      ui.label("1 MIN", style: heading_style, width: :fixed(trend_columns))
      ui.label("TEMPLATE, by {app.order}", style: heading_style)
    })

    page = max(height - 1, 0)
    if app.prompt is none { list_keys(edit app, width, page) }
    app.scroll_to_selection(page)
    selected = app.position()
    for offset, id in app.listed[app.top..].first_items(page) {
      template_row(app, app.rows().row(id), trend_columns, selected == some(app.top + offset))
    }
  })

  if app.filter is some(filter) { filter_line(filter.text, app.listed.size, app.ranking.size) }
}

// The numbers have a fixed width, so that it's a long filter that's cut.
fn filter_line(text: Str, listed: Size, total: Size) {
  numbers = "\": {listed.with_commas()} of {counted(total, "row")}"
  ui.row(() => {
    ui.label("filter \"{text}")
    ui.label(numbers, width: :fixed(numbers.size))
  })
}

fn list_keys(edit app: App, width: Size, page: Size) {
  // If the help can't all fit, it leaves out the key that's easiest to guess.
  down_help = if width >= full_help_columns { "select" } else { "" }
  if ui.is_pressed(:down, help: down_help) or ui.is_pressed(:char('j')) { app.move_selection(1) }
  if ui.is_pressed(:up) or ui.is_pressed(:char('k')) { app.move_selection(-1) }
  if ui.is_pressed(:page_down) { app.move_selection(page) }
  if ui.is_pressed(:page_up) { app.move_selection(-page) }
  if ui.is_pressed(:end) or ui.is_pressed(:char('G')) { app.move_selection(app.listed.size) }
  if ui.is_pressed(:home) or ui.is_pressed(:char('g')) { app.move_selection(-app.listed.size) }
  if ui.is_pressed(:escape) { app.clear_selection() }
  if ui.is_pressed(:enter, help: "lines") { app.open_lines() }
  if ui.is_pressed(:char('/'), help: "filter") { app.prompt = "" }
  if ui.is_pressed(:right) { app.first_column.add_capped(sideways_step) }
  if ui.is_pressed(:left) { app.first_column = max(app.first_column - sideways_step, 0) }
}

fn appearance(attention: Attention) -> (Text, Style) {
  match attention {
    :new => ("NEW", new_style)
    :surge => ("SURGE", surge_style)
    :familiar => ("", Style {})
    :muted => ("muted", Style { dim: true })
  }
}

fn template_row(app: App, row: Row, trend_columns: Size, is_selected: Bool) {
  require trend_columns is 6 | 12

  (badge, style) = appearance(row.attention)
  trend = row.activity.trend(app.now(), trend_columns)

  // In reverse, colored parts would break the selection into patches.
  is_colored = not is_selected
  ui.row(gap: 1, style: Style { ..style, reverse: is_selected }, () => {
    ui.label(badge, width: :fixed(badge_columns))
    ui.label(row.count.with_commas(), align: :right, width: :fixed(count_columns))
    ui.label(rate_text(row.activity.rate(app.now())), align: :right, width: :fixed(rate_columns))
    ui.sparkline(
      trend,
      style: if is_colored { trend_style } else { Style {} },
      width: :fixed(trend_columns),
    )
    ui.styled_text(
      template_runs(row.pattern, is_colored),
      wraps: false,
      width: :fill,
      first_column: app.first_column,
    )
  })
}

fn template_runs(pattern: Pattern, is_colored: Bool = true) -> List<Run> {
  text = pattern.drawn_text()
  if pattern.tokens.is_empty() { return [Run { text, style: heading_style }] }

  var runs = List<Run>()
  for at, words in text.split_text(blank) {
    if at > 0 {
      runs.push(Run { text: blank, style: if is_colored { blank_style } else { Style {} } })
    }

    runs.push(Run { text: words })
  }

  runs
}

fn real_lines(edit app: App, id: Id) {
  proved require id < app.rows().id_count()

  row = app.rows().row(id)
  (badge, style) = appearance(row.attention)
  ui.column(
    height: :at_most(max_template_rows),
    style: style,
    () => ui.styled_text(template_runs(row.pattern)),
  )
  if row.latest_surge is some(surge) { ui.label(surge_text(surge, app.now())) }
  samples = if app.shows_surge_lines and row.latest_surge is some(surge) {
    surge.samples.latest
  } else {
    row.samples.latest
  }

  when = if app.shows_surge_lines { " when the surge began," } else { "" }
  rate = rate_text(row.activity.rate(app.now()))
  ui.label(
    "the last {samples.size}{when} of {counted(row.count, "line")}, {rate}  {badge}",
    style: heading_style,
  )
  ui.separator()

  // Each list has its own name, so that it starts at its end.
  (list, other) = if app.shows_surge_lines { ("surge", "latest") } else { ("latest", "surge") }
  ui.scroll_list(list, samples.size, follows_end: true, at => sample_row(samples[at]))
  if ui.is_pressed(:char('j')) { ui.scroll_by(list, 1) }
  if ui.is_pressed(:char('k')) { ui.scroll_by(list, -1) }
  if row.latest_surge is not none and ui.is_pressed(:tab, help: other) {
    app.shows_surge_lines = not app.shows_surge_lines
  }

  if ui.is_pressed(:escape, help: "back") or ui.is_pressed(:enter) { app.close_lines() }
}

fn surge_text(surge: Surge, now: Size) -> Text {
  (peak, usual) = (rate_text(surge.peak_rate), rate_text(surge.usual_rate))
  "surged {age_text(now - surge.began)} ago, peak {peak}, usually {usual}"
}

fn age_text(seconds: Int) -> Text {
  if seconds < 60 { return "{seconds}s" }
  minutes = "{seconds / 60 % 60}m {seconds % 60}s"
  if seconds < 3600 { minutes } else { "{seconds / 3600}h {minutes}" }
}

fn sample_row(sample: Sample) {
  plain = without_colors(sample.text).utf8_lossy()
  text = printf.replace_control_chars(plain.replace("\t", "  "))
  ending = if sample.cut_bytes > 0 { "… and {counted(sample.cut_bytes, "more byte")}" } else { "" }
  ui.row(gap: 1, () => {
    ui.label(
      sample.number.with_commas(),
      style: heading_style,
      align: :right,
      width: :fixed(count_columns),
    )
    ui.styled_text([Run { text }, Run { text: ending, style: heading_style }], width: :fill)
  })
}
