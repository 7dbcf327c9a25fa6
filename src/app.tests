// A slow model of surges, from README.md's words. It tests every second, forgets no line, and has
// a separate light for each time that a row lit up.

data Light { number: Int, reason: Attention }
data Story { began: Int, peak_rate: F64, usual_rate: F64, kept: List<Int> }

type ModelRow {
  parts: List<Id>,
  line_numbers: List<Int> = [],
  per_second: Map<Int, Int> = Map(),
  lights: List<Light> = [],
  is_muted: Bool = false,
  failures_left: Int = 0,  // until its surge is over
  story: Story? = none,
}

fn ModelRow.lines(self, start: Int, end: Int) -> Int {
  var lines = 0
  for second in start..end { lines += @per_second.get(second) else 0 }
  lines
}

fn ModelRow.test(edit self, now: Int, factor: Int, light: Light) {
  (recent, span) = (@lines(now - 10, now), min(now - 10, 300))
  passes = recent >= 20
    and recent * span >= factor * 10 * @lines(now - 10 - span, now - 10)
    and List.filled_by(256, at => now - 45 - at).all(end => recent >= 2 * @lines(end - 10, end))
  if @failures_left > 0 and edit @story is some(story) {
    story.peak_rate = max(story.peak_rate, F64(recent) / 10.0)
    @failures_left -= 1
  } else if passes {
    @story = Story {
      began: now,
      peak_rate: F64(recent) / 10.0,
      usual_rate: F64(@lines(now - 10 - span, now - 10)) / F64(span),
      kept: @line_numbers.last_items(100),
    }

    if not @is_muted { @lights.push(light) }
  }

  if passes { @failures_left = 30 }
}

fn ModelRow.absorb(edit self, other: ModelRow) {
  @parts.extend(other.parts)
  @line_numbers = (@line_numbers + other.line_numbers).sorted()
  for second, lines in other.per_second { @per_second.get_or_insert(second, 0) += lines }
  @lights.extend(other.lights)
  @is_muted = @is_muted and other.is_muted
  @failures_left = max(@failures_left, other.failures_left)
  if other.story_rank() > @story_rank() { @story = other.story }
}

fn ModelRow.story_rank(self) -> (Int, u64) {
  if @story is some(story) { (story.began, story.peak_rate.bits()) } else { (0, 0) }
}

fn ModelRow.attention(self) -> Attention {
  if @lights.any(light => light.reason is :new) { return :new }
  if not @lights.is_empty() { :surge } else if @is_muted { :muted } else { :familiar }
}

// The log starts with the first three. A fourth aisle merges them, and is NEW if it's a word.
table Message | text: Str                                  | row: Id {
  garden      | "restocked 5 units in the garden aisle\n"  | 0
  kitchen     | "restocked 5 units in the kitchen aisle\n" | 1
  toys        | "restocked 5 units in the toys aisle\n"    | 2
  miss        | "cache miss\n"                             | 3
  books       | "restocked 5 units in the books aisle\n"   | 0
  numbered    | "restocked 5 units in the b7 aisle\n"      | 0
}

table Search | text: Str {
  everything | ""
  cache      | "cache"
  aisles     | "aisle"
  toys       | "toys"
  merged     | "___ aisle"
}

fn ModelRow.matches(self, search: Search) -> Bool {
  match search {
    :everything => true
    :cache => @parts == [3]
    :aisles => @parts != [3]
    :toys => @parts == [2]
    :merged => @parts.size > 1
  }
}

type Model {
  factor: Factor,
  search: Search = :everything,
  opened: Id? = none,
  rows: List<ModelRow> = List.filled_by(3, id => ModelRow { parts: [id], line_numbers: [id + 1] }),
  frozen: List<ModelRow>? = none,
  now: Int = 0,
  total: Int = 3,
  last_light: Int = 0,
}

fn Model.tick(edit self) {
  @now += 1
  if @now < 20 { return }
  for edit row in @rows {
    @last_light += 1
    row.test(@now, @factor, Light { number: @last_light, reason: :surge })
  }
}

fn Model.log(edit self, message: Message) {
  var is_new = not @rows.any(row => row.parts.has(message.row))
  if is_new { @rows.push(ModelRow { parts: [message.row] }) }
  while message is :books | :numbered and @rows[0].parts.size < 3 {
    part = @rows.remove(1)
    @rows[0].absorb(part)
    is_new = message is :books
  }

  edit row = @rows.first_where(each => each.parts.has(message.row)) else panic("it has a row")
  @total += 1
  row.line_numbers.push(@total)
  row.per_second.increment(@now)
  if is_new {
    @last_light += 1
    row.lights.push(Light { number: @last_light, reason: :new })
    row.is_muted = false
  }
}

// Puts out the lights that are shown on this row, and no others.
fn Model.acknowledge(edit self, id: Id) {
  shown = (@frozen else @rows).filter(row => row.parts.has(id)).flat_map(row => row.lights)
  for edit row in @rows { row.lights.retain(light => not shown.has(light)) }
  if edit @frozen is some(rows) {
    for edit row in rows { row.lights.retain(light => not shown.has(light)) }
  }
}

fn Model.acknowledge_all(edit self) {
  in_view = (@frozen else @rows).filter(row => {
    row.matches(@search) or (@opened is some(id) and row.parts.has(id))
  })

  for row in in_view { @acknowledge(row.parts[0]) }
}

fn Model.toggle_mute(edit self, id: Id) {
  @acknowledge(id)
  edit live = @rows.first_where(row => row.parts.has(id)) else panic("it has a row")
  if edit @frozen is some(rows) {
    edit shown = rows.first_where(row => row.parts.has(id)) else panic("it's shown")
    shown.is_muted = not shown.is_muted
    live.is_muted =
      live.lights.is_empty() and rows.all(row => row.is_muted or not live.parts.has(row.parts[0]))
  } else {
    live.is_muted = not live.is_muted
  }
}

table Burst | lines: Size {
  one       | 1
  few       | 3
  half      | 10
  enough    | 20
  many      | 90
}

table Pause | seconds: Size {
  second    | 1
  brief     | 9
  short     | 29
  long      | 45
  minutes   | 270
}

type Step =
  | log(Message, Burst)
  | keep_up(Message, Burst)
  | wait(Pause)
  | select(u8)
  | acknowledge
  | acknowledge_all
  | mute
  | freeze
  | filter(Search)
  | enter

type Pair { app: App, model: Model }

fn Pair.new(factor: Factor) -> Pair {
  var app = App.new("app.log", 0s, factor)
  lines = Message.all[..3].map(message => "{message.text}").join("").into_bytes()
  app.take_in(Batch { lines, is_backlog: true }, 0s)
  app.refresh(0s)
  Pair { app, model: Model { factor } }
}

fn Pair.log(edit self, message: Message, burst: Burst) {
  @app.take_in(Batch { lines: message.text.repeat(burst.lines).into_bytes() }, 1s * @model.now)
  for _ in 0..burst.lines { @model.log(message) }
}

fn Pair.take_step(edit self, step: Step) {
  target = @app.target()
  match step {
    :log(message, burst) => @log(message, burst)
    :keep_up(message, burst) => for _ in 0..8 {
      @log(message, burst)
      @model.tick()
    }
    :wait(pause) => for _ in 0..pause.seconds { @model.tick() }
    :select(choice) => @app.move_selection(Int(choice % 5) - 2)
    :acknowledge => {
      @app.acknowledge()
      if target is some(id) { @model.acknowledge(id) }
    }
    :acknowledge_all => {
      @app.acknowledge_all()
      @model.acknowledge_all()
    }
    :mute => {
      @app.toggle_mute()
      if target is some(id) { @model.toggle_mute(id) }
    }
    :freeze => {
      @app.toggle_freeze()
      @model.frozen = if @model.frozen is none { @model.rows } else { none }
    }
    :filter(search) => {
      @app.prompt = "{search.text}"
      @app.submit_prompt()
      @model.search = search
    }
    :enter => {
      if @app.opened is none { @app.open_lines() } else { @app.close_lines() }
      @model.opened = if @model.opened is none { target } else { none }
    }
  }

  @app.refresh(1s * @model.now)
}

fn Pair.expect_same_rows(self) {
  shown = @model.frozen else @model.rows
  expect @app.ranking.size == shown.size
  for expected in shown {
    row = @app.rows().row(expected.parts[0])
    expect row.attention == expected.attention() and row.count == expected.line_numbers.size
    expect expected.story == row.latest_surge.map(surge => Story {
      began: surge.began,
      peak_rate: surge.peak_rate,
      usual_rate: surge.usual_rate,
      kept: surge.samples.latest.map(sample => Int(sample.number)),
    })
  }
}

test "lights and surges match the model, whatever is muted, frozen, filtered or merged" (
  steps: List<Step>,
  is_keen: Bool,
) {
  set_time_limit(120s)
  var pair = Pair.new(if is_keen { 2 } else { 5 })
  for step in steps {
    pair.take_step(step)
    pair.expect_same_rows()
    if not pair.app.is_frozen() { continue }

    // Drawn steps seldom press a key and resume just after something has happened behind the view.
    for key in [Step.acknowledge, Step.acknowledge_all, Step.mute] {
      var resumed = copy pair
      resumed.take_step(key)
      resumed.take_step(:freeze)
      resumed.expect_same_rows()
    }

    // Nor do they often set a filter that hides only some of the rows that have merged there.
    for search in Search.all {
      var resumed = copy pair
      for next in [Step.filter(search), :acknowledge_all, :freeze] { resumed.take_step(next) }
      resumed.expect_same_rows()
    }
  }
}
