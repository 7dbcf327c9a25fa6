// The monitor's state, and what the operator can do to it. There are no ports here.
import ./activity { Activity }
import ./catalog { Catalog }
import ./filter { Filter, lets_through, narrow }
import ./follow { Batch }
import ./ranking { Order }
import ./rows { Attention, Id, Line, Rows, lights_stay_dated }
import ./surge { Factor, Tests, default_factor }

// What a frozen view shows. The catalog goes on counting behind it.
type Snapshot { rows: Rows, elapsed: Duration }

pub type App {
  pub readonly title: Text,
  settling_time: Duration,
  surge_factor: Factor?,       // none if surges aren't looked for
  pub problem: Text? = none,   // why the log can't be read just now
  pub unread_bytes: Size = 0,  // how far the monitor is behind the log
  catalog: Catalog = Catalog.new(),
  frozen: Snapshot? = none,
  elapsed: Duration = 0s,  // since the watch began
  pub readonly order: Order = :count,
  pub readonly ranking: List<Id> = [],  // all the rows, in that order
  pub prompt: Text? = none,  // what has been typed, while the prompt for a filter is open
  pub readonly filter: Filter? = none,
  pub readonly listed: List<Id> = [],  // the ranked rows that the filter lets through
  // This is a row and not a position, so nothing has to be done when the ranking shifts. It stays
  // selected while the filter hides it.
  pub readonly selected: Id? = none,
  pub readonly opened: Id? = none,      // the row whose real lines are shown
  pub shows_surge_lines: Bool = false,  // those from when its surge began, and not the latest
  pub readonly top: Size = 0,           // the first position on the screen
  pub first_column: Size = 0,           // how far the text is scrolled sideways
}
  // **Stays lit.** Behind a frozen view, each row that's shown lit is still lit, and only those
  // that are shown muted are muted, whatever they've merged with.
  claim if @frozen is some(snapshot) { @catalog.rows.continues(snapshot.rows) }

  // A light that has been acknowledged in a frozen view doesn't come back when it's resumed.
  claim if @frozen is some(snapshot) { @catalog.rows.dates_new_lights(snapshot.rows) }
  claim if @frozen is some(snapshot) { @catalog.rows.dates_surge_lights(snapshot.rows) }

  // A filter only leaves rows out, and keeps the rest in their order.
  claim @listed == @ranking.filter(id => lets_through(@filter, id))

  // Every ID that's kept is one of a row that's shown.
  claim every id in @ranking { id < shown_rows(@catalog, @frozen).id_count() }
  claim every id in @listed { id < shown_rows(@catalog, @frozen).id_count() }
  claim if @selected is some(id) { id < shown_rows(@catalog, @frozen).id_count() }
  claim if @opened is some(id) { id < shown_rows(@catalog, @frozen).id_count() }

spec fn shown_rows(catalog: Catalog, frozen: Snapshot?) -> Rows {
  if frozen is some(snapshot) { snapshot.rows } else { catalog.rows }
}

pub fn App.new(title: Str, settling_time: Duration, surge_factor: Factor? = default_factor) -> App {
  App { title, settling_time, surge_factor }
}

pub fn App.is_frozen(self) -> Bool { @frozen is not none }

fn App.shown_time(self) -> Duration { @frozen?.elapsed else @elapsed }

// The time on the screen, in whole seconds since the watch began.
pub fn App.now(self) -> Size { whole_seconds(@shown_time()) }

fn whole_seconds(elapsed: Duration) -> Size {
  Size.of(elapsed.seconds()) else panic("the monotonic clock never goes back")
}

pub fn App.settling_left(self) -> Duration? {
  if @shown_time() < @settling_time { @settling_time - @shown_time() } else { none }
}

pub fn App.count_rows(self, attention: Attention) -> Size {
  @ranking.count(id => @rows().row(id).attention == attention)
}

// The rows on the screen.
pub fn App.rows(self) -> read Rows { rows_on_screen(@catalog, @frozen) }

// This borrows just two fields, so that the filter can be edited beside them.
fn rows_on_screen(catalog: Catalog, frozen: Snapshot?) -> read Rows {
  if frozen is some(snapshot) { snapshot.rows } else { catalog.rows }
}

// The lines that have been counted since the view was frozen.
pub fn App.unshown_lines(self) -> Size { @catalog.rows.total - @rows().total }

// `elapsed` is the time since the watch began.
pub fn App.take_in(edit self, batch: Batch, elapsed: Duration) {
  // **No log can stop the monitor.** The first two have a count of lines, which could overflow.
  claim never panics except [Rows.count_line, Activity.record, whole_seconds]
  claim terminates

  claim @selected == old @selected
  claim identical(@frozen, old @frozen) and @ranking == old @ranking and @listed == old @listed

  // **Counted once,** whether or not the view is frozen.
  claim @catalog.rows.total == old @catalog.rows.total + batch.lines.lines().size
  claim @catalog.rows.continues(old @catalog.rows)

  // Only a test turns a SURGE light on, and never a line or a merge.
  claim @catalog.rows.dates_surge_lights(old @catalog.rows)

  // **Lights up** as NEW only after settling in, and never for a backlog. Then every new row does.
  claim before Catalog.add(_, line) {
    line.is_after_settling == (not batch.is_backlog and elapsed >= old @settling_time)
  }

  claim if batch.is_backlog or elapsed < @settling_time {
    @catalog.rows.has_no_new_light(old @catalog.rows)
  } else {
    every id in (old @catalog.rows).id_count()..@catalog.rows.id_count() {
      @catalog.rows.is_new(id)
    }
  }

  // The seconds that are over are tested as they were, before these lines can merge any rows.
  @test_for_surges(elapsed)

  second: Size? = if batch.is_backlog { none } else { whole_seconds(elapsed) }
  is_after_settling = not batch.is_backlog and elapsed >= @settling_time
  for bytes in batch.lines.lines() {
    invariant @catalog.rows.continues(old @catalog.rows)
    invariant @catalog.rows.dates_surge_lights(old @catalog.rows)
    invariant if is_after_settling {
      every id in (old @catalog.rows).id_count()..@catalog.rows.id_count() {
        @catalog.rows.is_new(id)
      }
    } else {
      @catalog.rows.has_no_new_light(old @catalog.rows)
    }

    _ = @catalog.add(Line { bytes, second, is_after_settling })
  }
}

// Call this after taking lines in, and before drawing.
pub fn App.refresh(edit self, elapsed: Duration) {
  claim @selected == old @selected
  claim identical(@frozen, old @frozen)
  claim if @is_frozen() { @ranking == old @ranking } else { @rows().is_listed_by(@ranking) }
  claim if @is_frozen() { @listed == old @listed }
  claim @catalog.rows.only_adds_surges(old @catalog.rows)
  claim if @surge_factor is none {
    identical(@catalog, old @catalog)
  } else {
    @catalog.rows.tested_until >= elapsed.seconds()
  }

  @elapsed = elapsed
  @test_for_surges(elapsed)
  if not @is_frozen() { @rank() }
}

fn App.test_for_surges(edit self, elapsed: Duration) {
  factor = @surge_factor else return
  (done, now) = (@catalog.rows.tested_until, whole_seconds(elapsed))
  if now > done {
    @catalog.test_for_surges(Tests.due(done, now, @settling_time, factor))
  }
}

fn App.rank(edit self) {
  @ranking = ranking.rank(@rows(), @order, @now())
  @listed = narrow(edit @filter, @ranking, rows_on_screen(@catalog, @frozen))
}

pub spec fn App.differs_only_in_filter(self, earlier: App) -> Bool {
  identical(self, App { ..earlier, prompt: @prompt, filter: @filter, listed: @listed, top: @top })
}

// Closes the prompt and makes its text the filter. An empty text removes the filter.
pub fn App.submit_prompt(edit self) {
  // **A filter changes no count or template,** and no light or selection either.
  claim @differs_only_in_filter(old self)
  claim @prompt is none
  claim if old @prompt is some(typed) {
    if typed.is_empty() { @filter is none } else { @filter?.text == typed }
  }

  text = @prompt.take() else return
  @filter = if text.is_empty() { none } else { Filter.new(text) }
  @listed = narrow(edit @filter, @ranking, rows_on_screen(@catalog, @frozen))
}

pub fn App.change_order(edit self) {
  claim identical(self, App {
    ..old self,
    order: @order,
    ranking: @ranking,
    filter: @filter,
    listed: @listed,
  })

  claim @filter?.text == (old @filter)?.text
  claim @rows().is_listed_by(@ranking)

  @order = @order.next
  @rank()
}

pub fn App.toggle_freeze(edit self) {
  claim @selected == old @selected
  claim identical(@catalog, old @catalog)
  claim @is_frozen() != (old self).is_frozen() and identical(@rows(), @catalog.rows)
  claim @rows().is_listed_by(@ranking)

  @frozen = if @is_frozen() { none } else { Snapshot { rows: @catalog.rows, elapsed: @elapsed } }
  @rank()
}

// Where the selected row is in the list, unless the filter hides it.
pub fn App.position(self) -> Size? {
  claim if result is some(at) { @selected is some(id) and @listed[at] == @rows().current(id) }

  // **Stays selected.** Wherever its row is ranked, and whatever it has merged with, it's found,
  // unless the filter hides it.
  claim if @selected is some(id) and @rows().is_listed_by(@ranking) {
    (result is not none) == lets_through(@filter, @rows().home(id))
  }

  @listed.find(@rows().current(try @selected))
}

// Moves down by so many rows, or up, and stops at the ends. With no listed row selected, it starts
// from just above the top.
pub fn App.move_selection(edit self, rows_down: Int) {
  require rows_down <= Size.largest() and rows_down >= -Size.largest()

  if @listed.is_empty() { return }
  @selected = @listed[((@position() else -1) + rows_down).clamp(0, @listed.size - 1)]
}

pub fn App.clear_selection(edit self) { @selected = none }

// Scrolls as little as it takes to show the selected row, or to the top if there's none.
pub fn App.scroll_to_selection(edit self, height: Size) {
  claim identical(self, App { ..old self, top: @top }) and @top <= @listed.size
  claim if height > 0 and @position() is some(at) { @top <= at < @top + height }

  at = @position() else 0
  lowest = max(at - max(height, 1) + 1, 0)
  highest = min(at, max(@listed.size - height, 0))
  @top = max(min(@top, highest), lowest)
}

// The row that a key acts on: the open or selected one, or else the top one. It's never a row that
// the filter keeps off the screen.
fn App.target(self) -> Id? {
  @opened else if @position() is none { @listed.first() } else { @selected }
}

pub fn App.open_lines(edit self) {
  id = @target() else return
  @selected = id
  @opened = id
  @shows_surge_lines = false
}

pub fn App.close_lines(edit self) { @opened = none }

// The same row is selected and open, and every row is still ranked and has the lines that it had,
// frozen or not. A row that has lit up behind a frozen view is still lit, and no other has lit up.
spec fn App.differs_only_in_attention(self, earlier: App) -> Bool {
  @selected == earlier.selected
    and @opened == earlier.opened
    and @is_frozen() == earlier.is_frozen()
    and @rows().has_same_lines(earlier.rows())
    and @catalog.rows.has_same_lines(earlier.catalog.rows)
    and (if earlier.rows().is_listed_by(earlier.ranking) { @rows().is_listed_by(@ranking) })
    and every id in 0..@catalog.rows.id_count() {
      @catalog.rows.is_new_since(id, @rows().total)
          == earlier.catalog.rows.is_new_since(id, @rows().total)
        and @catalog.rows.is_surge_lit_since(id, @rows().tested_until)
          == earlier.catalog.rows.is_surge_lit_since(id, @rows().tested_until)
    }
}

spec fn App.is_target(self, id: Int) -> Bool {
  is_in_list = @selected is some(selected) and @listed.has(@rows().home(selected))
  (@opened else if is_in_list { @selected } else { @listed.first() }) is some(target)
    and @rows().home(id) == @rows().home(target)
}

pub fn App.acknowledge(edit self) {
  claim @differs_only_in_attention(old self)

  // That row's light goes out, and no other row changes.
  claim every id in 0..@rows().id_count() {
    spec was = (old self).rows().attention(id)
    @rows().attention(id) == if (old self).is_target(id) and was.is_lit { :familiar } else { was }
  }

  id = @target() else return
  if @rows().row(id).attention.is_lit { @set_attention([id], :familiar) }
  @rank()
}

// Whether the filter hides this row, and it isn't open.
spec fn App.hides(self, id: Int) -> Bool {
  not lets_through(@filter, @rows().home(id))
    and not (@opened is some(open) and @rows().home(open) == @rows().home(id))
}

fn App.unhidden_rows(self) -> List<Id> {
  claim every id in result { id < @rows().id_count() and @rows().home(id) == id }
  claim every id in 0..@rows().id_count() { result.has(@rows().home(id)) == not @hides(id) }

  open = @opened.map(id => @rows().current(id))
  @rows().ids().filter(id => lets_through(@filter, id) or open == id)
}

pub fn App.acknowledge_all(edit self) {
  claim @differs_only_in_attention(old self)

  // Every light goes out but a hidden row's, and no row is muted or unmuted.
  claim every id in 0..@rows().id_count() {
    spec was = (old self).rows().attention(id)
    @rows().attention(id) == if was.is_lit and not (old self).hides(id) { :familiar } else { was }
  }

  @set_attention(@rows().lit_among(@unhidden_rows()), :familiar)
  @rank()
}

// **Stays lit.** So once the rows are ranked, `A` changes none that's neither listed nor open.
pub proof fn unlisted_row_is_hidden(app: App, id: Id) {
  require app.rows().is_listed_by(app.ranking), id < app.rows().id_count()
  require not (app.opened is some(open) and app.rows().home(open) == app.rows().home(id))
  claim app.hides(id) == not app.listed.has(app.rows().home(id))
}

// So `a` and `m` never change a row that's neither open nor listed.
pub proof fn hidden_row_is_no_target(app: App, id: Id) {
  require app.opened is none, app.is_target(id)
  claim any listed in app.listed { app.rows().home(listed) == app.rows().home(id) }
}

// Muting a lit row acknowledges it too.
pub fn App.toggle_mute(edit self) {
  claim @differs_only_in_attention(old self)

  // That row is muted or unmuted, and no other row changes.
  claim every id in 0..@rows().id_count() {
    spec was = (old self).rows().attention(id)
    @rows().attention(id)
      == if not (old self).is_target(id) { was } else if was is :muted { :familiar } else { :muted }
  }

  id = @target() else return
  @set_attention([id], if @rows().row(id).attention is :muted { :familiar } else { :muted })
  @rank()
}

// `a`, `A` and `m` all come here. Behind a frozen view a row may have lit up or merged, so it may
// be due more attention than this.
fn App.set_attention(edit self, ids: [Id], attention: Attention) {
  proved require not attention.is_lit and every id in ids { id < @rows().id_count() }
  claim @differs_only_in_attention(old self)
  claim @rows().sets_attention(ids, attention, (old self).rows())
  claim if @is_frozen() {
    @catalog.rows.sets_due_attention(ids, @rows(), old @catalog.rows)
  }

  if edit @frozen is some(snapshot) {
    spec was_shown = snapshot.rows
    snapshot.rows.set_attention(ids, attention)
    @catalog.set_due_attention(ids, snapshot.rows)
    proof lights_stay_dated(
      old @catalog.rows,
      was_shown,
      @catalog.rows,
      snapshot.rows,
      ids,
      attention,
    )
  } else {
    @catalog.set_attention(ids, attention)
  }
}
