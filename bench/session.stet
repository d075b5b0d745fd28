// Times a viewer's session, first on a log and then on a timeline.
// Each prints a checksum of every answer, so that two builds can be compared.

import random { Rng }
import thresholds { Importance, Threshold, ThresholdList }

const frames = 100_000
const screen_rows = 60

// What differs between the two sessions.
trait Source {
  type Value: Owned
  const initial_items: Size
  const adds_at_the_end: Bool
  next_value(edit self) -> Self.Value
  next_importance(edit self, edit rng: Rng) -> Importance
  slider_stop(edit rng: Rng) -> Threshold
  digest(value: Self.Value) -> Int
}

// A value is a line's offset in its file.
type LogFile { offset: Int = 0, burst_left: Size = 0 }

LogFile is Source {
  Value = Int
  initial_items = 10_000_000
  adds_at_the_end = true

  fn next_value(edit self) -> Int {
    @offset += 80
    @offset
  }

  // One line in twenty is in a burst, which has all those of importance 30 and up.
  fn next_importance(edit self, edit rng: Rng) -> Importance {
    roll = rng.below(950)
    if @burst_left > 0 {
      @burst_left -= 1
      return 30 + 10 * Int(roll >= 760) + 10 * Int(roll >= 931)
    }

    if roll == 0 { @burst_left = 1 + rng.below(99) }
    10 + 10 * Int(roll >= 700)
  }

  fn slider_stop(edit rng: Rng) -> Threshold { 10 + 10 * rng.below(5) }
  fn digest(value: Int) -> Int { value }
}

type Timeline { events: Int = 0 }

Timeline is Source {
  Value = Text
  initial_items = 1_000_000
  adds_at_the_end = false

  fn next_value(edit self) -> Text {
    @events += 1
    "event {@events}"
  }

  fn next_importance(edit self, edit rng: Rng) -> Importance {
    min(rng.next().trailing_zeros(), 20)
  }

  fn slider_stop(edit rng: Rng) -> Threshold { rng.below(21) }
  fn digest(value: Text) -> Int { Int(value[value.size - 1]) }
}

type Viewer<S: Source + Owned> {
  source: S,
  list: ThresholdList<S.Value>,
  rng: Rng = random.new(1),
  threshold: Threshold = 0,
  top_row: Size = 0,
  checksum: Int = 0,
}

fn Viewer.push(edit self) {
  @list.push(@source.next_value(), @source.next_importance(edit @rng))
}

fn Viewer.insert(edit self, position: Size) {
  @list.insert(position, @source.next_value(), @source.next_importance(edit @rng))
}

fn Viewer.add_items(edit self) {
  for _ in 0..100 {
    if S.adds_at_the_end { @push() } else { @insert(@rng.below(@list.size() + 1)) }
  }

  for _ in 0..2 { @insert(@list.size() - @rng.below(1000)) }
}

fn Viewer.edit_anywhere(edit self) {
  position = @rng.below(@list.size())
  match @rng.below(4) {
    0 => @insert(position)
    1 => @note(S.digest(@list.remove(position).value))
    2 => @list.set_importance(position, @source.next_importance(edit @rng))
    else => @note(S.digest(@list.set_value(position, @source.next_value())))
  }
}

fn Viewer.scroll(edit self) {
  last_row = max(@list.visible_count(@threshold) - 1, 0)
  row = if @rng.below(50) == 0 {
    @rng.below(last_row + 1)
  } else {
    @top_row + @rng.between(-30, 30)
  }

  @top_row = row.clamp(0, last_row)
}

// Fits a range around the reader, of a hundred to ten million items, into a budget.
fn Viewer.fitted_threshold(edit self) -> Threshold {
  length = min(10.pow(@rng.between(2, 7)), @list.size())
  place = @list.position_of(@top_row, @threshold) else 0
  start = (place - length / 2).clamp(0, @list.size() - length)
  @list.threshold_to_fit(start, start + length, @rng.between(60, 2000))
}

fn Viewer.change_threshold(edit self) {
  threshold = if @rng.below(2) == 0 { S.slider_stop(edit @rng) } else { @fitted_threshold() }
  @top_row = @list.keep_place(@top_row, @threshold, threshold) else 0
  @threshold = threshold
}

fn Viewer.read_screen(edit self) {
  var sum = @list.visible_count(@threshold)
  for row in @list.visible_rows(@top_row, @top_row + screen_rows, @threshold) {
    sum += S.digest(row.item.value) + row.item.importance + row.position + 3 * row.hidden_before
  }

  @note(sum)
}

fn Viewer.read_screen_by_row(edit self) {
  count = @list.visible_count(@threshold)
  var sum = count
  for row in @top_row..min(@top_row + screen_rows, count) {
    item = @list.nth_visible(row, @threshold) else panic("the row exists")
    position = @list.position_of(row, @threshold) else panic("the row exists")
    hidden = @list.hidden_before(row, @threshold) else panic("the row exists")
    sum += S.digest(item.value) + item.importance + position + 3 * hidden
  }

  @note(sum)
}

fn Viewer.note(edit self, answer: Int) { @checksum = @checksum *% 31 +% answer }

fn run<S: Source + Owned>(name: Str, take source: S, is_by_row: Bool) {
  start = Clock.monotonic()
  var viewer = Viewer { source, list: ThresholdList<S.Value>.new() }
  for _ in 0..S.initial_items { viewer.push() }
  filled = Clock.monotonic()

  for frame in 1..=frames {
    viewer.add_items()
    viewer.edit_anywhere()
    if frame % 1000 == 0 { viewer.list.remove_range(0, 100_000) }
    viewer.scroll()
    viewer.change_threshold()
    if is_by_row { viewer.read_screen_by_row() } else { viewer.read_screen() }
  }

  Log.line(
    "{name}: filled in {(filled - start).ms()} ms, frames in {(Clock.monotonic() - filled).ms()} ms"
  )
  Console.print("{name}: checksum {viewer.checksum}")
}

// It runs both sessions, unless an argument names one. With `by-row`, it asks three questions about
// each row, and doesn't use `visible_rows`.
fn main() {
  is_by_row = has_argument("by-row")
  if not has_argument("timeline") { run("log", LogFile {}, is_by_row) }
  if not has_argument("log") { run("timeline", Timeline {}, is_by_row) }
}

fn has_argument(word: Str) -> Bool { Env.args().any(argument => argument == word) }
