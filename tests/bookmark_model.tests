// Compares bookmarks with a plain model, in which each remembers its item's value. No value is used
// twice, so the model searches for it, and never shifts a position.

import random
import thresholds { Bookmark, Importance, Item, ThresholdList }

// `on` is none while the list is empty. A mark ends when it's dropped, or a replacement lacks it.
data ModelMark { bookmark: Bookmark, made_on: Int, on: Int?, has_ended: Bool = false }

// The marks are in the order that they were made.
type Model { items: List<Item<Int>> = [], marks: List<ModelMark> = [] }

fn Model.position(self, mark: ModelMark) -> Size? {
  if mark.has_ended { none } else { @items.find_where(item => item.value == mark.on) }
}

fn Model.is_displaced(self, mark: ModelMark) -> Bool? {
  if mark.has_ended { none } else { not @items.any(item => item.value == mark.made_on) }
}

// Looks outward from a position, and at the earlier side first.
fn Model.nearest(self, position: Int, is_wanted: fn(Int) -> Bool) -> Int? {
  for distance in 0..@items.size {
    for candidate in [position - distance, position + distance] {
      if 0 <= candidate < @items.size and is_wanted(candidate) { return candidate }
    }
  }

  none
}

fn Model.row(self, mark: ModelMark, threshold: Int) -> Int? {
  nearest = try @nearest(try @position(mark), at => @items[at].importance >= threshold)
  @items[..nearest].count(item => item.importance >= threshold)
}

fn Model.listing(self) -> List<(Bookmark, Size, Bool?)> {
  var found = List<(Bookmark, Size, Bool?)>()
  for position, item in @items {
    for mark in @marks {
      if not mark.has_ended and mark.on == item.value {
        found.push((mark.bookmark, position, @is_displaced(mark)))
      }
    }
  }

  found
}

fn Model.insert(edit self, position: Int, item: Item<Int>) {
  @items.insert(position, item)
  for edit mark in @marks { mark.on = mark.on else item.value }
}

fn Model.remove_range(edit self, start: Int, end: Int) {
  for index in 0..@marks.size {
    position = @position(@marks[index]) else continue
    survivor = @nearest(position, at => not start <= at < end)
    @marks[index].on = survivor.map(at => @items[at].value)
  }

  @items.remove_range(start, end)
}

// A step's u16 picks a position, or one of the bookmarks that were ever made.
type Step =
  | insert(u16, Importance)
  | push(Importance)
  | remove(u16)
  | remove_range(u16, u8)
  | move(u16, u16)
  | set_value(u16)
  | set_importance(u16, Importance)
  | add_bookmark(u16)
  | drop_bookmark(u16)

type Pair { list: ThresholdList<Int>, model: Model = Model {}, last_value: Int = 0 }

fn Pair.of_size(size: Size) -> Pair {
  var pair = Pair { list: ThresholdList<Int>.new() }
  for at in 0..size { pair.apply(:push(at % 3)) }
  pair
}

fn Pair.apply(edit self, step: Step) {
  size = @model.items.size
  @last_value += 1
  value = @last_value
  match step {
    :insert(pick, importance) => {
      @list.insert(Int(pick) % (size + 1), value, importance)
      @model.insert(Int(pick) % (size + 1), Item { value, importance })
    }
    :push(importance) => {
      @list.push(value, importance)
      @model.insert(size, Item { value, importance })
    }
    :remove(pick) => if size > 0 {
      @list.remove(Int(pick) % size)
      @model.remove_range(Int(pick) % size, Int(pick) % size + 1)
    }
    :remove_range(pick, length) => {
      start = Int(pick) % (size + 1)
      @list.remove_range(start, min(start + length, size))
      @model.remove_range(start, min(start + length, size))
    }
    :move(from, to) => if size > 0 {
      @list.move(Int(from) % size, Int(to) % size)
      item = @model.items.remove(Int(from) % size)
      @model.items.insert(Int(to) % size, item)
    }
    :set_value(pick) => if size > 0 {
      previous = @list.set_value(Int(pick) % size, value)
      @model.items[Int(pick) % size].value = value
      for edit mark in @model.marks {
        if mark.on == previous { mark.on = value }
        if mark.made_on == previous { mark.made_on = value }
      }
    }
    :set_importance(pick, importance) => if size > 0 {
      @list.set_importance(Int(pick) % size, importance)
      @model.items[Int(pick) % size].importance = importance
    }
    :add_bookmark(pick) => if size > 0 {
      bookmark = @list.add_bookmark(Int(pick) % size)
      expect @model.marks.all(mark => mark.bookmark != bookmark)
      on = @model.items[Int(pick) % size].value
      @model.marks.push(ModelMark { bookmark, made_on: on, on })
    }
    :drop_bookmark(pick) => if not @model.marks.is_empty() {
      edit mark = @model.marks[Int(pick) % @model.marks.size]
      @list.drop_bookmark(mark.bookmark)
      mark.has_ended = true
    }
  }
}

fn Pair.expect_same(self, threshold: Importance) {
  size = @model.items.size
  expect @list.size() == size
  for position, item in @model.items { expect @list.get(position) == item }
  for mark in @model.marks {
    expect @list.bookmark_position(mark.bookmark) == @model.position(mark)
    expect @list.is_displaced(mark.bookmark) == @model.is_displaced(mark)
    expect @list.bookmark_row(mark.bookmark, threshold) == @model.row(mark, threshold)
  }

  listing = @model.listing()
  positions = listing.map(((_, position, _)) => position)
  for edge in 0..=size {
    expect @list.next_bookmarked(edge) == positions.filter(position => position >= edge).min()
    expect @list.previous_bookmarked(edge) == positions.filter(position => position < edge).max()
    @expect_listing(listing, edge, min(edge + edge % 4, size))
  }

  @expect_listing(listing, 0, size)
}

fn Pair.expect_listing(self, listing: [(Bookmark, Size, Bool?)], start: Int, end: Int) {
  marks = @list.bookmarks_in(start, end)
  expect marks.map(mark => (mark.bookmark, mark.position, some(mark.is_displaced)))
    == listing.filter(((_, position, _)) => start <= position < end)
}

test "bookmarks match the model after each of any edits" (steps: List<Step>, level: Importance) {
  var pair = Pair.of_size(6)
  for step in steps {
    pair.apply(step)
    pair.expect_same(level)
  }
}

test "bookmarks on every item match the model after any two removals from a short list" {
  var marked = Pair.of_size(each(1..=7))
  for position in reverse 0..marked.list.size() { marked.apply(:add_bookmark(u16(position))) }
  for once in after_each_removal(marked) {
    once.expect_same(1)
    for twice in after_each_removal(once) { twice.expect_same(1) }
  }
}

test "bookmarks on every item match the model after any removal and then any move" {
  var marked = Pair.of_size(each(1..=6))
  for position in reverse 0..marked.list.size() { marked.apply(:add_bookmark(u16(position))) }
  for pair in after_each_removal(marked) {
    for from in 0..pair.list.size() {
      for to in 0..pair.list.size() {
        var moved = copy pair
        moved.apply(:move(u16(from), u16(to)))
        moved.expect_same(1)
      }
    }
  }
}

fn after_each_removal(pair: Pair) -> List<Pair> {
  var pairs = List<Pair>()
  for end in 0..=pair.list.size() {
    for start in 0..=end {
      var next = copy pair
      next.apply(:remove_range(u16(start), u8(end - start)))
      pairs.push(next)
    }
  }

  pairs
}

fn random_step(edit rng: random.Rng) -> Step {
  pick = u16(rng.below(1 << 16))
  match rng.below(18) {
    0 => :push(rng.below(4))
    1 => :remove(pick)
    2 => :remove_range(pick, u8(rng.below(8)))
    3 => :set_value(pick)
    4 => :set_importance(pick, rng.below(4))
    5..=7 => :drop_bookmark(pick)
    8..=11 => :add_bookmark(pick)
    12..=13 => :move(pick, u16(rng.below(1 << 16)))
    else => :insert(pick, rng.below(4))
  }
}

test "hundreds of bookmarks match the model through a long session" {
  var rng = random.new(each(1, 2, 3)), pair = Pair.of_size(200)
  for turn in 1..=4600 {
    pair.apply(random_step(edit rng))
    if turn % 200 == 0 { pair.expect_same(rng.below(5)) }
  }

  expect pair.list.bookmarks_in(0, pair.list.size()).size > 300
}

// The replacement's marks are those that had been made when it was copied, so they line up with the
// first of these.
fn Model.replace_with(edit self, replacement: Model) {
  @items = replacement.items
  for index, edit mark in @marks {
    if not mark.has_ended and replacement.marks.get(index) is some(there) {
      mark = there
    } else {
      mark.has_ended = true
    }
  }
}

fn Pair.replace_with(edit self, replacement: Pair) {
  @list.replace_with(replacement.list)
  @model.replace_with(replacement.model)
  @last_value = max(@last_value, replacement.last_value)
}

// A turn's u8 picks one of the saved copies, or a new list's size.
type Turn = step(Step) | save | go_back(u8) | edit_a_copy(u8, Step) | reload(u8)

type Viewer { pair: Pair, saved: List<Pair> }

fn Viewer.of_size(size: Size) -> Viewer {
  pair = Pair.of_size(size)
  Viewer { pair, saved: [pair] }
}

fn Viewer.apply(edit self, turn: Turn) {
  match turn {
    :step(step) => @pair.apply(step)
    :save => @saved.push(@pair)
    :go_back(pick) => @pair.replace_with(@saved[Int(pick) % @saved.size])
    // A replacement's own bookmarks may be taken for the list's, as README.md says.
    :edit_a_copy(_, :add_bookmark(_)) => {}
    :edit_a_copy(pick, step) => @saved[Int(pick) % @saved.size].apply(step)
    :reload(size) => @pair.replace_with(Pair.of_size(size % 16))
  }
}

test "bookmarks match the model after each of any edits, undos and reloads" (
  turns: List<Turn>,
  level: Importance,
) {
  var viewer = Viewer.of_size(6)
  for position in [1, 4] { viewer.apply(:step(:add_bookmark(u16(position)))) }
  for turn in turns {
    viewer.apply(turn)
    viewer.pair.expect_same(level)
  }
}

// It goes back to one of the last few copies, which still share most of the list's bookmarks.
fn random_turn(edit rng: random.Rng, copies: Size) -> Turn {
  recent = u8(max(copies - 1 - rng.below(3), 0))
  match rng.below(60) {
    0..=1 => :save
    2 => :go_back(recent)
    3..=5 => :edit_a_copy(recent, random_step(edit rng))
    else => :step(random_step(edit rng))
  }
}

test "bookmarks match the model through a long session of undos and redos" {
  var rng = random.new(each(1, 2, 3)), viewer = Viewer.of_size(100), survivors = 0
  for _ in 0..3000 {
    turn = random_turn(edit rng, viewer.saved.size)
    viewer.apply(turn)
    if turn is :go_back(_) {
      viewer.pair.expect_same(rng.below(5))
      survivors += viewer.pair.model.listing().size
    }
  }

  expect survivors > 500
}
