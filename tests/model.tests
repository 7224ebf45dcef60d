// Compares the buffer with a slow model that's written from the spec, down to each detail of each
// fault, unread write and cell. The model never works anything out from a generation or a call's
// number: a view is a list of cells, and a reset visits every view and cell that it affects.
import random
import scratch_buffer { Access, Action, Call, CellRecord, Fate, Fault, Held, Origin, Problem }
import scratch_buffer { Mark, OuterRegion, Region, Scratch, Stamp, UnreadWrite, View, Watched }

const buffer_size = 8

// A run has a buffer for each of these, and begins with the first.
const buffer_names: List<Text?> = [none, "front", "back"]

// A Pick chooses among the latest views, held values or marks, counting back.
type Pick = Int where 0 <= it <= 3
type Buffer = Int where 0 <= it <= 2
type Small = Int where -1 <= it <= 5
type Stride = Int where -2 <= it <= 5

type Step =
  | name
  | switch(Buffer)  // The next steps go to this buffer, with the views, held values and marks.
  | carve(Small, Small)
  | carve_inner(Pick, Small, Small)
  | cut(Pick, Small, Stride, Small)
  | reset(Pick)
  | release(Pick)
  | mark
  | rewind(Pick)
  | get(Pick, Small)
  | set(Pick, Small)
  | load(Pick, Small)
  | store(Pick, Small, Pick)
  | use(Pick)
  | fill(Pick)
  | set_all(Pick, Small)
  | get_all(Pick)
  | copy_all(Pick, Pick)

// Garbage has the read that found it, what that cell had been left with, and every store since.
type Meaning = good(Int) | garbage(Access, Access?, List<Access>)
type Outcome = done | value(Int) | values(List<Int>) | refused(Fault)

// `around` has every region that it's inside, outermost first.
data ModelRegion {
  current: Region,
  around: List<Int> = [],
  released: Stamp? = none,
  is_forgotten: Bool = false,
}

// `older` has every region that had been carved when the mark was taken.
data ModelMark { real: Mark, buffer_name: Text?, older: List<Int> }

// `first` and `stride` are for what `cells` can't say, such as where a stray index leads.
data ModelView {
  real: View,
  buffer_name: Text?,
  region: Int,
  cells: List<Int>,
  first: Int,
  stride: Int,
  is_alive: Bool = true,
}

// Where an index leads, even if that's too far away for an Int.
fn ModelView.target(self, index: Int) -> i128 { i128(@first) + i128(@stride) * i128(index) }

// What a view's start or stride becomes if it's too large, as NOTES.md says.
fn nearest(n: i128) -> Int {
  Int.of(n) else if n < 0 { Int.min_value() } else { Int.max_value() }
}

// `meaning` is none until it's written in this generation. `write` is a position in `writes`.
data ModelCell { meaning: Meaning? = none, last_write: Access? = none, write: Int? = none }

data ModelWrite { write: Access, was_read: Bool = false, fate: Fate = :pending }

data Model {
  name: Text?,
  cells: List<ModelCell>,
  now: Stamp,
  regions: List<ModelRegion> = [],
  views: List<ModelView> = [],
  held: List<(Held<Int>, Meaning)> = [],
  marks: List<ModelMark> = [],
  writes: List<ModelWrite> = [],
  faults: List<Fault> = [],
}

fn Model.cells_of(self, region: Int) -> List<Int> {
  current = @regions[region].current
  List.filled_by(current.size, index => current.start + index)
}

// The innermost region that holds the cell.
fn Model.owner(self, cell: Int) -> Int? {
  List
    .filled_by(@regions.size, region => Int(region))
    .filter(region => @regions[region].released is none and @cells_of(region).has(cell))
    .max_by(region => @regions[region].around.size)
}

fn Model.add_whole_view(edit self, real: View, region: Int) {
  first = @regions[region].current.start
  @views.push(ModelView {
    real,
    buffer_name: @name,
    region,
    cells: @cells_of(region),
    first,
    stride: 1,
  })
}

fn Model.inspect(self, cell: Int) -> CellRecord? {
  state = try @cells.get(cell)
  CellRecord {
    cell,
    owner: @owner(cell).map(region => @regions[region].current),
    last_write: state.last_write,
  }
}

fn Model.refuse(edit self, problem: Problem, call: Call, view: ModelView?, cell: Int?) -> Fault {
  fault = Fault {
    problem,
    call,
    stamp: @now,
    region: view.map(known => @regions[known.region].current),
    cell: if cell is some(position) { @inspect(position) } else { none },
  }

  @faults.push(fault)
  fault
}

// Counts a call through a view, and refuses it if the view is another buffer's or has ended.
fn Model.enter(edit self, call: Call, view: ModelView, cell: Int?) fails Fault {
  @now.number += 1
  if view.buffer_name != @name { fail @refuse(:foreign_view, call, none, cell) }
  if @regions[view.region].is_forgotten { fail @refuse(:forgotten, call, none, cell) }
  if view.is_alive { return }
  problem: Problem = match @regions[view.region].released {
    some(stamp) => :released(stamp)
    none => :stale_view
  }

  fail @refuse(problem, call, view, cell)
}

// Returns the position of the new region.
fn Model.carve(edit self, name: Text, start: Int, size: Int) -> Int fails Fault {
  @now.number += 1
  call = Call.carve(name, start, size)
  if start < 0 or size < 0 or start + size > buffer_size {
    fail @refuse(:outside_buffer, call, none, none)
  }

  for cell in start..start + size {
    if @owner(cell) is not none { fail @refuse(:neighbor, call, none, cell) }
  }

  current = Region { name, generation: 1, start, size, since: @now, buffer_name: @name }
  @regions.push(ModelRegion { current })
  @regions.size - 1
}

// Returns the position of the new region.
fn Model.carve_inner(edit self, view: ModelView, name: Text, first: Int, size: Int) -> Int
    fails Fault {
  call = Call.carve_inner(view.real, name, first, size)
  @enter(call, view, none)
  if view.stride != 1 { fail @refuse(:strided_view, call, view, none) }
  if first < 0 or size < 0 or first + size > view.cells.size {
    fail @refuse(:outside_view, call, view, none)
  }

  cells = view.cells[first..first + size]
  for cell in cells {
    if @owner(cell) != view.region { fail @refuse(:neighbor, call, view, cell) }
  }

  for cell in cells { @make_stale(cell, :lent) }
  around = @regions[view.region].around + [view.region].list()
  var parent: Frozen<OuterRegion>? = none
  for region in around {
    parent = Frozen.of(OuterRegion { name: @regions[region].current.name, parent })
  }

  outer = @regions[view.region].current
  start = cells.first() else min(max(view.first + first, outer.start), outer.start + outer.size)
  current = Region { name, generation: 1, start, size, since: @now, buffer_name: @name, parent }
  @regions.push(ModelRegion { current, around })
  @regions.size - 1
}

fn Model.make_stale(edit self, cell: Int, fate: Fate) {
  edit state = @cells[cell]
  if state.write is some(write) { @writes[write].fate = fate }
  state.write = none
  state.meaning = none
}

fn Model.end(edit self, region: Int) {
  for edit view in @views {
    if view.buffer_name == @name
        and (view.region == region or @regions[view.region].around.has(region)) {
      view.is_alive = false
    }
  }

  for edit inner in @regions {
    if inner.around.has(region) and inner.released is none { inner.released = @now }
  }

  for cell in @cells_of(region) { @make_stale(cell, :discarded) }
}

fn Model.reset(edit self, view: ModelView) fails Fault {
  @enter(:reset(view.real), view, none)
  @end(view.region)
  @regions[view.region].current.generation += 1
  @regions[view.region].current.since = @now
}

fn Model.release(edit self, view: ModelView) fails Fault {
  @enter(:release(view.real), view, none)
  @end(view.region)
  @regions[view.region].released = @now
}

fn Model.rewind(edit self, mark: ModelMark) fails Fault {
  @now.number += 1
  if mark.buffer_name != @name { fail @refuse(:foreign_mark, :rewind(mark.real), none, none) }
  for region in 0..@regions.size {
    if mark.older.has(region) { continue }
    if @regions[region].released is none {
      @end(region)
      @regions[region].released = @now
    }

    @regions[region].is_forgotten = true
  }
}

fn Model.access(edit self, action: Action, view: ModelView, index: Int) -> Access fails Fault {
  call = Call.access(action, view.real, index)
  target = Int.of(view.target(index))
  @enter(call, view, target)
  if view.cells.get(index) is some(cell) {
    if @owner(cell) != view.region { fail @refuse(:neighbor, call, view, cell) }
    return Access { action, cell, region: Frozen.of(@regions[view.region].current), stamp: @now }
  }

  problem: Problem = match @owner(target else -1) {
    none if @cells.get(target else -1) is none => :outside_buffer
    none => :unowned
    some(owner) if owner == view.region => :outside_view
    else => :neighbor
  }

  fail @refuse(problem, call, view, target)
}

fn Model.fetch(edit self, action: Action, view: ModelView, index: Int) -> Meaning fails Fault {
  access = @access(action, view, index)
  state = @cells[access.cell]
  if state.write is some(write) { @writes[write].was_read = true }
  state.meaning else :garbage(access, state.last_write, [])
}

fn Model.put(edit self, action: Action, view: ModelView, index: Int, meaning: Meaning) fails Fault {
  write = @access(action, view, index)
  edit state = @cells[write.cell]
  if state.write is some(earlier) { @writes[earlier].fate = :overwritten(@now) }
  state.last_write = write
  match meaning {
    :good(_) => {
      state.meaning = meaning
      state.write = @writes.size
      @writes.push(ModelWrite { write })
    }
    :garbage(first_read, stale_write, copies) => {
      state.meaning = :garbage(first_read, stale_write, copies + [write].list())
      state.write = none
    }
  }
}

fn Model.value_of(edit self, meaning: Meaning, call: Call, view: ModelView?, cell: Int?) -> Int
    fails Fault {
  match meaning {
    :good(value) => value
    :garbage(first_read, stale_write, copies) => {
      origin = Origin {
        first_read,
        stale_write,
        copy_count: copies.size,
        latest_copies: copies.last_items(8),
      }

      problem: Problem = if stale_write is none { :unwritten(origin) } else { :stale_value(origin) }
      fail @refuse(problem, call, view, cell)
    }
  }
}

fn Model.get(edit self, view: ModelView, index: Int) -> Int fails Fault {
  meaning = @fetch(:get, view, index)
  @value_of(meaning, :access(:get, view.real, index), view, view.cells[index])
}

fn Model.use(edit self, meaning: Meaning) -> Int fails Fault {
  @now.number += 1
  @value_of(meaning, :use, none, none)
}

fn Model.set_all(edit self, view: ModelView, values: [Int]) fails Fault {
  for index, value in values { @put(:set, view, index, :good(value)) }
}

fn Model.copy_all(edit self, from: ModelView, to: ModelView) fails Fault {
  do_spans_meet = from.cells.any(a => to.cells.any(b => a <= b))
    and from.cells.any(a => to.cells.any(b => a >= b))
  if do_spans_meet {
    meanings = List.filled_by(from.cells.size, index => @fetch(:load, from, index))
    for index, meaning in meanings { @put(:store, to, index, meaning) }
  } else {
    for index in 0..from.cells.size { @put(:store, to, index, @fetch(:load, from, index)) }
  }
}

fn outcome_of(call: fn() -> Outcome fails Fault) -> Outcome {
  call() catch fault { :refused(fault) }
}

fn ending_of(call: fn() fails Fault) -> Outcome {
  call() catch fault { return :refused(fault) }
  :done
}

fn picked<T: Copy + Owned>(items: [T], pick: Pick) -> T? {
  if items.is_empty() { none } else { items[items.size - 1 - pick % items.size] }
}

// Takes a step in both, and returns the buffer's outcome and the model's. It's none if there's
// nothing to compare. `number` is different for each step.
fn take_step(
  edit scratch: Watched<Int>,
  edit model: Model,
  step: Step,
  number: Int,
) -> (Outcome, Outcome)? {
  match step {
    :name => {
      scratch.step("step {number}")
      model.now.step = Frozen.of("step {number}")
      none
    }
    :switch(_) => panic("this step isn't for one buffer")
    :carve(start, size) => {
      name = "region {number}"
      var region = 0
      expected = ending_of(() => { region = model.carve(name, start, size) })
      (ending_of(() => model.add_whole_view(scratch.carve(name, start, size), region)), expected)
    }
    :carve_inner(pick, first, size) => {
      view = try picked(model.views, pick)
      name = "region {number}"
      var region = 0
      expected = ending_of(() => { region = model.carve_inner(view, name, first, size) })
      actual = ending_of(() => {
        model.add_whole_view(scratch.carve_inner(view.real, name, first, size), region)
      })

      (actual, expected)
    }
    :cut(pick, first, stride, count) => {
      view = try picked(model.views, pick)
      real = view.real.strided(first, stride, count) catch _ { return none }
      model.views.push(ModelView {
        ..view,
        real,
        cells: List.filled_by(count, i => view.cells[first + i * stride]),
        first: nearest(view.target(first)),
        stride: nearest(i128(view.stride) * i128(stride)),
      })

      none
    }
    :reset(pick) => {
      view = try picked(model.views, pick)
      expected = ending_of(() => model.reset(view))
      (ending_of(() => model.add_whole_view(scratch.reset(view.real), view.region)), expected)
    }
    :release(pick) => {
      view = try picked(model.views, pick)
      (ending_of(() => scratch.release(view.real)), ending_of(() => model.release(view)))
    }
    :mark => {
      older = List.filled_by(model.regions.size, region => Int(region))
      for earlier in model.marks {
        is_alike = earlier.buffer_name == model.name and earlier.older == older
        expect (earlier.real == scratch.mark()) == is_alike
      }

      model.marks.push(ModelMark { real: scratch.mark(), buffer_name: model.name, older })
      none
    }
    :rewind(pick) => {
      mark = try picked(model.marks, pick)
      (ending_of(() => scratch.rewind(mark.real)), ending_of(() => model.rewind(mark)))
    }
    :get(pick, index) => {
      view = try picked(model.views, pick)
      actual = outcome_of(() => :value(scratch.get(view.real, index)))
      (actual, outcome_of(() => :value(model.get(view, index))))
    }
    :set(pick, index) => {
      view = try picked(model.views, pick)
      actual = ending_of(() => scratch.set(view.real, index, number))
      (actual, ending_of(() => model.put(:set, view, index, :good(number))))
    }
    :load(pick, index) => {
      view = try picked(model.views, pick)
      var meaning = Meaning.good(-1)
      expected = ending_of(() => { meaning = model.fetch(:load, view, index) })
      (ending_of(() => model.held.push((scratch.load(view.real, index), meaning))), expected)
    }
    :store(pick, index, held_pick) => {
      view = try picked(model.views, pick)
      (held, meaning) = try picked(model.held, held_pick)
      actual = ending_of(() => scratch.store(view.real, index, held))
      (actual, ending_of(() => model.put(:store, view, index, meaning)))
    }
    :use(pick) => {
      (held, meaning) = try picked(model.held, pick)
      (outcome_of(() => :value(scratch.use(held))), outcome_of(() => :value(model.use(meaning))))
    }
    :fill(pick) => {
      view = try picked(model.views, pick)
      actual = ending_of(() => scratch.fill(view.real, number))
      (actual, ending_of(() => model.set_all(view, view.cells.map(_ => number))))
    }
    :set_all(pick, count) => {
      view = try picked(model.views, pick)
      values = List.filled_by(max(count, 0), index => 1000 * (index + 1) + number)
      actual = ending_of(() => scratch.set_all(view.real, values))
      (actual, ending_of(() => model.set_all(view, values)))
    }
    :get_all(pick) => {
      view = try picked(model.views, pick)
      actual = outcome_of(() => :values(scratch.get_all(view.real)))
      (actual, outcome_of(() => :values(List.filled_by(view.cells.size, i => model.get(view, i)))))
    }
    :copy_all(from_pick, to_pick) => {
      from = try picked(model.views, from_pick)
      to = try picked(model.views, to_pick)
      actual = ending_of(() => scratch.copy_all(from.real, to.real))
      (actual, ending_of(() => model.copy_all(from, to)))
    }
  }
}

fn expect_agreement(steps: [Step]) {
  var scratches = buffer_names.map(name => Watched<Int>.new(buffer_size, name: name else ""))
  var models = buffer_names.map(name => Model {
    name,
    cells: List.filled(buffer_size, ModelCell {}),
    now: Stamp { number: 0, step: Frozen.of(Text("start")) },
  })

  var current = 0
  for number, step in steps {
    if step is :switch(next) {
      models[next].views = replace(edit models[current].views, [])
      models[next].held = replace(edit models[current].held, [])
      models[next].marks = replace(edit models[current].marks, [])
      current = next
      continue
    }

    edit scratch = scratches[current]
    edit model = models[current]
    (actual, expected) = take_step(edit scratch, edit model, step, number) else continue
    expect actual == expected
    for cell in 0..buffer_size { expect scratch.inspect(cell) == model.inspect(cell) }
  }

  for position, model in models {
    report = scratches[position].report()
    expect report.faults == model.faults
    unread = model.writes.filter(write => not write.was_read)
    expect report.unread == unread.map(each => UnreadWrite { write: each.write, fate: each.fate })
  }
}

test "the buffer agrees with the model" (steps: List<Step>) {
  expect_agreement([Step.carve(0, 4), :carve(4, 3)].list() + steps)
}

// Generated lists are short and mostly refused, so these steps lean toward calls that work.
fn likely_step(edit rng: random.Rng) -> Step {
  pick = min(rng.below(4), rng.below(4))
  index = if rng.below(8) == 0 { rng.below(7) - 1 } else { rng.below(2) }
  match rng.below(30) {
    0..=2 => :carve(rng.below(6), 1 + rng.below(4))
    3 => :cut(pick, rng.below(4), rng.below(4) - 1, 2)
    4 => :reset(pick)
    5 => :release(pick)
    6..=10 => :get(pick, index)
    11..=14 => :set(pick, index)
    15..=18 => :load(pick, index)
    19..=22 => :store(pick, index, rng.below(4))
    23 => :use(pick)
    24 => :fill(pick)
    25 => :set_all(pick, rng.below(4))
    26 => :get_all(pick)
    27 | 28 => :copy_all(pick, rng.below(4))
    else => :name
  }
}

fn likely_inner_carve(edit rng: random.Rng) -> Step {
  :carve_inner(rng.below(4), min(rng.below(4), rng.below(4)), rng.below(4))
}

test "the buffer agrees with the model over a long run" (seed: u64) {
  var rng = random.new(seed)
  expect_agreement(List.filled_by(400, _ => likely_step(edit rng)))
}

// These runs are short, since the latest views are soon all of regions that have ended.
test "the buffer agrees with the model as regions are carved inside each other" (seed: u64) {
  var rng = random.new(seed)
  for _ in 0..5 {
    var steps: List<Step> = [:carve(1, 5), :set_all(0, rng.below(6))]
    for _ in 0..30 {
      is_inner_carve = rng.below(4) == 0
      steps.push(if is_inner_carve { likely_inner_carve(edit rng) } else { likely_step(edit rng) })
    }

    expect_agreement(steps)
  }
}

// Every run of three of these calls, through any of the latest views, and then a read of every cell
// through each. Random runs seldom lend the same cells twice, or end regions in every order.
test "the buffer agrees with the model on every short run of inner carves, resets and releases" {
  var calls = List<List<Step>>(), reads = List<Step>()
  for pick in 0..4 {
    calls.extend([[:carve_inner(pick, 1, 1), :fill(0)], [:reset(pick), :fill(0)], [:release(pick)]])
    for index in 0..5 { reads.push(:get(pick, index)) }
  }

  setup: List<Step> = [
    :carve(1, 5),
    :fill(0),
    :carve_inner(0, 2, 3),
    :fill(0),
    :carve_inner(0, 2, 1),
  ]
  first = calls[each(0..calls.size)]
  for second in calls {
    for third in calls { expect_agreement(setup + first + second + third + reads) }
  }
}

test "buffers that are carved alike agree with the model as views and values pass among them" (
  seed: u64,
) {
  has_inner_carves = each(false, true)
  var rng = random.new(seed), steps = List<Step>()
  for buffer in 0..3 { steps.extend([:switch(buffer), :carve(0, 4)]) }
  for _ in 0..200 {
    steps.push(if rng.below(6) == 0 { :switch(rng.below(3)) } else { likely_step(edit rng) })
    if has_inner_carves and rng.below(8) == 0 { steps.push(likely_inner_carve(edit rng)) }
  }

  expect_agreement(steps)
}

test "the buffer agrees with the model as it rewinds, to its own marks and to others'" (seed: u64) {
  has_other_buffers = each(false, true)
  var rng = random.new(seed), steps: List<Step> = [:carve(1, 5), :fill(0)]
  for _ in 0..200 {
    steps.push(match rng.below(16) {
      0 | 1 => :mark
      2 => :rewind(rng.below(4))
      3 | 4 => likely_inner_carve(edit rng)
      5 if has_other_buffers => :switch(rng.below(3))
      else => likely_step(edit rng)
    })
  }

  expect_agreement(steps)
}

// Every run of four of these calls, and then a read of every cell through each of the latest views.
// Random runs seldom lend the same cells again after a rewind, or end a region between two marks.
test "the buffer agrees with the model on every short run of marks, rewinds and other endings" {
  calls: List<List<Step>> = [
    [:mark],
    [:rewind(0)],
    [:rewind(1)],
    [:carve(4, 2), :fill(0)],
    [:carve_inner(0, 1, 1), :fill(0)],
    [:carve_inner(1, 1, 1), :fill(0)],
    [:reset(1), :fill(0)],
    [:release(0)],
    [:release(1)],
  ]

  var reads = List<Step>()
  for pick in 0..4 {
    for index in 0..3 { reads.push(:get(pick, index)) }
  }

  setup: List<Step> = [:carve(1, 3), :fill(0), :mark, :carve_inner(0, 1, 2), :fill(0)]
  start = setup + calls[each(0..calls.size)] + calls[each(0..calls.size)]
  for third in calls {
    for fourth in calls { expect_agreement(start + third + fourth + reads) }
  }
}

// Random runs seldom copy one value more than a few times.
test "the buffer agrees with the model at each link of a long chain of copies" {
  var steps: List<Step> = [:carve(0, 4)]
  if each(false, true) { steps.extend([:set(0, 0), :reset(0)]) }
  for link in 0..100 {
    to = (link + 1) % 4
    steps.extend([:name, :load(0, link % 4), :use(0), :store(0, to, 0), :get(0, to)])
  }

  expect_agreement(steps)
}

test "the buffer agrees with the model once a view's strides multiply past an Int" {
  stride = each(4, -2)
  (first, count) = each((0, 0), (0, 1), (1, 0), (-1, 0))
  var steps: List<Step> = [:carve(0, 4)]
  for _ in 0..70 {
    steps.extend([:cut(0, first, stride, count), :set(0, -1), :set(0, 0), :get(0, 1), :get(0, 2)])
  }

  expect_agreement(steps)
}

// Every view of a region of four cells, with a stride from -2 to 2.
fn cuts(pick: Pick) -> List<Step> {
  var steps: List<Step> = [:cut(pick, 0, 1, 0), :cut(pick, 4, 1, 0)]
  for first in 0..4 {
    for stride in -2..=2 {
      for count in 1..=4 {
        if 0 <= first + stride * (count - 1) < 4 { steps.push(:cut(pick, first, stride, count)) }
      }
    }
  }

  steps
}

test "the buffer agrees with the model on a copy between any two views of a partly written region" {
  // Cells 2 to 5 are stale, good, unwritten and good. A neighbor is below, and free cells above.
  setup: List<Step> = [:carve(0, 2), :carve(2, 4), :set(0, 0), :reset(0), :set(0, 1), :set(0, 3)]
  for from in cuts(0) {
    for to in cuts(1) {
      copying: List<Step> = [from, to, :copy_all(1, 0)]
      expect_agreement(setup + copying + List.filled_by(4, index => Step.get(2, index)))
    }
  }
}
