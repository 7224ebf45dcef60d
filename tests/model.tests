// Compares the buffer with a slow model that's written from the spec. The model has no generations
// or strides: a view is a list of cells, and a reset visits every view and cell that it affects.
import random
import scratch_buffer { Fault, Held, View, Watched }

const buffer_size = 8

// A Pick chooses among the latest views or held values, counting back.
type Pick = Int where 0 <= it <= 3
type Small = Int where -1 <= it <= 5

type Step =
  | carve(Small, Small)
  | cut(Pick, Small, Small, Small)
  | reset(Pick)
  | release(Pick)
  | get(Pick, Small)
  | set(Pick, Small)
  | load(Pick, Small)
  | store(Pick, Small, Pick)
  | use(Pick)

// Garbage has the cell that it came from, and whether that had ever been written.
type Meaning = good(Int) | garbage(Int, Bool)
type Outcome = done | value(Int) | meaningless(Int, Bool) | old_view | stray

data ModelView { real: View, region: Int, cells: List<Int>, is_alive: Bool = true }

data ModelCell {
  owner: Int? = none,
  meaning: Meaning,
  was_written: Bool = false,
  write: Int? = none,
}

data ModelWrite { cell: Int, was_read: Bool = false, fate: Text = "pending" }

data Model {
  cells: List<ModelCell>,
  views: List<ModelView> = [],
  held: List<(Held<Int>, Meaning)> = [],
  writes: List<ModelWrite> = [],
  fault_count: Int = 0,
}

fn Model.cells_of(self, region: Int) -> List<Int> {
  List.filled_by(buffer_size, cell => Int(cell)).filter(cell => @cells[cell].owner == region)
}

fn Model.end(edit self, region: Int) {
  for edit view in @views {
    if view.region == region { view.is_alive = false }
  }

  for cell in @cells_of(region) {
    edit state = @cells[cell]
    if state.write is some(write) { @writes[write].fate = "discarded" }
    state.write = none
    state.meaning = :garbage(cell, state.was_written)
  }
}

fn Model.fetch(edit self, cell: Int) -> Meaning {
  if @cells[cell].write is some(write) { @writes[write].was_read = true }
  @cells[cell].meaning
}

fn Model.put(edit self, cell: Int, meaning: Meaning) {
  edit state = @cells[cell]
  if state.write is some(write) { @writes[write].fate = "overwritten" }
  state.meaning = meaning
  state.was_written = true
  state.write = none
  if meaning is :good(_) {
    state.write = @writes.size
    @writes.push(ModelWrite { cell })
  }
}

fn refusal(view: ModelView, index: Int) -> Outcome? {
  if not view.is_alive { :old_view } else if view.cells.get(index) is none { :stray } else { none }
}

fn used(meaning: Meaning) -> Outcome {
  match meaning {
    :good(value) => :value(value)
    :garbage(cell, was_written) => :meaningless(cell, was_written)
  }
}

fn outcome_of(call: fn() -> Outcome fails Fault) -> Outcome {
  call() catch fault {
    match fault.problem {
      :unwritten(origin) => :meaningless(origin.first_read.cell, false)
      :stale_value(origin) => :meaningless(origin.first_read.cell, true)
      :stale_view | :released(_) => :old_view
      :neighbor | :outside_view | :unowned | :outside_buffer => :stray
      :foreign_view => panic("there's only one buffer")
    }
  }
}

fn picked<T: Copy + Owned>(items: [T], pick: Pick) -> T? {
  if items.is_empty() { none } else { items[items.size - 1 - pick % items.size] }
}

// Takes a step in both, and returns the buffer's outcome and the model's. It's none if there's
// nothing to compare. `number` is different for each step.
fn take_step(
  edit scratch: Watched<Int>,
  edit model: Model,
  step: Step,
  number: Int,
) -> (Outcome, Outcome)? {
  match step {
    :carve(start, size) => {
      cells = List.filled_by(max(size, 0), i => start + i)
      is_free = start >= 0
        and size >= 0
        and cells.all(cell => model.cells.get(cell) is some(state) and state.owner is none)
      actual = outcome_of(() => {
        model.views.push(ModelView {
          real: scratch.carve("region", start, size),
          region: number,
          cells,
        })

        for cell in cells { model.cells[cell].owner = number }
        :done
      })

      (actual, if is_free { :done } else { :stray })
    }
    :cut(pick, first, stride, count) => {
      view = try picked(model.views, pick)
      real = view.real.strided(first, stride, count) catch _ { return none }
      cells = List.filled_by(count, i => view.cells[first + i * stride])
      model.views.push(ModelView { ..view, real, cells })
      none
    }
    :reset(pick) => {
      view = try picked(model.views, pick)
      actual = outcome_of(() => {
        real = scratch.reset(view.real)
        model.end(view.region)
        model.views.push(ModelView {
          real,
          region: view.region,
          cells: model.cells_of(view.region),
        })

        :done
      })

      (actual, if view.is_alive { :done } else { :old_view })
    }
    :release(pick) => {
      view = try picked(model.views, pick)
      actual = outcome_of(() => {
        scratch.release(view.real)
        :done
      })

      if not view.is_alive { return (actual, :old_view) }
      model.end(view.region)
      for cell in model.cells_of(view.region) { model.cells[cell].owner = none }
      (actual, :done)
    }
    :get(pick, index) => {
      view = try picked(model.views, pick)
      actual = outcome_of(() => :value(scratch.get(view.real, index)))
      (actual, refusal(view, index) else used(model.fetch(view.cells[index])))
    }
    :set(pick, index) => {
      view = try picked(model.views, pick)
      actual = outcome_of(() => {
        scratch.set(view.real, index, number)
        :done
      })

      if refusal(view, index) is some(refused) { return (actual, refused) }
      model.put(view.cells[index], :good(number))
      (actual, :done)
    }
    :load(pick, index) => {
      view = try picked(model.views, pick)
      actual = outcome_of(() => {
        held = scratch.load(view.real, index)
        meaning = model.fetch(view.cells[index])
        model.held.push((held, meaning))
        :done
      })

      (actual, refusal(view, index) else :done)
    }
    :store(pick, index, held_pick) => {
      view = try picked(model.views, pick)
      (held, meaning) = try picked(model.held, held_pick)
      actual = outcome_of(() => {
        scratch.store(view.real, index, held)
        :done
      })

      if refusal(view, index) is some(refused) { return (actual, refused) }
      model.put(view.cells[index], meaning)
      (actual, :done)
    }
    :use(pick) => {
      (held, meaning) = try picked(model.held, pick)
      (outcome_of(() => :value(scratch.use(held))), used(meaning))
    }
  }
}

fn expect_agreement(steps: [Step]) {
  var scratch = Watched<Int>.new(buffer_size)
  var model = Model {
    cells: List.filled_by(buffer_size, cell => ModelCell { meaning: :garbage(cell, false) }),
  }

  for number, step in steps {
    (actual, expected) = take_step(edit scratch, edit model, step, number) else continue
    expect actual == expected
    if expected is not (:done | :value(_)) { model.fault_count += 1 }
  }

  report = scratch.report()
  expect report.faults.size == model.fault_count
  listed = report.unread.map(unread => ModelWrite {
    cell: unread.write.cell,
    fate: match unread.fate {
      :overwritten(_) => "overwritten"
      :discarded => "discarded"
      :pending => "pending"
    },
  })

  expect listed == model.writes.filter(write => not write.was_read)
}

test "the buffer agrees with the model" (steps: List<Step>) {
  expect_agreement([Step.carve(0, 4), :carve(4, 3)].list() + steps)
}

// Generated lists are short and mostly refused, so these are long and lean toward calls that work.
test "the buffer agrees with the model over a long run" (seed: u64) {
  var rng = random.new(seed)
  expect_agreement(List.filled_by(400, _ => {
    pick = min(rng.below(4), rng.below(4))
    index = if rng.below(8) == 0 { rng.below(7) - 1 } else { rng.below(2) }
    match rng.below(24) {
      0..=2 => Step.carve(rng.below(6), 1 + rng.below(4))
      3 => :cut(pick, rng.below(4), rng.below(4) - 1, 2)
      4 => :reset(pick)
      5 => :release(pick)
      6..=10 => :get(pick, index)
      11..=14 => :set(pick, index)
      15..=18 => :load(pick, index)
      19..=22 => :store(pick, index, rng.below(4))
      else => :use(pick)
    }
  }))
}
