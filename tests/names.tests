import scratch_buffer { Fault, Scratch, Unwatched, Watched }
import ./helpers { with_region }

test "a view has the name of the buffer that made it" {
  var (front, f) = with_region("grid", 4, "front")
  for view in [f, f.slice(1, 2), f.strided(3, -1, 4), front.reset(f)] {
    expect view.buffer_name?.value == "front"
  }

  carved = Watched<Int>.run(4, name: "back", (edit back) => back.carve("grid", 0, 4))
  expect carved.buffer_name?.value == "back"
}

test "an empty name is no name, and an Unwatched has none even for a view that it resets" {
  var unnamed = Watched<Int>.new(4), plain = Unwatched<Int>.new(4, 0)
  expect unnamed.carve("grid", 0, 4).buffer_name is none
  expect with_region("grid", 4, "").1.buffer_name is none
  expect plain.carve("grid", 0, 4).buffer_name is none
  expect plain.reset(with_region("grid", 4, "front").1).buffer_name is none
}

test "a view that has been reset doesn't work in another buffer" {
  var (front, f) = with_region("grid", 4, "front"), (back, b) = with_region("grid", 4, "back")
  back.fill(b, 2)
  _ = front.reset(f)

  expect back.get(f, 0) fails Fault { problem: :foreign_view, .. }
  expect back.set(f, 1, 9) fails Fault { problem: :foreign_view, .. }
  expect back.get_all(b) == [2, 2, 2, 2]
  expect back.faults.size == 2 and front.faults.is_empty()
  expect "{back.faults[0]}".starts_with("""
    call 6 in step "start": get at index 0 of a view of size 4 goes through a view from another buffer
      the view is from buffer front

    """)
}

test "another buffer's view is refused while it's live, and so are its parts and its successor" {
  var (front, f) = with_region("grid", 4, "front"), (back, b) = with_region("grid", 4, "back")
  expect back.load(f.slice(1, 2), 0) fails Fault { problem: :foreign_view, .. }
  expect back.set(f.strided(3, -1, 4), 0, 5) fails Fault { problem: :foreign_view, .. }
  expect back.reset(f) fails Fault { problem: :foreign_view, .. }
  expect back.release(f) fails Fault { problem: :foreign_view, .. }

  back.set(b, 0, 1)
  front.set(f, 0, 2)
  expect back.get(b, 0) == 1 and front.get(f, 0) == 2

  next = front.reset(f)
  expect next.generation() == 2 and back.reset(b).generation() == 2
  expect back.set(next, 0, 3) fails Fault { problem: :foreign_view, .. }
  expect back.faults.all(fault => "{fault}".contains("\n  the view is from buffer front"))
}

test "having no name differs from having one" {
  var (front, f) = with_region("grid", 4, "front"), (unnamed, u) = with_region("grid", 4, "")
  var plain = Unwatched<Int>.new(4, 0)
  for view in [u, plain.carve("grid", 0, 4)] {
    expect front.set(view, 0, 1) fails Fault { problem: :foreign_view, .. }
  }

  expect front.faults.all(fault => not "{fault}".contains("the view is from"))
  expect unnamed.set(f, 0, 1) fails Fault { problem: :foreign_view, .. }
}

test "buffers with the same name, or with none, take each other's views if they're carved alike" {
  name = each("", "front")
  var (second, own) = with_region("grid", 4, name)
  second.set(with_region("grid", 4, name).1, 0, 7)
  expect second.get(own, 0) == 7
}

test "values pass between buffers with different names" {
  values = Watched<Int>.run(4, name: "front", (edit front) => {
    Watched<Int>.run(4, name: "back", (edit back) => {
      f = front.carve("grid", 0, 4)
      b = back.carve("grid", 0, 4)
      front.set_all(f, [1, 2, 3, 4])
      for index in 0..4 { back.store(b, index, front.load(f, index)) }
      expect back.use(front.load(f, 0)) == 1
      back.get_all(b)
    })
  })

  expect values == [1, 2, 3, 4]
}

test "a fault names the view's buffer only if the view is foreign, even from a namesake" {
  var (front, f) = with_region("grid", 4, "front"), namesake = Watched<Int>.new(4, name: "front")
  _ = front.reset(f)
  expect front.get(f, 0) fails Fault { problem: :stale_view, .. }
  expect front.release(namesake.carve("half", 0, 2)) fails Fault { problem: :foreign_view, .. }
  expect front.faults.map(fault => "{fault}".contains("from buffer front")) == [false, true]
}

test "an origin in another buffer says which" {
  var (front, f) = with_region("grid", 4, "front"), (back, b) = with_region("grid", 4, "back")
  back.set(b, 3, 7)
  back.store(b, 0, front.load(f, 3))
  expect back.get(b, 0) fails Fault { problem: :unwritten(_), .. }

  expect back.faults[0].problem is :unwritten(origin)
    and origin.first_read.region.name == "grid"
    and origin.first_read.region.buffer_name == "front"
  expect front.faults.is_empty()
  expect "{back.report()}" == """
    1 fault
    call 4 in step "start": get at index 0 of a view of size 4 needs a value that was never written
      region: back/grid (generation 1, 4 cells from 0), since call 1 in step "start"
      cell 0 belongs to back/grid (generation 1, 4 cells from 0)
      its last write: store back/grid[0] (cell 0, generation 1), call 3 in step "start"
      origin: load front/grid[3] (cell 3, generation 1), call 2 in step "start"
      copied by: store back/grid[0] (cell 0, generation 1), call 3 in step "start"
    1 write was never read
    step "start": 1 write to back/grid[3] (region at cell 0), still in the buffer
    """
}

type Buffer = Int where 0 <= it <= 2

test "garbage names the buffer that it began in, and each one that copied it" (
  first: Buffer,
  route: List<Buffer>,
  is_stale: Bool,
) {
  places = ["front/grid", "back/grid", "grid"]
  var buffers = ["front", "back", ""].map(name => with_region("grid", 4, name))
  if is_stale {
    edit source = buffers[first]
    source.0.set(source.1, 0, 7)
    source.1 = source.0.reset(source.1)
  }

  var current = first
  for next in route {
    held = buffers[current].0.load(buffers[current].1, 0)
    buffers[next].0.store(buffers[next].1, 0, held)
    current = next
  }

  edit last = buffers[current]
  expect last.0.get(last.1, 0) fails Fault { .. }
  text = "{last.0.faults[0]}"
  expect text.contains("origin: {if route.is_empty() { "get" } else { "load" }} {places[first]}[0]")
  expect text.contains("left over from: set {places[first]}[0]") == is_stale
  copies = text.lines().filter_map(line => line.strip_prefix("  copied by: store ")?.cut('[').0)
  expect copies == route.last_items(8).map(buffer => places[buffer])
}

// Misuses a buffer in each way that mentions a region. The names of carves that are refused, and so
// make no region, don't have "grid" in them.
fn report_of_misuse(name: Str) -> Text {
  var (scratch, ended) = with_region("grid", 4, name)
  scratch.fill(ended, 7)
  grid = scratch.reset(ended)
  scratch.store(grid, 1, scratch.load(grid, 0))
  expect scratch.get(grid, 1) fails Fault { problem: :stale_value(_), .. }
  expect scratch.get(ended, 1) fails Fault { problem: :stale_view, .. }
  expect scratch.carve("extra", 1, 1) fails Fault { problem: :neighbor, .. }
  expect scratch.get(with_region("grid", 4, "other").1, 1) fails Fault {
    problem: :foreign_view,
    ..,
  }

  scratch.release(grid)
  expect scratch.get(grid, 1) fails Fault { problem: :released(_), .. }

  low = scratch.carve("grid", 0, 2)
  scratch.fill(scratch.carve("grid", 2, 2).strided(0, 0, 2), 8)
  expect scratch.set(low, 2, 9) fails Fault { problem: :neighbor, .. }
  "{scratch.report()}"
}

test "a buffer's name goes before every mention of its regions, and changes no other text" {
  name = each("front", "a/b", " ", "név")
  expect report_of_misuse(name) == report_of_misuse("").replace("grid", "{name}/grid")
}
