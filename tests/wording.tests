import scratch_buffer { Region, Watched }
import ./helpers { first_lines, nest, with_region }

test "a report shows the bad access, the value's origin and the unread writes" {
  var scratch = Watched<Int>.new(12)
  var input = scratch.carve("input", 0, 6)
  output = scratch.carve("output", 6, 6)
  scratch.step("frame 1")
  for index in [0, 2, 4, 5] { scratch.set(input, index, 1) }
  scratch.step("frame 2")
  input = scratch.reset(input)
  scratch.set(output, 1, 2)
  scratch.set(output, 3, 2)
  scratch.step("gather")
  scratch.store(output, 1, scratch.load(input, 5))
  expect scratch.get(output, 1) fails _

  expect "{scratch.report()}" == """
    1 fault
    call 12 in step "gather": get at index 1 of a view of size 6 needs a value that was stale
      region: output (generation 1, 6 cells from 6), since call 2 in step "start"
      cell 7 belongs to output (generation 1, 6 cells from 6)
      its last write: store output[1] (cell 7, generation 1), call 11 in step "gather"
      origin: load input[5] (cell 5, generation 2), call 10 in step "gather"
      left over from: set input[5] (cell 5, generation 1), call 6 in step "frame 1"
      copied by: store output[1] (cell 7, generation 1), call 11 in step "gather"
    6 writes were never read
    step "frame 1": 4 writes to input[0..=4 by 2, 5] (region at cell 0), discarded by a reset or a release
    step "frame 2": 1 write to output[1] (region at cell 6), overwritten in step "gather"
    step "frame 2": 1 write to output[3] (region at cell 6), still in the buffer
    """
}

test "a stale view's fault says when the region was reset" {
  var scratch = Watched<Int>.new(2)
  first = scratch.carve("pair", 0, 2)
  scratch.step("next frame")
  _ = scratch.reset(first)
  expect scratch.set(first, 1, 0) fails _

  expect "{scratch.faults[0]}" == """
    call 3 in step "next frame": set at index 1 of a view of size 2 goes through a view from before a reset
      region: pair (generation 2, 2 cells from 0), since call 2 in step "next frame"
      the view is from generation 1
      cell 1 belongs to pair (generation 2, 2 cells from 0)
    """
}

test "a trail that was cut short says how much is missing" {
  var scratch = Watched<Int>.new(1)
  one = scratch.carve("one", 0, 1)
  for _ in 0..10 { scratch.store(one, 0, scratch.load(one, 0)) }
  expect scratch.get(one, 0) fails _
  expect "{scratch.faults[0]}".contains("\n  2 earlier copies, and then\n  copied by: ")
}

test "each kind of fault has its own words" {
  var scratch = Watched<Int>.new(4), other = Watched<Int>.new(4)
  left = scratch.carve("left", 0, 2)
  right = scratch.carve("right", 2, 1)
  expect scratch.use(scratch.load(left, 0)) fails _
  expect scratch.set(left, 2, 0) fails _
  expect scratch.set(left.slice(0, 1), 1, 0) fails _
  expect scratch.get(right, 1) fails _
  expect scratch.carve("extra", 3, 2) fails _
  expect scratch.reset(other.carve("all", 0, 4)) fails _
  scratch.release(right)
  expect scratch.release(right) fails _

  expect first_lines(scratch) == """
    call 4 in step "start": use needs a value that was never written
    call 5 in step "start": set at index 2 of a view of size 2 strays into another region
    call 6 in step "start": set at index 1 of a view of size 1 strays out of the view
    call 7 in step "start": get at index 1 of a view of size 1 strays out of its region
    call 8 in step "start": carve of extra (2 cells from 3) doesn't fit in the buffer
    call 9 in step "start": reset goes through a view from another buffer
    call 11 in step "start": release goes through a view whose region was released by call 10 in step "start"
    """
}

test "a report has every fault in order, and a refused reset or release says which generation" {
  var scratch = Watched<Int>.new(2)
  first = scratch.carve("pair", 0, 2)
  _ = scratch.reset(first)
  expect scratch.reset(first) fails _
  expect scratch.release(first) fails _

  expect "{scratch.report()}" == """
    2 faults
    call 3 in step "start": reset goes through a view from before a reset
      region: pair (generation 2, 2 cells from 0), since call 2 in step "start"
      the view is from generation 1
    call 4 in step "start": release goes through a view from before a reset
      region: pair (generation 2, 2 cells from 0), since call 2 in step "start"
      the view is from generation 1
    0 writes were never read
    """
}

test "a long report's own text isn't cut short" {
  var scratch = Watched<Int>.new(1)
  one = scratch.carve("one", 0, 1)
  for round in 0..400 {
    scratch.step("round {round}")
    scratch.set(one, 0, round)
    expect scratch.get(one, 1) fails _
  }

  text = "{scratch.report()}"
  expect text.count("doesn't fit in the buffer") == 400 and text.count("1 write to one[0]") == 400
  expect text.ends_with(
    `step "round 399": 1 write to one[0] (region at cell 0), still in the buffer`
  )
}

test "a trail is whole up to eight copies, and then loses its oldest" {
  var scratch = Watched<Int>.new(1)
  one = scratch.carve("one", 0, 1)
  for _ in 0..8 { scratch.store(one, 0, scratch.load(one, 0)) }
  expect scratch.get(one, 0) fails _
  scratch.store(one, 0, scratch.load(one, 0))
  expect scratch.get(one, 0) fails _

  origin = `origin: load one[0] (cell 0, generation 1), call 2 in step "start"`
  copied = "copied by: store one[0] (cell 0, generation 1)"
  expect "{scratch.faults[0]}".contains("{origin}\n  {copied}, call 3 ")
  expect "{scratch.faults[1]}".contains("{origin}\n  1 earlier copy, and then\n  {copied}, call 5 ")
  expect scratch.faults.all(fault => "{fault}".count(copied) == 8)
}

test "a line of unread writes counts each write, and is for one step, region and fate" {
  var scratch = Watched<Int>.new(4)
  left = scratch.carve("left", 0, 2)
  right = scratch.carve("right", 2, 2)
  for value in 0..4 { scratch.set(left, 1, value) }
  scratch.set(right, 1, 0)
  scratch.step("later")
  scratch.set(right, 0, 0)

  expect "{scratch.report()}" == """
    0 faults
    6 writes were never read
    step "start": 3 writes to left[1] (region at cell 0), overwritten in step "start"
    step "start": 1 write to left[1] (region at cell 0), still in the buffer
    step "start": 1 write to right[1] (region at cell 2), still in the buffer
    step "later": 1 write to right[0] (region at cell 2), still in the buffer
    """
}

test "regions with the same name each get their own line of unread writes" {
  var scratch = Watched<Int>.new(8)
  first = scratch.carve("tile", 0, 4)
  second = scratch.carve("tile", 4, 4)
  for index in [0, 1] { scratch.set(first, index, 7) }
  for index in [2, 3] { scratch.set(second, index, 7) }

  expect "{scratch.report()}" == """
    0 faults
    4 writes were never read
    step "start": 2 writes to tile[0, 1] (region at cell 0), still in the buffer
    step "start": 2 writes to tile[2, 3] (region at cell 4), still in the buffer
    """
}

// Each cell of three tiles is written up to twice and never read. There are 3^6 ways to do that.
test "the text tells which cells had unread writes, whatever the regions are named" {
  names: List<Text> = ["tile", each("tile", "edge"), each("tile", "edge", "corner")]
  var texts = Set<Text>()
  for pattern in 0..729 {
    var scratch = Watched<Int>.new(6)
    for position, name in names {
      tile = scratch.carve(name, 2 * position, 2)
      for index in 0..2 {
        writes = pattern / 3.pow(2 * position + index) % 3
        for _ in 0..writes { scratch.set(tile, index, 7) }
      }
    }

    texts.add("{scratch.report()}")
  }

  expect texts.size == 729
}

// The innermost of some regions of one cell, each of which is inside the one before.
fn innermost(buffer_name: Str, names: [Text]) -> Region {
  var (scratch, outermost) = with_region(names[0], 1, buffer_name)
  _ = nest(edit scratch, outermost, names[1..])
  scratch.inspect(0)?.owner else panic("the nest holds cell 0")
}

test "a region has its own name, and those of the regions around it" {
  deep = innermost("front", ["work", "left", "deep"])
  expect deep.name == "deep" and deep.outer_names() == ["work", "left"]
  expect innermost("front", ["work"]).outer_names().is_empty()
}

test "text names a region by its path" {
  details = "(generation 1, 1 cell from 0)"
  expect "{innermost("", ["work"])}" == "work {details}"
  expect "{innermost("", ["work", "left"])}" == "work/left {details}"
  expect "{innermost("front", ["work", "left", "deep"])}" == "front/work/left/deep {details}"
  expect "{innermost("", ["", "left", ""])}" == "/left/ {details}"
}

test "text shortens a path of over ten names, and the data keeps them all" {
  var (scratch, a) = with_region("a", 4, "front")
  view = nest(edit scratch, a, ["b", "c", "d", "e", "f", "g", "h", "i", "j"])
  scratch.set(view, 0, 7)
  expect "{scratch.report()}".contains(" front/a/b/c/d/e/f/g/h/i/j[0] ")

  scratch.set(scratch.carve_inner(view, "k", 0, 4), 1, 7)
  report = scratch.report()
  expect "{report}".lines().last()
    == `step "start": 1 write to front/a/(2 more)/d/e/f/g/h/i/j/k[1] (region at cell 0), still in the buffer`
  expect report.unread[1].write.region.outer_names().join(" ") == "a b c d e f g h i j"
}

// A report in which every line that can name a region names the innermost of a nest.
fn report_from_inside(buffer_name: Str, names: [Text]) -> Text {
  var (scratch, outermost) = with_region(names[0], 2, buffer_name)
  var view = nest(edit scratch, outermost, names[1..])
  scratch.set(view, 0, 7)
  view = scratch.reset(view)
  scratch.store(view, 1, scratch.load(view, 0))
  expect scratch.get(view, 1) fails _
  "{scratch.report()}"
}

test "every line gives the same path, whole or shortened, at any depth" {
  (buffer_name, prefix) = each(("", ""), ("front", "front/"))
  suffix = each("", "/2")  // A name is one name, whatever is in it.
  for depth in List.filled_by(30, index => index + 1) + [1008, 1009, 12_345].list() {
    names = List.filled_by(depth, index => "r{index}{suffix}")
    path = if depth <= 10 {
      names.join("/")
    } else {
      "{names[0]}/({depth - 9} more)/{names[depth - 8..].join("/")}"
    }

    lines = report_from_inside(buffer_name, names).lines().map(line => Text(line))
    naming = lines.filter(line => line.contains("r0"))
    expect naming.size == 7
    for line in naming {
      expect line.contains(" {prefix}{path}[") or line.contains(" {prefix}{path} (")
    }
  }
}

test "unread writes share a line exactly when their paths are shown alike" {
  changed = each(0..12)
  var scratch = Watched<Int>.new(2), names = List.filled(12, Text("same"))
  for index in 0..2 {
    mark = scratch.mark()
    outermost = scratch.carve(names[0], 0, 2)
    scratch.set(nest(edit scratch, outermost, names[1..]), index, 7)
    scratch.rewind(mark)
    names[changed] = "other"
  }

  text = "{scratch.report()}"
  is_left_out = 1 <= changed <= 3
  expect text.count("2 writes to ") == if is_left_out { 1 } else { 0 }
  expect text.count("1 write to ") == if is_left_out { 0 } else { 2 }
}
