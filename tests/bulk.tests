import scratch_buffer { Fault, Scratch, Unwatched, Watched }

test "a view can be filled, written and read as a whole" {
  var scratch = Watched<Int>.new(6)
  row = scratch.carve("row", 1, 5)
  scratch.fill(row, 0)
  scratch.set_all(row.strided(4, -2, 3), [1, 2])
  expect scratch.get_all(row) == [0, 0, 2, 0, 1]
}

test "a copy of a partly written view is allowed, and its gap is found when it's used" {
  var scratch = Watched<Int>.new(6)
  source = scratch.carve("source", 0, 3)
  target = scratch.carve("target", 3, 3)
  scratch.set_all(source, [1, 2])
  scratch.copy_all(source, target)

  expect scratch.get_all(target.slice(0, 2)) == [1, 2]
  expect scratch.get_all(target) fails Fault { problem: :unwritten(_), .. }
  expect scratch.faults[0].problem is :unwritten(origin) and origin.first_read.cell == 2
}

test "writing or copying too much is a stray write" {
  var scratch = Watched<Int>.new(5)
  short = scratch.carve("short", 0, 2)
  long = scratch.carve("long", 2, 3)
  scratch.set_all(long, [1, 2, 3])

  expect scratch.set_all(short, [7, 8, 9]) fails Fault { problem: :neighbor, .. }
  expect scratch.copy_all(long, short) fails Fault { problem: :neighbor, .. }
  expect scratch.get_all(long) == [1, 2, 3]
}

// The first index and the stride of a view of three cells.
data Shape { first: Int, stride: Int }

fn copied<S: Scratch<Int>>(edit scratch: S, from: Shape, to: Shape) -> List<Int> {
  row = scratch.carve("row", 0, 6)
  scratch.set_all(row, [0, 1, 2, 3, 4, 5])
  scratch.copy_all(row.strided(from.first, from.stride, 3), row.strided(to.first, to.stride, 3))
  scratch.get_all(row)
}

test "a copy takes the values from before it began, however its views overlap" {
  var shapes = List<Shape>()
  for first in 0..6 {
    for stride in -2..=2 {
      if 0 <= first + 2 * stride < 6 { shapes.push(Shape { first, stride }) }
    }
  }

  for from in shapes {
    for to in shapes {
      var expected: List<Int> = [0, 1, 2, 3, 4, 5]
      for i in 0..3 {
        expected[to.first + i * to.stride] = from.first + i * from.stride
      }

      var watched = Watched<Int>.new(6), plain = Unwatched<Int>.new(6, -1)
      expect copied(edit watched, from, to) == expected
      expect copied(edit plain, from, to) == expected
    }
  }
}

test "an empty view can be copied, but nothing can be copied into one" {
  var scratch = Watched<Int>.new(2)
  pair = scratch.carve("pair", 0, 2)
  scratch.copy_all(pair.slice(2, 0), pair)
  expect scratch.copy_all(pair, pair.slice(1, 0)) fails Fault { problem: :outside_view, .. }
}
