// What the tests in several files share.
import scratch_buffer { View, Watched }

// A new buffer of eight cells, and its view of a region that has the first `size` of them.
pub fn with_region(name: Str, size: Size, buffer_name: Str = "") -> (Watched<Int>, View) {
  var scratch = Watched<Int>.new(8, name: buffer_name)
  view = scratch.carve(name, 0, size)
  (scratch, view)
}

// Lends all of `outer` to a region for each name, each inside the last, and returns the innermost.
pub fn nest(edit scratch: Watched<Int>, outer: View, names: [Text]) -> View {
  var view = outer
  for name in names { view = scratch.carve_inner(view, name, 0, view.size) }
  view
}

// The first line of each fault.
pub fn first_lines(scratch: Watched<Int>) -> Text {
  scratch.faults.map(fault => Text("{fault}".cut('\n').0)).join("\n")
}
