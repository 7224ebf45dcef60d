#!/bin/sh
# The tests in tests/ are inside the package, where == works on private fields anyway. So these
# run in a project of their own.
set -eu
. test/helpers
become_an_importer

cat > main.stet <<'END'
import local/scratch_buffer { Fault, Mark, Report, Scratch, Unwatched, View, Watched }

fn report_of_one_fault(name: Str) -> Report {
  var scratch = Watched<Int>.new(4, name: name)
  _ = scratch.get(scratch.carve("grid", 0, 4), 0) catch Fault { .. } { 0 }
  scratch.report()
}

test "an importer can compare views" {
  var front = Watched<Int>.new(4, name: "front"), back = Watched<Int>.new(4, name: "back")
  f = front.carve("grid", 0, 4)
  expect f == f.slice(0, 4)
  expect f != f.slice(0, 3) and f != back.carve("grid", 0, 4) and f != front.reset(f)
}

test "an importer can compare marks, and rewind to one" {
  var scratch = Watched<Int>.new(4)
  mark = scratch.mark()
  expect mark == scratch.mark() and mark != Watched<Int>.new(4, name: "front").mark()
  _ = scratch.carve("grid", 0, 4)
  scratch.rewind(mark)
  expect scratch.carve("grid", 0, 4).size == 4
}

test "an importer can compare unwatched buffers, by their cells alone" {
  var carved = Unwatched<Int>.new(4, 0)
  _ = carved.carve("grid", 0, 4)
  expect carved == Unwatched<Int>.new(4, 0) and carved != Unwatched<Int>.new(4, 1)
}

test "an importer can compare faults and reports" {
  front = report_of_one_fault("front")
  again = report_of_one_fault("front")
  back = report_of_one_fault("back")
  expect front == again and front.faults[0] == again.faults[0]
  expect front != back and front.faults[0] != back.faults[0]
}

fn report_of_a_stray_at_depth(depth: Int, outermost: Str) -> Report {
  var scratch = Watched<Int>.new(1), view = scratch.carve(outermost, 0, 1)
  for _ in 0..depth { view = scratch.carve_inner(view, "inner", 0, 1) }
  scratch.set(view, 1, 0) catch Fault { .. } {}
  scratch.report()
}

test "an importer can name and compare the regions around an inner one, at any depth" {
  expect report_of_a_stray_at_depth(2, "work").faults[0].region?.outer_names() == ["work", "inner"]

  deep = report_of_a_stray_at_depth(200_000, "work")
  expect deep == report_of_a_stray_at_depth(200_000, "work")
  expect deep != report_of_a_stray_at_depth(200_000, "rest")
}

// An importer's own buffer, which notes its loads and stores, and has no `copy_all` of its own.
type Noting { plain: Unwatched<Int>, calls: List<Text> = [] }

Noting is Scratch<Int> {
  fn size(self) -> Size { @plain.size() }
  fn step(edit self, name: Str) { @plain.step(name) }
  fn carve(edit self, name: Str, start: Int, size: Int) -> View fails nothing {
    @plain.carve(name, start, size)
  }
  fn carve_inner(edit self, view: View, name: Str, first: Int, size: Int) -> View fails nothing {
    @plain.carve_inner(view, name, first, size)
  }
  fn reset(edit self, view: View) -> View fails nothing { @plain.reset(view) }
  fn release(edit self, view: View) fails nothing { @plain.release(view) }
  fn mark(self) -> Mark { @plain.mark() }
  fn rewind(edit self, mark: Mark) fails nothing { @plain.rewind(mark) }
  fn get(edit self, view: View, index: Int) -> Int fails nothing { @plain.get(view, index) }
  fn set(edit self, view: View, index: Int, take value: Int) fails nothing {
    @plain.set(view, index, value)
  }
  fn load(edit self, view: View, index: Int) -> Int fails nothing {
    @calls.push("load {index}")
    @plain.load(view, index)
  }
  fn store(edit self, view: View, index: Int, take held: Int) fails nothing {
    @calls.push("store {index}")
    @plain.store(view, index, held)
  }
  fn use(edit self, take held: Int) -> Int fails nothing { @plain.use(held) }
}

fn calls_to_copy_two_cells_to(first: Int) -> Text {
  var scratch = Noting { plain: Unwatched<Int>.new(8, 0) }
  row = scratch.carve("row", 0, 8)
  scratch.copy_all(row.slice(0, 2), row.slice(first, 2))
  scratch.calls.join(", ")
}

test "an importer's own buffer copies by its loads and stores" {
  expect calls_to_copy_two_cells_to(1) == "load 0, load 1, store 0, store 1"
  expect calls_to_copy_two_cells_to(2) == "load 0, store 0, load 1, store 1"
}
END

stet test main.stet
