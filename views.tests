fn ten_cells_from_100() -> View {
  whole(none, Lease { region_id: 0, serial: 0, generation: 1, start: 100, size: 10 })
}

fn cells_of(view: View) -> List<Int> {
  List.filled_by(view.size, index => view.cell(index) else panic("a view's cells have positions"))
}

test "slices and strides combine" {
  view = ten_cells_from_100()
  expect cells_of(view.slice(2, 3)) == [102, 103, 104]
  expect cells_of(view.strided(1, 3, 3)) == [101, 104, 107]
  expect cells_of(view.strided(1, 2, 5).slice(1, 3).strided(2, -1, 3)) == [107, 105, 103]
  expect cells_of(view.strided(4, 0, 3)) == [104, 104, 104]
}

test "an empty slice can start at the end, but not past it" {
  view = ten_cells_from_100()
  expect view.slice(10, 0).size == 0
  expect view.slice(11, 0) fails BadView { .. }
  expect view.slice(-1, 0) fails BadView { first: -1, stride: 1, count: 0, parent_size: 10 }
}

test "a view has to fit in its parent, and not just in the region" {
  expect ten_cells_from_100().slice(0, 4).slice(2, 3) fails BadView {
    first: 2,
    stride: 1,
    count: 3,
    parent_size: 4,
  }
}

test "a view is given exactly when all of its indexes are in the parent" {
  view = ten_cells_from_100()
  for first in -2..12 {
    for stride in -11..12 {
      for count in 0..12 {
        indexes = List.filled_by(count, i => first + i * stride)
        if indexes.all(index => 0 <= index < 10) {
          expect cells_of(view.strided(first, stride, count)) == indexes.map(index => 100 + index)
        } else {
          expect view.strided(first, stride, count) fails BadView { .. }
        }
      }
    }
  }
}

test "huge and negative numbers are refused, and don't overflow" {
  view = ten_cells_from_100().strided(0, 2, 5)
  huge = each(Int.max_value(), Int.min_value())
  expect view.strided(huge, 1, 2) fails BadView { .. }
  expect view.strided(0, huge, 2) fails BadView { .. }
  expect view.strided(0, huge, huge) fails BadView { .. }
  expect view.slice(0, -1) fails BadView { .. }
  expect view.cell(huge) is none
}

test "a refusal says what was asked for" {
  said = "{ten_cells_from_100().strided(2, 3, 4).size}" catch refusal { "{refusal}" }
  expect said == "can't take 4 cells from index 2 with stride 3 out of a view of 10 cells"
}

test "a view can be halved any number of times" {
  var view = ten_cells_from_100()
  for _ in 0..100 { view = view.strided(0, 2, view.size.ceil_div(2)) }
  expect cells_of(view) == [100]
}

// Any stride fits a view of one cell, so this is the only way for a view's own numbers to overflow.
test "a view that fits is given, even if its start or stride is too large for an Int" {
  single = ten_cells_from_100().strided(0, each(Int.max_value(), Int.min_value()), 1)
  expect cells_of(single) == [100]
  expect cells_of(single.strided(0, each(2, -2), 1)) == [100]
  expect cells_of(single.slice(1, 0)) == []
  expect single.strided(0, 2, 2) fails BadView { .. }
  expect single.slice(2, 0) fails BadView { .. }
}
