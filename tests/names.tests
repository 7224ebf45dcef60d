import scratch_buffer { Unwatched, View, Watched }

// A new buffer of four cells, and its view of them all.
fn with_grid(name: Str) -> (Watched<Int>, View) {
  var scratch = Watched<Int>.new(4, name: name)
  grid = scratch.carve("grid", 0, 4)
  (scratch, grid)
}

test "a view has the name of the buffer that made it" {
  var (front, f) = with_grid("front")
  for view in [f, f.slice(1, 2), f.strided(3, -1, 4), front.reset(f)] {
    expect view.buffer_name?.value == "front"
  }

  carved = Watched<Int>.run(4, name: "back", (edit back) => back.carve("grid", 0, 4))
  expect carved.buffer_name?.value == "back"
}

test "an empty name is no name, and an Unwatched has none even for a view that it resets" {
  var unnamed = Watched<Int>.new(4), plain = Unwatched<Int>.new(4, 0)
  expect unnamed.carve("grid", 0, 4).buffer_name is none
  expect with_grid("").1.buffer_name is none
  expect plain.carve("grid", 0, 4).buffer_name is none
  expect plain.reset(with_grid("front").1).buffer_name is none
}
