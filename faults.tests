// The innermost of some regions, each of which is inside the one before.
fn nested(buffer_name: Text?, names: [Text]) -> Region {
  since = Stamp { number: 1, step: Frozen.of(Text("start")) }
  var region = Region { name: names[0], generation: 1, start: 0, size: 1, since, buffer_name }
  for name in names[1..] {
    region = Region { ..region, name, parent: region.as_parent() }
  }

  region
}

test "a region has its own name, and those of the regions around it" {
  deep = nested("front", ["work", "left", "deep"])
  expect deep.name == "deep" and deep.outer_names() == ["work", "left"]
  expect nested("front", ["work"]).outer_names().is_empty()
}

test "text names a region by its path" {
  expect nested(none, ["work"]).full_name() == "work"
  expect nested(none, ["work", "left"]).full_name() == "work/left"
  expect nested("front", ["work", "left", "deep"]).full_name() == "front/work/left/deep"
  expect nested(none, ["", "left", ""]).full_name() == "/left/"
}
