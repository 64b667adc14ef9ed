import ./plan_file
import ./samples { sample }
import ./sketches { every_edit, sketch }

fn all_changes(exhibition: Exhibition) -> List<Change> {
  var found = of_doors(exhibition.floor)
  for panel in 0..exhibition.panels.size { found.extend(of_panel(exhibition, panel)) }
  found
}

test "the sample allows 1,280 single edits" {
  expect all_changes(plan_file.parse(sample)).size == 1280
}

test "a wide door is one door, and takes any setting if its cells disagree" {
  floor = plan_file.parse("map\n*...\n#^{each("+", "v")}#\n....\nend").floor
  expect of_doors(floor) == [Tile.door, :one_way(:north), :one_way(:south)].map(
    setting => Change.set_door(Cell { x: 1, y: 1 }, setting)
  )
}

test "the changes are the edits that Arrange can make, in order" (seed: u64) {
  exhibition = sketch(seed)
  edits = every_edit(exhibition)
  expect all_changes(exhibition) == edits.map(made => made.0)
  for (change, edited) in edits { expect apply(exhibition, change) == edited }
}
