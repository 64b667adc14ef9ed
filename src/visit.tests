import ./plan_file

// Four panels along a corridor. Each is read only from the cell in front of it.
const corridor = """
  range 1
  panel I faces south
    introduces twist
  panel A faces south
    assumes twist
  panel G faces south
    gives away twist
  panel H faces south
    gives away twist
  map
  #I#A#G#H
  *.......
  end
  """

// Neither function minds whether a walk is legal, so these just list the columns that he stands in.
fn standing_at(columns: [Int]) -> List<Cell> { columns.map(x => Cell { x, y: 1 }) }

fn flagged(plan: Str, columns: [Int]) -> List<Text> {
  exhibition = plan_file.parse(plan)
  need_flags(exhibition, standing_at(columns)).sorted_by(flag => flag.step).map(flag => {
    :unmet(need) = flag.trouble else panic("these flags are about needs")
    "{exhibition.panels[need.panel].mark} {need.risk.name} at {flag.step}"
  })
}

test "he knows only what he has stood in range of" {
  exhibition = plan_file.parse(corridor)
  expect knowledge(exhibition, standing_at([0, 2, 3])) == Knowledge {}
  expect knowledge(exhibition, standing_at([0, 1, 2]))
    == Knowledge { introduced: Set.of(["twist"]) }
  expect knowledge(exhibition, standing_at([5])) == Knowledge { given_away: Set.of(["twist"]) }
}

test "the story in order raises no flag" { expect flagged(corridor, [0, 1, 3, 5, 7]).is_empty() }

test "a flag is raised once, and a later introduction doesn't take it back" {
  expect flagged(corridor, [0, 3, 3, 1, 3]) == ["A baffles at 1"]
}

test "a give-away saves him from bafflement, but doesn't excuse another give-away" {
  expect flagged(corridor, [7, 5, 3]) == ["H spoils at 0", "G spoils at 1"]
}

test "an introduction that comes into range at the same step is too late" {
  facing_pair = corridor
    .replace("A faces south", "A faces north")
    .replace("#I#A", "#I##")
    .replace("\nend", "\n#A\nend")
  expect flagged(facing_pair, [0, 1]) == ["A baffles at 1"]
}
