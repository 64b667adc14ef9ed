import ./plan_file
import ./sketches { can_leave_from, sketch }

fn traps_on(floor: Floor) -> List<List<Cell>> {
  everywhere = routes.explore(floor, [])
  find(everywhere, dead_ends(everywhere)).walks
}

// Returns the column of each door that's a trap, from west to east.
fn trap_columns(row: Str) -> List<Int> {
  traps_on(plan_file.parse("map\n{row}\nend").floor).map(walk => walk[walk.size - 1].x).sorted()
}

test "a one-way door is a trap unless there's a way out beyond it" {
  expect trap_columns("*.>.") == [2] and trap_columns(".<.*.>#") == [1, 5]
  expect trap_columns(each("*.+.", "*.<.", "*.>.=", "*.>.*")).is_empty()
}

test "only the door that he can't recover from is reported" {
  expect trap_columns("*.>.>.") == [2] and trap_columns("*.>.=.>.") == [6]
}

test "traps are found just when somebody can get stuck" (seed: u64) {
  floor = sketch(seed).floor
  everywhere = routes.explore(floor, [])
  walks = traps_on(floor)
  expect walks.is_empty() == everywhere.came_from.keys().all(cell => can_leave_from(floor, cell))
  for walk in walks {
    door = walk[walk.size - 1]
    expect floor.tile(door) is :one_way(_) and not can_leave_from(floor, door)
    expect can_leave_from(floor, walk[walk.size - 2])
  }
}

// Spreads out from the entrances, one step in each round.
fn fewest_steps_to(floor: Floor, goal: Cell) -> Int {
  var reached = Set.of(floor.entrances()), steps = 0
  while not reached.has(goal) {
    for cell in reached.keys() {
      reached.extend(Direction.all.filter_map(direction => floor.step(cell, direction)))
    }

    steps += 1
  }

  steps
}

test "each trap is listed once, with a shortest walk" (seed: u64) {
  floor = sketch(seed).floor
  walks = traps_on(floor)
  expect Set.of(walks.map(walk => walk[walk.size - 1])).size == walks.size
  for walk in walks {
    expect walk.size - 1 == fewest_steps_to(floor, walk[walk.size - 1])
  }
}

test "a wide door is listed once, but each door into the same dead end is listed" {
  expect trap_columns("*..\n#vv\n...") == [1] and trap_columns("*.>.<.*") == [2, 4]
}

test "a wide door is listed by a cell that traps, even if a nearer one doesn't" {
  expect trap_columns("*...\n#vvv\n#=#.") == [2]
}

test "a trap's walk comes from the nearest entrance" {
  floor = plan_file.parse("map\n*....>.\n####*\nend").floor
  expect traps_on(floor).map(walk => walk.size - 1) == [2]
}

test "each gap in a wall is listed once, however wide, by its nearest cell" (is_gap: [Bool; 9]) {
  wall = is_gap.map(gap => if gap { "v" } else { "#" }).join("")
  starts = List.filled_by(9, x => x).filter(x => is_gap[x] and (x == 0 or not is_gap[x - 1]))
  expect trap_columns("*........\n{wall}\n.........") == starts
}
