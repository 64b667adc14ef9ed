// Small exhibitions for generated tests. They're crowded, so that ranges and routes often meet.
import random
import ./changes { Change, Place }
import ./exhibition { Exhibition, Panel }
import ./floor { Cell, Direction, Floor, Tile }
import ./forecast { Outcome }
import ./reading { Mount }
import ./report { Finding, Report }
import ./rooms { Rooms }
import ./routes

const width = 7
const height = 6
const ideas: List<Text> = ["crime", "motive", "culprit"]

fn any_direction(edit dice: random.Rng) -> Direction { Direction.all[dice.below(4)] }

fn any_tile(edit dice: random.Rng) -> Tile {
  match dice.below(40) {
    0..=10 => :wall
    11..=14 => :one_way(any_direction(edit dice))
    15..=17 => :door
    18 => :exit
    19 => :entrance
    else => :floor
  }
}

// Returns an exhibition that a plan file could hold.
pub fn sketch(seed: u64) -> Exhibition {
  var dice = random.new(seed)
  var rows = List.filled_by(height, _ => List.filled_by(width, _ => any_tile(edit dice)))
  rows[dice.below(height)][0] = :entrance
  floor = Floor.new(rows)

  var panels = List<Panel>()
  for mark in "ABCDEFGHIJKLMNOPQRST".chars {
    cell = Cell { x: dice.below(width), y: dice.below(height) }
    facing = any_direction(edit dice)
    is_taken = panels.any(panel => panel.mount.cell == cell)
    if floor.tile(cell) is not :wall or is_taken or not floor.is_open(cell.next(facing)) {
      continue
    }

    var panel = Panel { mark, title: "", mount: Mount { cell, facing, range: 1 + dice.below(3) } }
    for idea in ideas {
      match dice.below(6) {
        0 | 1 => panel.introduces.push(idea)
        2 => panel.assumes.push(idea)
        3 => panel.gives_away.push(idea)
        else => {}
      }
    }

    panels.push(panel)
  }

  Exhibition { title: "", floor, rooms: Rooms.new(floor, []), panels }
}

// Floods forward from the cell, where the code floods backward from the ways out.
pub fn can_leave_from(floor: Floor, start: Cell) -> Bool {
  var found: List<Cell> = [start], next = 0
  while next < found.size {
    for direction in Direction.all {
      if floor.step(found[next], direction) is some(cell) { found.push_unique(cell) }
    }

    next += 1
  }

  found.any(cell => floor.tile(cell) is :entrance | :exit)
}

// Makes each single edit as Arrange would, and returns the plan after it. The doors come first, and
// then each panel's places, in the order that settles a tie between cures.
pub fn every_edit(exhibition: Exhibition) -> List<(Change, Exhibition)> {
  var edits = List<(Change, Exhibition)>(), cells = List<Cell>(), doors = List<List<Cell>>()
  for y, row in exhibition.floor.rows {
    for x in 0..row.size { cells.push(Cell { x, y }) }
  }

  for door in cells.filter(cell => exhibition.floor.is_door(cell)) {
    if doors.has(exhibition.floor.doorway(door).cells) { continue }
    doors.push(exhibition.floor.doorway(door).cells)
    for setting in [Tile.door] + Direction.all.map(arrow => Tile.one_way(arrow)) {
      var edited = copy exhibition
      for _ in 0..5 {
        edited.floor.cycle_door(door)
        if edited.floor.tile(door) != setting { continue }
        if edited != exhibition { edits.push((:set_door(door, setting), edited)) }
        break
      }
    }
  }

  for index, panel in exhibition.panels {
    home = panel.mount.cell
    for cell in cells.sorted_by(to => (to.x - home.x).abs() + (to.y - home.y).abs()) {
      for facing in Direction.all {
        if exhibition.refusal(index, cell, facing) is not none { continue }
        var edited = copy exhibition
        edited.move_panel(index, cell, facing)
        if edited != exhibition { edits.push((:hang(index, Place { cell, facing }), edited)) }
      }
    }
  }

  edits
}

// Checks the whole of the edited plan, and compares the two lists. It's none if the edit does harm.
pub fn model_outcome(before: Report, edited: Exhibition) -> Outcome? {
  after = report.of(edited)
  for finding in after.findings {
    is_new = match finding {
      :unmet(need, _) =>
        not before.findings.any(earlier => earlier is :unmet(listed, _) and listed == need)
      :trap(_) => trapping_part(after, door_in(after, finding))
        .any(cell => not before.findings.any(earlier => door_in(before, earlier).has(cell)))
      :out_of_reach(_) => not before.findings.has(finding)
      :given_away_first(_) | :unavoidable(_) => false
    }

    if is_new { return none }
  }

  var mended = List<Size>()
  for position, row in before.findings {
    is_mended = match row {
      :unmet(need, _) => after.findings.has(:unavoidable(need))
      :trap(_) => trapping_part(after, door_in(before, row)).is_empty()
      :out_of_reach(_) => not after.findings.has(row)
      :given_away_first(_) | :unavoidable(_) => false
    }

    if is_mended { mended.push(position) }
  }

  traps = after.findings.count(finding => finding is :trap(_))
  Outcome { unmet: after.problem_count() - traps, traps, mended }
}

fn door_in(listed: Report, finding: Finding) -> List<Cell> {
  :trap(walk) = finding else return []
  listed.exhibition.floor.doorway(walk[walk.size - 1]).cells
}

// Returns the cells of the door that he could step into while he can leave, and then not get out.
fn trapping_part(checked: Report, door: [Cell]) -> List<Cell> {
  floor = checked.exhibition.floor
  reached = routes.explore(floor, []).came_from
  door.filter(
    cell => not can_leave_from(floor, cell) and Direction.all.any(way => {
      from = cell.next(way.opposite())
      reached.has(from) and floor.step(from, way) == cell and can_leave_from(floor, from)
    })
  )
}
