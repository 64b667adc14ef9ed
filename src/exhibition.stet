// A planned exhibition: a building, and the panels that hang in it.
import ./floor { Cell, Direction, Floor, has_same_outline, tiles_make_the_floor }
import ./reading { Mount }
import ./rooms { Rooms }

// An idea is known by its name, which is spelled the same way on every panel.
pub type Idea = Text

pub data Panel {
  // The letter that stands for it on the map.
  mark: Char,
  title: Text,
  mount: Mount,
  text: Text = "",
  introduces: List<Idea> = [],
  assumes: List<Idea> = [],
  gives_away: List<Idea> = [],
}

pub data Exhibition { title: Text, floor: Floor, rooms: Rooms, panels: List<Panel> }

// Returns the index of the panel that hangs on this cell.
pub fn Exhibition.panel_at(self, cell: Cell) -> Size? {
  claim match result {
    some(index) => index < @panels.size and @panels[index].mount.cell == cell
    none => every panel in @panels { panel.mount.cell != cell }
  }

  @panels.find_where(panel => panel.mount.cell == cell)
}

pub fn Exhibition.can_read(self, panel: Panel, cell: Cell) -> Bool {
  reading.can_read(@floor, panel.mount, cell)
}

pub fn Exhibition.panels_in_range(self, cell: Cell) -> List<Panel> {
  @panels.filter(panel => @can_read(panel, cell))
}

pub table Refusal | reason: Str {
  not_a_wall      | "A panel has to hang on a wall."
  taken           | "Another panel hangs there."
  no_floor        | "There's no floor on that side of the wall."
}

// Returns why the panel with this index can't hang there, if it can't.
pub fn Exhibition.refusal(self, index: Size, cell: Cell, facing: Direction) -> Refusal? {
  claim if @is_well_hung() { (result is none) == @can_hang(index, cell, facing) }

  if @floor.tile(cell) is not :wall { return :not_a_wall }
  if @panel_at(cell) is some(other) and other != index { return :taken }
  if @floor.is_open(cell.next(facing)) { none } else { :no_floor }
}

pub fn Exhibition.move_panel(edit self, index: Size, cell: Cell, facing: Direction) {
  require index < @panels.size
  claim fails == ((old self).refusal(index, cell, facing) is not none)
  claim if fails { identical(self, old self) }

  // Nothing changes but where that one panel hangs.
  claim if succeeds { is_panel_moved(old self, self, index, cell, facing) }
  claim if (old self).is_well_hung() { @is_well_hung() }

  if @refusal(index, cell, facing) is some(refusal) { fail refusal }
  edit mount = @panels[index].mount
  (mount.cell, mount.facing) = (cell, facing)
}

// Whether moving panels and setting doors is all that it takes to make this into the other.
pub fn Exhibition.can_become(self, other: Exhibition) -> Bool {
  // The rooms' cells are left out, since they follow from the rest.
  claim if result {
    other.rooms.named == @rooms.named and is_rearranged(self, Exhibition { ..other, rooms: @rooms })
  }

  claim if is_rearranged(self, other) { result }

  (walls, other_walls) = (@floor.with_two_way_doors(), other.floor.with_two_way_doors())
  proof if is_rearranged(self, other) { tiles_make_the_floor(walls, other_walls) }

  other.title == @title
    and other.rooms.named == @rooms.named
    and other_walls == walls
    and other.panels.map(panel => panel.taken_down()) == @panels.map(panel => panel.taken_down())
}

// Returns the panel without anything that tells where it hung.
fn Panel.taken_down(self) -> Panel {
  Panel { ..self, mount: Mount { ..@mount, cell: Cell { x: 0, y: 0 }, facing: :north } }
}

// The rest of this file is the vocabulary of the claims.

// It's a wall that no other panel hangs on, with an open cell on that side of it.
pub spec fn Exhibition.can_hang(self, index: Int, cell: Cell, facing: Direction) -> Bool {
  @floor.tile(cell) is :wall
    and (every other, panel in @panels { other == index or panel.mount.cell != cell })
    and @floor.is_open(Cell { x: cell.x + facing.dx, y: cell.y + facing.dy })
}

pub spec fn Exhibition.is_well_hung(self) -> Bool {
  every index, panel in @panels { @can_hang(index, panel.mount.cell, panel.mount.facing) }
}

pub spec fn is_panel_moved(
  before: Exhibition,
  after: Exhibition,
  index: Int,
  cell: Cell,
  facing: Direction,
) -> Bool {
  if not 0 <= index < before.panels.size { return false }
  panel = before.panels[index]
  moved = Panel { ..panel, mount: Mount { cell, facing, range: panel.mount.range } }
  identical(after, Exhibition { ..before, panels: after.panels })
    and after.panels == before.panels.with_item_at(index, moved)
}

// Only where the panels hang and which way the doors lead can differ. All that she wrote is still
// there.
pub spec fn is_rearranged(before: Exhibition, after: Exhibition) -> Bool {
  after.title == before.title
    and identical(after.rooms, before.rooms)
    and has_same_outline(before.floor, after.floor)
    and (every cell: Cell {
      if before.floor.tile(cell) is :door | :one_way(_) {
        after.floor.tile(cell) is :door | :one_way(_)
      } else {
        after.floor.tile(cell) == before.floor.tile(cell)
      }
    })
    and after.panels.size == before.panels.size
    and every index, panel in before.panels {
      after.panels[index].mount.range == panel.mount.range
        and Panel { ..after.panels[index], mount: panel.mount } == panel
    }
}
