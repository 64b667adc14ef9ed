// A planned exhibition: a building, and the panels that hang in it.
import ./floor { Cell, Direction, Floor }
import ./reading { Mount }
import ./rooms { Rooms }

// An idea is known by its name, which is spelled the same way on every panel.
pub type Idea = Text

pub data Panel {
  // The letter that stands for it on the map.
  mark: Char,
  title: Text,
  mount: Mount,
  text: Text = "",
  introduces: List<Idea> = [],
  assumes: List<Idea> = [],
  gives_away: List<Idea> = [],
}

pub data Exhibition { title: Text, floor: Floor, rooms: Rooms, panels: List<Panel> }

// Returns the index of the panel that hangs on this cell.
pub fn Exhibition.panel_at(self, cell: Cell) -> Size? {
  @panels.find_where(panel => panel.mount.cell == cell)
}

pub fn Exhibition.can_read(self, panel: Panel, cell: Cell) -> Bool {
  reading.can_read(@floor, panel.mount, cell)
}

pub fn Exhibition.panels_in_range(self, cell: Cell) -> List<Panel> {
  @panels.filter(panel => @can_read(panel, cell))
}

pub table Refusal | reason: Str {
  not_a_wall      | "A panel has to hang on a wall."
  taken           | "Another panel hangs there."
  no_floor        | "There's no floor on that side of the wall."
}

// Returns why the panel with this index can't hang there, if it can't.
pub fn Exhibition.refusal(self, index: Size, cell: Cell, facing: Direction) -> Refusal? {
  if @floor.tile(cell) is not :wall { return :not_a_wall }
  if @panel_at(cell) is some(other) and other != index { return :taken }
  if @floor.is_open(cell.next(facing)) { none } else { :no_floor }
}

pub fn Exhibition.move_panel(edit self, index: Size, cell: Cell, facing: Direction) {
  require index < @panels.size
  claim fails == ((old self).refusal(index, cell, facing) is not none)
  claim if fails { identical(self, old self) }

  // Nothing changes but where that one panel hangs.
  claim identical(self, Exhibition { ..old self, panels: @panels })
  claim if succeeds {
    before = (old @panels)[index]
    moved = Panel { ..before, mount: Mount { cell, facing, range: before.mount.range } }
    @panels == (old @panels).with_item_at(index, moved)
  }

  if @refusal(index, cell, facing) is some(refusal) { fail refusal }
  edit mount = @panels[index].mount
  (mount.cell, mount.facing) = (cell, facing)
}
