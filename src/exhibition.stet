// A planned exhibition: a building, and the panels that hang in it.
import ./floor { Cell, Floor }
import ./reading { Mount }
import ./rooms { Rooms }

// An idea is known by its name, which is spelled the same way on every panel.
pub type Idea = Text

pub data Panel {
  // The letter that stands for it on the map.
  mark: Char,
  title: Text,
  mount: Mount,
  text: Text = "",
  introduces: List<Idea> = [],
  assumes: List<Idea> = [],
  gives_away: List<Idea> = [],
}

pub data Exhibition { title: Text, floor: Floor, rooms: Rooms, panels: List<Panel> }

// Returns the index of the panel that hangs on this cell.
pub fn Exhibition.panel_at(self, cell: Cell) -> Size? {
  @panels.find_where(panel => panel.mount.cell == cell)
}

pub fn Exhibition.can_read(self, panel: Panel, cell: Cell) -> Bool {
  reading.can_read(@floor, panel.mount, cell)
}

pub fn Exhibition.panels_in_range(self, cell: Cell) -> List<Panel> {
  @panels.filter(panel => @can_read(panel, cell))
}
