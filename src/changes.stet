// The single edits that an exhibition allows.
import ./exhibition { Exhibition }
import ./floor { Cell, Direction, Floor, Tile }
import ./reading { Mount }

pub data Place { cell: Cell, facing: Direction }

pub type Change =
  // The panel that has this index is moved or turned.
  | hang(Size, Place)
  // The door that this cell is a part of takes another setting.
  | set_door(Cell, Tile)

pub fn Place.holding(self, mount: Mount) -> Mount {
  Mount { cell: @cell, facing: @facing, range: mount.range }
}

pub fn Change.cell(self) -> Cell {
  match self {
    :hang(_, place) => place.cell
    :set_door(door, _) => door
  }
}

pub fn apply(exhibition: Exhibition, change: Change) -> Exhibition {
  var changed = copy exhibition
  match change {
    :hang(panel, place) => {
      edit mount = changed.panels[panel].mount
      mount = place.holding(mount)
    }
    :set_door(door, setting) => changed.floor.set_door(door, setting)
  }

  changed
}

// Returns each other setting of each door, in reading order. A wide door goes by its first cell.
pub fn of_doors(floor: Floor) -> List<Change> {
  var found = List<Change>(), seen = Set<List<Cell>>()
  for door in floor.open_cells() {
    if not floor.is_door(door) { continue }
    (cells, arrows) = floor.doorway(door)
    if not seen.add(cells) { continue }
    for setting in [Tile.door] + arrows.map(arrow => Tile.one_way(arrow)) {
      if cells.any(cell => floor.tile(cell) != setting) { found.push(:set_door(door, setting)) }
    }
  }

  found
}

// Returns each other place that the panel with this index could hang in, the shortest move first.
pub fn of_panel(exhibition: Exhibition, panel: Size) -> List<Change> {
  mount = exhibition.panels[panel].mount
  var places = List<Place>()
  for front in exhibition.floor.open_cells() {
    for facing in Direction.all {
      place = Place { cell: front.next(facing.opposite()), facing }
      if exhibition.refusal(panel, place.cell, facing) is none and place.holding(mount) != mount {
        places.push(place)
      }
    }
  }

  places.sort_by(place => {
    distance = (place.cell.x - mount.cell.x).abs() + (place.cell.y - mount.cell.y).abs()
    (distance, place.cell.y, place.cell.x, Int(place.facing))
  })

  places.map(place => Change.hang(panel, place))
}
