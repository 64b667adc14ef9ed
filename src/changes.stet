// The single edits that an exhibition allows.
import ./exhibition { Exhibition, Panel, is_panel_moved, is_rearranged }
import ./floor { Cell, Direction, Doorway, Floor, Tile, lies_toward, tiles_make_the_floor }
import ./reading { Mount }

pub data Place { cell: Cell, facing: Direction }

pub type Change =
  // The panel that has this index is moved or turned.
  | hang(Size, Place)
  // The door that this cell is a part of takes another setting.
  | set_door(Cell, Tile)

pub fn Place.holding(self, mount: Mount) -> Mount {
  Mount { cell: @cell, facing: @facing, range: mount.range }
}

pub fn Change.cell(self) -> Cell {
  match self {
    :hang(_, place) => place.cell
    :set_door(door, _) => door
  }
}

pub fn apply(exhibition: Exhibition, change: Change) -> Exhibition {
  proved require is_allowed(exhibition, change)
  claim identical(result, after(exhibition, change))

  var changed = copy exhibition
  match change {
    :hang(panel, place) => {
      edit mount = changed.panels[panel].mount
      mount = place.holding(mount)
    }
    :set_door(door, setting) => changed.floor.set_door(door, setting)
  }

  changed
}

// Returns each other setting of each door, in reading order.
pub fn of_doors(floor: Floor) -> List<Change> {
  claim every change in result {
    change is :set_door(door, setting) and is_other_setting(floor, door, setting)
  }

  claim has_every_setting(floor, result)

  var found = List<Change>()
  firsts = doors(floor)
  for done, door in firsts {
    invariant every change: Change {
      found.has(change)
        == (change is :set_door(listed, setting)
          and firsts[..done].has(listed)
          and is_other_setting(floor, listed, setting))
    }

    found.extend(other_settings(floor, door).map(setting => Change.set_door(door, setting)))
  }

  found
}

// Returns the first cell of each door.
fn doors(floor: Floor) -> List<Cell> {
  claim every door in result { floor.is_door(door) }
  claim every door: Cell {
    if floor.is_door(door) {
      any listed in result { is_one_door(floor, listed, door) }
    }
  }

  var found = Map<Doorway, Cell>()
  cells = floor.open_cells().filter(cell => floor.is_door(cell))
  for done, door in cells {
    invariant every doorway, first in found {
      floor.is_door(first) and is_doorway(floor, first, doorway.cells, doorway.arrows)
    }

    invariant every at in 0..done {
      any _, first in found { is_one_door(floor, first, cells[at]) }
    }

    doorway = floor.doorway(door)
    if not found.has(doorway) { found[doorway] = door }
    prove is_one_door(floor, found[doorway], door)
  }

  found.values()
}

fn other_settings(floor: Floor, door: Cell) -> List<Tile> {
  require floor.is_door(door)
  claim every setting: Tile {
    result.has(setting) == is_other_setting(floor, door, setting)
  }

  Doorway { cells, arrows } = floor.doorway(door)
  settings = [Tile.door] + arrows.map(arrow => Tile.one_way(arrow))
  settings.filter(setting => cells.any(cell => floor.tile(cell) != setting))
}

// Returns each other place that the panel with this index could hang in, the shortest move first.
pub fn of_panel(exhibition: Exhibition, panel: Size) -> List<Change> {
  proved require panel < exhibition.panels.size and exhibition.is_well_hung()
  claim every change in result {
    change is :hang(moved, _) and moved == panel and is_allowed(exhibition, change)
  }

  claim every place: Place {
    if is_allowed(exhibition, :hang(panel, place)) { result.has(:hang(panel, place)) }
  }

  mount = exhibition.panels[panel].mount
  var places = free_places(exhibition, panel).filter(place => place.holding(mount) != mount)
  places.sort_by(place => {
    distance = (place.cell.x - mount.cell.x).abs() + (place.cell.y - mount.cell.y).abs()
    (distance, place.cell.y, place.cell.x, Int(place.facing))
  })

  places.map(place => Change.hang(panel, place))
}

fn free_places(exhibition: Exhibition, panel: Size) -> List<Place> {
  proved require exhibition.is_well_hung()
  claim every place: Place {
    result.has(place) == exhibition.can_hang(panel, place.cell, place.facing)
  }

  fronts = exhibition.floor.open_cells()
  places = fronts.flat_map(front => places_around(front))
  prove every place: Place {
    if exhibition.can_hang(panel, place.cell, place.facing) { places.has(place) }
  } by {
    prove fronts.has(Cell { x: place.cell.x + place.facing.dx, y: place.cell.y + place.facing.dy })
  }

  places.filter(place => exhibition.refusal(panel, place.cell, place.facing) is none)
}

// Returns the four places that face this cell, whether or not they're walls.
fn places_around(front: Cell) -> List<Place> {
  claim every place: Place {
    result.has(place) == lies_toward(place.cell, front, place.facing)
  }

  Direction.all.map(facing => Place { cell: front.next(facing.opposite()), facing })
}

// The rest of this file is the vocabulary of the claims, and what follows from them.

// Arrange could make this edit, and it would change something.
pub spec fn is_allowed(exhibition: Exhibition, change: Change) -> Bool {
  match change {
    :hang(panel, place) => panel < exhibition.panels.size
      and exhibition.can_hang(panel, place.cell, place.facing)
      and place.holding(exhibition.panels[panel].mount) != exhibition.panels[panel].mount
    :set_door(door, setting) => is_other_setting(exhibition.floor, door, setting)
  }
}

pub spec fn is_other_setting(floor: Floor, door: Cell, setting: Tile) -> Bool {
  floor.is_door(door) and floor.can_set(door, setting) and any cell: Cell {
    floor.is_same_door(door, cell) and floor.tile(cell) != setting
  }
}

pub spec fn has_every_setting(floor: Floor, found: [Change]) -> Bool {
  every door: Cell {
    every setting: Tile {
      if is_other_setting(floor, door, setting) {
        any listed: Cell {
          is_one_door(floor, listed, door) and found.has(:set_door(listed, setting))
        }
      }
    }
  }
}

// It makes no difference which of these cells the cursor is on.
pub spec fn is_one_door(floor: Floor, one: Cell, other: Cell) -> Bool {
  opaque
  (every cell: Cell {
    floor.is_same_door(one, cell) == floor.is_same_door(other, cell)
  }) and every setting: Tile { floor.can_set(one, setting) == floor.can_set(other, setting) }
}

spec fn is_doorway(floor: Floor, door: Cell, cells: [Cell], arrows: [Direction]) -> Bool {
  (every cell: Cell { cells.has(cell) == floor.is_same_door(door, cell) })
    and every arrow: Direction { arrows.has(arrow) == floor.can_set(door, :one_way(arrow)) }
}

// The plan that the change leaves.
pub spec fn after(exhibition: Exhibition, change: Change) -> Exhibition {
  match change {
    :hang(index, place) => {
      panel = exhibition.panels.get(index) else return exhibition
      moved = Panel { ..panel, mount: place.holding(panel.mount) }
      Exhibition { ..exhibition, panels: exhibition.panels.with_item_at(index, moved) }
    }
    :set_door(door, setting) => Exhibition {
      ..exhibition,
      floor: exhibition.floor.with_door(door, setting),
    }
  }
}

pub proof fn a_change_rearranges(exhibition: Exhibition, change: Change) {
  require exhibition.is_well_hung() and is_allowed(exhibition, change)
  claim is_rearranged(exhibition, after(exhibition, change))
  claim after(exhibition, change).is_well_hung() and after(exhibition, change) != exhibition
}

pub proof fn either_cell_will_do(floor: Floor, one: Cell, other: Cell, setting: Tile) {
  require floor.is_door(one) and floor.is_door(other) and is_one_door(floor, one, other)
  claim identical(floor.with_door(one, setting), floor.with_door(other, setting))
}
