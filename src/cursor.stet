// The cursor that the writer arranges the plan with, and the panel that it may be carrying.
import ./exhibition { Exhibition, Panel }
import ./floor { Cell, Direction }
import ./reading { Mount }

// A carried panel still hangs in its old place, until it's put down somewhere that's allowed.
pub data Carried { panel: Size, facing: Direction }

pub data Cursor { cell: Cell, carried: Carried? = none }

// Moves over walls too, but not off the plan.
pub fn Cursor.move(edit self, exhibition: Exhibition, direction: Direction) {
  next = @cell.next(direction)
  if not exhibition.floor.spans(next) { return }
  @cell = next

  // A panel that's pushed against a wall faces the room that it came from.
  carried = @carried else return
  @face_first_allowed(exhibition, [direction.opposite(), carried.facing] + Direction.all)
}

// Turns the carried panel to the next side of this wall that it could hang on.
pub fn Cursor.turn(edit self, exhibition: Exhibition) {
  right = (@carried else return).facing.clockwise()
  @face_first_allowed(exhibition, [right, right.clockwise(), right.opposite()])
}

fn Cursor.face_first_allowed(edit self, exhibition: Exhibition, choices: [Direction]) {
  panel = (@carried else return).panel
  if choices.first_where(facing => exhibition.refusal(panel, @cell, facing) is none)
      is some(facing) {
    @carried = Carried { panel, facing }
  }
}

// Jumps to the next panel or door in reading order, or to the one before, going around at the ends.
pub fn Cursor.jump(edit self, exhibition: Exhibition, is_forward: Bool) {
  var stops = exhibition.panels.map(panel => panel.mount.cell)
  for y, row in exhibition.floor.rows {
    for x in 0..row.size {
      if exhibition.floor.is_door(Cell { x, y }) { stops.push(Cell { x, y }) }
    }
  }

  stops.sort_by(stop => (stop.y, stop.x))
  here = (@cell.y, @cell.x)
  next = if is_forward {
    stops.first_where(stop => (stop.y, stop.x) > here) else stops.first()
  } else {
    stops.last_where(stop => (stop.y, stop.x) < here) else stops.last()
  }

  if next is some(stop) { @cell = stop }
}

// Returns the carried panel as it would hang here, or else the panel that does hang here.
pub fn Cursor.panel(self, exhibition: Exhibition) -> Panel? {
  carried = @carried else return exhibition.panels[try exhibition.panel_at(@cell)]
  panel = exhibition.panels[carried.panel]
  Panel { ..panel, mount: Mount { ..panel.mount, cell: @cell, facing: carried.facing } }
}
