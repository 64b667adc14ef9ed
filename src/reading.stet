// Where a panel can be read from.
import ./floor { Cell, Direction, Floor, differs_only_in_doors }

// The limit is far beyond any building, and only keeps the squares of distances within an Int.
pub type ReadingRange = Int where 1 <= it <= 1_000_000

// A panel hangs on one side of a wall cell, and can be read from `range` cells away.
pub data Mount { cell: Cell, facing: Direction, range: ReadingRange }

// Returns the cell that's `ahead` cells in front of the panel, and `aside` cells to its right.
fn Mount.cell_at(self, ahead: Int, aside: Int) -> Cell {
  Cell {
    x: @cell.x + ahead * @facing.dx - aside * @facing.dy,
    y: @cell.y + ahead * @facing.dy + aside * @facing.dx,
  }
}

// Whether a visitor who stands in `cell` reads the panel. Distance and sight are both taken along
// the line from the middle of the panel's face to the middle of his cell.
pub fn can_read(floor: Floor, mount: Mount, cell: Cell) -> Bool {
  claim never panics
  claim terminates
  claim if result { is_in_front(mount, cell) and is_within_range(mount, cell) }
  claim if result {
    floor.tile(mount.cell) is :wall and floor.tile(cell) is not (:wall | :outside)
  }

  if floor.tile(mount.cell) is not :wall or not floor.is_open(cell) { return false }

  (dx, dy) = (cell.x - mount.cell.x, cell.y - mount.cell.y)
  (ahead, aside) = match mount.facing {
    :north => (-dy, dx)
    :east => (dx, dy)
    :south => (dy, -dx)
    :west => (-dx, -dy)
  }

  if not (1 <= ahead <= mount.range and aside.abs() <= mount.range) { return false }

  // The face is half a cell from the middle of its wall, so this is in half cells.
  (forward, sideways) = (2 * ahead - 1, 2 * aside)
  forward * forward + sideways * sideways <= 4 * mount.range * mount.range
    and is_in_sight(floor, mount, ahead, aside)
}

pub fn can_read_any(floor: Floor, mounts: [Mount], cell: Cell) -> Bool {
  mounts.any(mount => can_read(floor, mount, cell))
}

// Follows the line of sight out from the panel, through every cell that it crosses.
fn is_in_sight(floor: Floor, mount: Mount, ahead: Int, aside: Int) -> Bool {
  require floor.tile(mount.cell) is :wall
  require 1 <= ahead <= mount.range and aside.abs() <= mount.range
  claim never panics
  claim terminates
  claim result == is_unobstructed(floor, mount, ahead, aside)

  var row = 1, offset = 0
  while floor.is_open(mount.cell_at(row, if aside < 0 { -offset } else { offset })) {
    invariant 1 <= row <= ahead and 0 <= offset <= aside.abs()
    invariant crosses(ahead, aside.abs(), row, offset)
    invariant every r in 1..=ahead {
      every o in 0..=aside.abs() {
        if crosses(ahead, aside.abs(), r, o) and r + o < row + offset {
          is_open_at(floor, mount, r, if aside < 0 { -o } else { o })
        }
      }
    }

    decreases ahead - row + aside.abs() - offset

    if row == ahead and offset == aside.abs() { return true }

    // One side of this is even and the other odd, so the line never meets a cell's very corner.
    leaves_by_far_side = 4 * row * aside.abs() < (2 * offset + 1) * (2 * ahead - 1)
    if leaves_by_far_side { row += 1 } else { offset += 1 }
  }

  false
}

pub spec fn is_in_front(mount: Mount, cell: Cell) -> Bool {
  match mount.facing {
    :north => cell.y < mount.cell.y
    :east => cell.x > mount.cell.x
    :south => cell.y > mount.cell.y
    :west => cell.x < mount.cell.x
  }
}

pub spec fn is_within_range(mount: Mount, cell: Cell) -> Bool {
  across = 2 * (cell.x - mount.cell.x) - mount.facing.dx
  down = 2 * (cell.y - mount.cell.y) - mount.facing.dy
  across * across + down * down <= 4 * mount.range * mount.range
}

// No wall stands on the line from the panel's face to the cell that's this far ahead and aside.
pub spec fn is_unobstructed(floor: Floor, mount: Mount, ahead: Int, aside: Int) -> Bool {
  opaque
  every row in 1..=ahead {
    every offset in 0..=aside.abs() {
      if crosses(ahead, aside.abs(), row, offset) {
        is_open_at(floor, mount, row, if aside < 0 { -offset } else { offset })
      }
    }
  }
}

// The line crosses a cell if two of that cell's corners are on opposite sides of it. In half cells
// from the face, the line leads to (2 * ahead - 1, 2 * aside).
pub spec fn crosses(ahead: Int, aside: Int, row: Int, offset: Int) -> Bool {
  (2 * offset - 1) * (2 * ahead - 1) < 4 * row * aside
    and 4 * (row - 1) * aside < (2 * offset + 1) * (2 * ahead - 1)
}

// Whether the cell that's this far in front of the panel, and this far to its right, is open.
pub spec fn is_open_at(floor: Floor, mount: Mount, ahead: Int, aside: Int) -> Bool {
  (x, y) = match mount.facing {
    :north => (mount.cell.x + aside, mount.cell.y - ahead)
    :east => (mount.cell.x + ahead, mount.cell.y + aside)
    :south => (mount.cell.x - aside, mount.cell.y + ahead)
    :west => (mount.cell.x - ahead, mount.cell.y - aside)
  }

  0 <= y < floor.rows.size
    and 0 <= x < floor.rows[y].size
    and floor.rows[y][x] is not (:wall | :outside)
}

pub spec fn has_clear_view(floor: Floor, mount: Mount, cell: Cell) -> Bool {
  (dx, dy) = (cell.x - mount.cell.x, cell.y - mount.cell.y)
  match mount.facing {
    :north => is_unobstructed(floor, mount, -dy, dx)
    :east => is_unobstructed(floor, mount, dx, dy)
    :south => is_unobstructed(floor, mount, dy, -dx)
    :west => is_unobstructed(floor, mount, -dx, -dy)
  }
}

// A panel on a wall is read from just those cells that are in front of it, in range and in sight.
pub proof fn reading_is_exact(floor: Floor, mount: Mount, cell: Cell) {
  require floor.tile(mount.cell) is :wall and floor.is_open(cell)
  claim can_read(floor, mount, cell)
      == (is_in_front(mount, cell)
        and is_within_range(mount, cell)
        and has_clear_view(floor, mount, cell)) by {
    cases mount.facing
  }
}

pub proof fn doors_hide_nothing(before: Floor, after: Floor) {
  require differs_only_in_doors(before, after)
  claim every mount: Mount {
    every cell: Cell {
      can_read(after, mount, cell) == can_read(before, mount, cell)
    }
  } by {
    same_view(before, after, mount, cell)
  }
}

proof fn same_view(before: Floor, after: Floor, mount: Mount, cell: Cell) {
  require differs_only_in_doors(before, after)
  claim can_read(after, mount, cell) == can_read(before, mount, cell)

  prove every ahead: Int {
    every aside: Int {
      is_open_at(after, mount, ahead, aside) == is_open_at(before, mount, ahead, aside)
    }
  } by {
    same_opening(before, after, mount, ahead, aside)
  }
}

proof fn same_opening(before: Floor, after: Floor, mount: Mount, ahead: Int, aside: Int) {
  require differs_only_in_doors(before, after)
  claim is_open_at(after, mount, ahead, aside) == is_open_at(before, mount, ahead, aside)

  x = mount.cell.x + ahead * mount.facing.dx - aside * mount.facing.dy
  y = mount.cell.y + ahead * mount.facing.dy + aside * mount.facing.dx
  if 0 <= y < before.rows.size and 0 <= x < before.rows[y].size {
    floor.stays_open(before, after, Cell { x, y })
  }
}
