// Draws the floor plan. A cell is two columns wide, which makes it about square.
import extra/tui { Color, Frame, Style }
import ./exhibition { Exhibition, Panel }
import ./floor { Cell, Direction, Floor, Tile }
import ./rooms { Room }

const cell_columns = 2

const faint = Style { color: :numbered(240) }
const wall_style = Style { color: :numbered(244) }
const door_style = Style { color: :yellow, bold: true }
const gate_style = Style { color: :green, bold: true }
const room_style = Style { italic: true }
const trail_style = Style { bold: true }
const cursor_style = Style { bold: true, reverse: true }
const visitor_style = Style { bold: true, reverse: true }

table arrowhead(direction: Direction) -> Str {
  :north => "▲"
  :east  => "►"
  :south => "▼"
  :west  => "◄"
}

// What to show on the plan.
pub data Scene {
  // The cell to keep in view.
  focus: Cell,
  // Whether to draw the cursor there.
  has_cursor: Bool = false,
  // The visitor stands at the end of this, unless it's empty.
  walk: List<Cell> = [],
  // If any panels are picked out, only their ranges are shaded. The first to cover a cell wins.
  highlights: List<Highlight> = [],
}

pub data Highlight { panel: Panel, color: Color }

// The part of the plan that's on the screen. `left` and `top` are the cell in its corner.
type Viewport { left: Int, top: Int, width: Size, height: Size }

// Centers a plan that fits, and otherwise keeps the focus as near the middle as the edges allow.
fn first_shown(focus: Int, plan_size: Size, shown: Size) -> Int {
  if plan_size <= shown { return (plan_size - shown) / 2 }
  (focus - shown / 2).clamp(0, plan_size - shown)
}

fn Viewport.around(focus: Cell, floor: Floor, frame: Frame) -> Viewport {
  width = frame.columns / cell_columns
  Viewport {
    left: first_shown(focus.x, floor.width(), width),
    top: first_shown(focus.y, floor.rows.size, frame.rows),
    width,
    height: frame.rows,
  }
}

fn Viewport.cells(self) -> List<Cell> {
  var cells = List<Cell>()
  for y in @top..@top + @height {
    for x in @left..@left + @width { cells.push(Cell { x, y }) }
  }

  cells
}

// Returns the cell's column and row on the screen.
fn Viewport.position(self, cell: Cell) -> (Int, Int) {
  ((cell.x - @left) * cell_columns, cell.y - @top)
}

fn Viewport.put(self, edit frame: Frame, cell: Cell, text: Str, style: Style) {
  (column, row) = @position(cell)
  frame.put(column, row, text, style)
}

fn look(tile: Tile) -> (Text, Style) {
  match tile {
    :outside => ("  ", Style {})
    :wall => ("██", wall_style)
    :floor => ("· ", faint)
    :entrance => ("IN", gate_style)
    :exit => ("EX", gate_style)
    :door => ("::", door_style)
    :one_way(direction) => (arrowhead(direction).repeat(cell_columns), door_style)
  }
}

// A panel is its mark, with an arrowhead that points the way it faces.
fn panel_text(panel: Panel) -> Text {
  arrow = arrowhead(panel.mount.facing)
  if panel.mount.facing is :west { "{arrow}{panel.mark}" } else { "{panel.mark}{arrow}" }
}

pub fn draw(edit frame: Frame, exhibition: Exhibition, scene: Scene) {
  floor = exhibition.floor
  viewport = Viewport.around(scene.focus, floor, frame)
  shaded = if scene.highlights.is_empty() {
    exhibition.panels.map(panel => Highlight { panel, color: :blue })
  } else {
    scene.highlights
  }

  for cell in viewport.cells() {
    tile = floor.tile(cell)
    shade = shaded.first_where(highlight => exhibition.can_read(highlight.panel, cell))
    (text, style) = if tile is :floor and shade is some(highlight) {
      ("░░", Style { color: highlight.color })
    } else {
      look(tile)
    }

    viewport.put(edit frame, cell, text, style)
  }

  // A footprint takes half of a cell, so that any shading still shows.
  for cell in scene.walk {
    if floor.tile(cell) is :floor { viewport.put(edit frame, cell, "•", trail_style) }
  }

  for room in exhibition.rooms.named { draw_name(edit frame, viewport, floor, room) }
  for panel in exhibition.panels { draw_panel(edit frame, viewport, panel, :cyan) }
  for highlight in scene.highlights.reversed() {
    draw_panel(edit frame, viewport, highlight.panel, highlight.color)
  }

  if scene.walk.last() is some(position) { viewport.put(edit frame, position, "@ ", visitor_style) }
  if scene.has_cursor { draw_cursor(edit frame, viewport, floor, scene) }
}

// The terminal's own cursor goes there too, which shows even without colors.
fn draw_cursor(edit frame: Frame, viewport: Viewport, floor: Floor, scene: Scene) {
  frame.cursor = viewport.position(scene.focus)
  if scene.highlights.any(highlight => highlight.panel.mount.cell == scene.focus) { return }
  text = if floor.is_door(scene.focus) { look(floor.tile(scene.focus)).0 } else { "[]" }
  viewport.put(edit frame, scene.focus, text, cursor_style)
}

// Centers the name on its label, and shortens it if it would cover a wall or a door.
fn draw_name(edit frame: Frame, viewport: Viewport, floor: Floor, room: Room) {
  var west = room.label, east = room.label
  while floor.tile(west.next(:west)) is :floor { west = west.next(:west) }
  while floor.tile(east.next(:east)) is :floor { east = east.next(:east) }

  name = tui.truncate(room.name, (east.x - west.x + 1) * cell_columns)
  cells = tui.display_width(name).ceil_div(cell_columns)
  x = (room.label.x - cells / 2).clamp(west.x, east.x + 1 - cells)
  viewport.put(edit frame, Cell { ..room.label, x }, name, room_style)
}

fn draw_panel(edit frame: Frame, viewport: Viewport, panel: Panel, color: Color) {
  style = Style { color, bold: true, reverse: true }
  viewport.put(edit frame, panel.mount.cell, panel_text(panel), style)
}
