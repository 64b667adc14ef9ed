// Draws the floor plan. A cell is two columns wide, which makes it about square.
import unicode
import extra/tui { Color, Frame, Run, Style }
import ./exhibition { Exhibition, Panel }
import ./floor { Cell, Direction, Floor, Tile }
import ./rooms { Room }

const cell_columns = 2

const faint = Style { color: :numbered(240) }
const wall_style = Style { color: :numbered(244) }
const door_style = Style { color: :yellow, bold: true }
const gate_style = Style { color: :green, bold: true }
const room_style = Style { italic: true }
const trail_style = Style { bold: true }
const cursor_style = Style { bold: true, reverse: true }
const marked_style = Style { color: :green, bold: true, reverse: true }
const visitor_style = Style { bold: true, reverse: true }

table arrowhead(direction: Direction) -> Str {
  :north => "▲"
  :east  => "►"
  :south => "▼"
  :west  => "◄"
}

// What to show on the plan.
pub data Scene {
  // The cell to keep in view.
  focus: Cell,
  // Whether to draw the cursor there.
  has_cursor: Bool = false,
  // The visitor stands at the end of this, unless it's empty.
  walk: List<Cell> = [],
  // If any panels are picked out, only their ranges are shaded. The first to cover a cell wins.
  highlights: List<Highlight> = [],
  // The walls that a panel could move to, or the cells of a door to pick out.
  marked: List<Cell> = [],
}

pub data Highlight { panel: Panel, color: Color }

// The part of the plan that's on the screen. `left` and `top` are the cell in its corner.
type Viewport { left: Int, top: Int, width: Size, height: Size }

// Centers a plan that fits, and otherwise keeps the focus as near the middle as the edges allow.
fn first_shown(focus: Int, plan_size: Size, shown: Size) -> Int {
  if plan_size <= shown { return (plan_size - shown) / 2 }
  (focus - shown / 2).clamp(0, plan_size - shown)
}

fn Viewport.around(focus: Cell, floor: Floor, frame: Frame) -> Viewport {
  width = frame.columns / cell_columns
  Viewport {
    left: first_shown(focus.x, floor.width(), width),
    top: first_shown(focus.y, floor.rows.size, frame.rows),
    width,
    height: frame.rows,
  }
}

fn Viewport.cells(self) -> List<Cell> {
  var cells = List<Cell>()
  for y in @top..@top + @height {
    for x in @left..@left + @width { cells.push(Cell { x, y }) }
  }

  cells
}

// Returns the cell's column and row on the screen.
fn Viewport.position(self, cell: Cell) -> (Int, Int) {
  ((cell.x - @left) * cell_columns, cell.y - @top)
}

fn Viewport.put(self, edit frame: Frame, cell: Cell, text: Str, style: Style) {
  (column, row) = @position(cell)
  frame.put(column, row, text, style)
}

fn look(tile: Tile) -> (Text, Style) {
  match tile {
    :outside => ("  ", Style {})
    :wall => ("██", wall_style)
    :floor => ("· ", faint)
    :entrance => ("IN", gate_style)
    :exit => ("EX", gate_style)
    :door => ("::", door_style)
    :one_way(direction) => (arrowhead(direction).repeat(cell_columns), door_style)
  }
}

// A panel is its mark, with an arrowhead that points the way it faces.
fn panel_text(panel: Panel) -> Text {
  arrow = arrowhead(panel.mount.facing)
  if panel.mount.facing is :west { "{arrow}{panel.mark}" } else { "{panel.mark}{arrow}" }
}

pub fn draw(edit frame: Frame, exhibition: Exhibition, scene: Scene) {
  floor = exhibition.floor
  viewport = Viewport.around(scene.focus, floor, frame)
  shaded = if scene.highlights.is_empty() {
    exhibition.panels.map(panel => Highlight { panel, color: :blue })
  } else {
    scene.highlights
  }

  for cell in viewport.cells() {
    tile = floor.tile(cell)
    (text, style) = if tile is :floor and shade_at(exhibition, shaded, cell) is some(color) {
      ("░░", Style { color })
    } else {
      look(tile)
    }

    viewport.put(edit frame, cell, text, style)
  }

  // A footprint takes half of a cell, so that any shading still shows.
  for cell in scene.walk {
    if floor.tile(cell) is :floor { viewport.put(edit frame, cell, "•", trail_style) }
  }

  // A name is left out while it would hide any of his walk.
  walked = Set.of(scene.walk)
  for room in exhibition.rooms.named {
    name = Name.of(floor, room)
    if not name.cells.any(cell => walked.has(cell)) {
      name.draw(edit frame, viewport, exhibition, shaded)
    }
  }

  for cell in scene.marked {
    text = if floor.is_door(cell) { look(floor.tile(cell)).0 } else { "◇◇" }
    viewport.put(edit frame, cell, text, marked_style)
  }

  for panel in exhibition.panels { draw_panel(edit frame, viewport, panel, :cyan) }
  for highlight in scene.highlights.reversed() {
    draw_panel(edit frame, viewport, highlight.panel, highlight.color)
  }

  if scene.walk.last() is some(position) { viewport.put(edit frame, position, "@ ", visitor_style) }
  if scene.has_cursor { draw_cursor(edit frame, viewport, floor, scene) }
}

fn shade_at(exhibition: Exhibition, shaded: [Highlight], cell: Cell) -> Color? {
  shaded.first_where(highlight => exhibition.can_read(highlight.panel, cell))?.color
}

// The terminal's own cursor goes there too, which shows even without colors.
fn draw_cursor(edit frame: Frame, viewport: Viewport, floor: Floor, scene: Scene) {
  frame.cursor = viewport.position(scene.focus)
  if scene.highlights.any(highlight => highlight.panel.mount.cell == scene.focus) { return }
  text = if floor.is_door(scene.focus) { look(floor.tile(scene.focus)).0 } else { "[]" }
  viewport.put(edit frame, scene.focus, text, cursor_style)
}

// A room's name as it goes on the plan, and the cells that it covers, from west to east.
type Name { text: Text, cells: List<Cell> }

// Centers the name on its label, and shortens it if it would cover a wall or a door.
fn Name.of(floor: Floor, room: Room) -> Name {
  var west = room.label, east = room.label
  while floor.tile(west.next(:west)) is :floor { west = west.next(:west) }
  while floor.tile(east.next(:east)) is :floor { east = east.next(:east) }

  text = tui.truncate(room.name, (east.x - west.x + 1) * cell_columns)
  count = tui.display_width(text).ceil_div(cell_columns)
  x = (room.label.x - count / 2).clamp(west.x, east.x + 1 - count)
  Name { text, cells: List.filled_by(count, at => Cell { ..room.label, x: x + at }) }
}

// Each letter takes the color of any shading that it covers. It's underlined too, since the panel
// at the cursor is shaded in the usual color.
fn Name.draw(
  self,
  edit frame: Frame,
  viewport: Viewport,
  exhibition: Exhibition,
  shaded: [Highlight],
) {
  (column, row) = viewport.position(@cells.first() else return)

  // Working out the shading of every name in a large plan would slow each key down.
  if not (0 <= row < frame.rows and -@cells.size * cell_columns < column < frame.columns) { return }

  var runs = List<Run>(), written = ""
  for letter in unicode.graphemes(@text) {
    first = tui.display_width(written) / cell_columns
    written.add(letter)
    covered = @cells[first..tui.display_width(written).ceil_div(cell_columns)]
    shade = covered.filter_map(cell => shade_at(exhibition, shaded, cell)).first()
    style = if shade is some(color) {
      Style { ..room_style, color, underline: true }
    } else {
      room_style
    }

    runs.push(Run { text: letter, style })
  }

  frame.put_row(column, row, runs)
}

fn draw_panel(edit frame: Frame, viewport: Viewport, panel: Panel, color: Color) {
  style = Style { color, bold: true, reverse: true }
  viewport.put(edit frame, panel.mount.cell, panel_text(panel), style)
}
