// Draws the floor plan. A cell is two columns wide, which makes it about square.
import extra/tui { Frame, Style }
import ./app { App }
import ./exhibition { Panel }
import ./floor { Cell, Direction, Floor, Tile }

const cell_columns = 2

const faint = Style { color: :numbered(240) }
const wall_style = Style { color: :numbered(244) }
const door_style = Style { color: :yellow, bold: true }
const gate_style = Style { color: :green, bold: true }
const range_style = Style { color: :blue }
const panel_style = Style { color: :cyan, bold: true, reverse: true }
const trail_style = Style { color: :white }
const visitor_style = Style { bold: true, reverse: true }

table arrowhead(direction: Direction) -> Str {
  :north => "▲"
  :east  => "►"
  :south => "▼"
  :west  => "◄"
}

// The part of the plan that's on the screen. `left` and `top` are the cell in its corner.
type Viewport { left: Int, top: Int, width: Size, height: Size }

// Centers a plan that fits, and otherwise keeps the focus as near the middle as the edges allow.
fn first_shown(focus: Int, plan_size: Size, shown: Size) -> Int {
  if plan_size <= shown { return (plan_size - shown) / 2 }
  (focus - shown / 2).clamp(0, plan_size - shown)
}

fn Viewport.around(focus: Cell, floor: Floor, frame: Frame) -> Viewport {
  width = frame.columns / cell_columns
  Viewport {
    left: first_shown(focus.x, floor.width(), width),
    top: first_shown(focus.y, floor.rows.size, frame.rows),
    width,
    height: frame.rows,
  }
}

fn Viewport.cells(self) -> List<Cell> {
  var cells = List<Cell>()
  for y in @top..@top + @height {
    for x in @left..@left + @width { cells.push(Cell { x, y }) }
  }

  cells
}

fn Viewport.put(self, edit frame: Frame, cell: Cell, text: Str, style: Style) {
  frame.put((cell.x - @left) * cell_columns, cell.y - @top, text, style)
}

fn look(tile: Tile) -> (Text, Style) {
  match tile {
    :outside => ("  ", Style {})
    :wall => ("██", wall_style)
    :floor => ("· ", faint)
    :entrance => ("IN", gate_style)
    :exit => ("EX", gate_style)
    :door => ("::", door_style)
    :one_way(direction) => (arrowhead(direction).repeat(cell_columns), door_style)
  }
}

// A panel is its mark, with an arrowhead that points the way it faces.
fn panel_text(panel: Panel) -> Text {
  arrow = arrowhead(panel.mount.facing)
  if panel.mount.facing is :west { "{arrow}{panel.mark}" } else { "{panel.mark}{arrow}" }
}

pub fn draw(edit frame: Frame, app: App) {
  exhibition = app.exhibition
  floor = exhibition.floor
  viewport = Viewport.around(app.position(), floor, frame)
  for cell in viewport.cells() {
    tile = floor.tile(cell)
    is_shaded = tile is :floor and exhibition.panels.any(panel => exhibition.can_read(panel, cell))
    (text, style) = if is_shaded { ("░░", range_style) } else { look(tile) }
    viewport.put(edit frame, cell, text, style)
  }

  for panel in exhibition.panels {
    viewport.put(edit frame, panel.mount.cell, panel_text(panel), panel_style)
  }

  for cell in app.walk {
    if floor.tile(cell) is :floor { viewport.put(edit frame, cell, "•", trail_style) }
  }

  viewport.put(edit frame, app.position(), "@ ", visitor_style)
}
