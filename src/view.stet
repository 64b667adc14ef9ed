// The layout of the screen, and what each key does.
import extra/term_ui as ui
import extra/tui { Key, Style }
import ./app { App }
import ./floor { Direction }
import ./map_view
import ./visit_view

const sidebar_columns = 33
const caption_rows = 6

table direction_keys(direction: Direction) -> (Key, Key) {
  :north => (:up, :char('k'))
  :east  => (:right, :char('l'))
  :south => (:down, :char('j'))
  :west  => (:left, :char('h'))
}

// This runs again after every key or timer, so it changes the state only inside a handler.
pub fn show(edit app: App) {
  ui.label(" {app.exhibition.title}", style: Style { bold: true })

  // These come before the sidebar, which would otherwise scroll at an arrow key.
  walking_keys(edit app)
  ui.row(gap: 1, () => {
    ui.column(width: :fill, () => {
      ui.canvas((edit frame) => map_view.draw(edit frame, app))
      ui.panel("Reading", height: :fixed(caption_rows), () => visit_view.panels_in_range(app))
    })

    ui.panel("This visitor", width: :fixed(sidebar_columns), () => visit_view.sidebar(app))
  })

  if ui.is_pressed(:char('q'), help: "quit") { ui.quit() }
  ui.key_help()
}

fn pressed_direction() -> Direction? {
  var pressed: Direction? = none
  for direction in Direction.all {
    (arrow, letter) = direction_keys(direction)
    if ui.is_pressed(arrow) or ui.is_pressed(letter) { pressed = direction }
  }

  pressed
}

fn walking_keys(edit app: App) {
  if pressed_direction() is some(direction) { app.step(direction) }
  if ui.is_pressed(:backspace, help: "rewind") { app.rewind() }
  if ui.is_pressed(:char('n'), help: "new visitor") { app.new_visitor() }
}
