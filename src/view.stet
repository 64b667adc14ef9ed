// The layout of the screen, and the keys of each mode. file_view.stet has f, s, q and Ctrl-C, and
// the help and the window each have their own.
import extra/term_ui as ui
import extra/tui { Frame, Key, Style }
import ./app { App, Choice, Mode, is_undisturbed }
import ./arrange_view
import ./caption { Caption, Passage }
import ./cures_view
import ./floor { Direction }
import ./help_view
import ./map_view { Scene }
import ./problems_view
import ./search { Row }
import ./visit_view
import ./wording

const sidebar_columns = 33
const caption_rows = 6
const demonstration_pace = 120ms

// A search for cures takes turns with the keys. Most end within the first, so any keys that she has
// typed ahead find the cures there.
const first_search_turn = 300ms
const search_turn = 50ms
const empty_list = Caption { title: "Problems", passages: [Passage { text: "The list is empty." }] }

table direction_keys(direction: Direction) -> (Key, Key) {
  :north => (:up, :char('k'))
  :east  => (:right, :char('l'))
  :south => (:down, :char('j'))
  :west  => (:left, :char('h'))
}

// This runs again after every key or timer, so it changes `app` only in answer to one.
pub fn show(edit app: App, is_paused: Bool = false) {
  // While she reads or it's paused, nothing moves or is edited, and a walk that's being played
  // waits.
  claim if old app.is_reading or is_paused {
    identical(app.report, old app.report)
      and app.walk == old app.walk
      and app.demonstration == old app.demonstration
      and app.cursor == old app.cursor
      and app.mode == old app.mode
  }

  // Until Enter, looking at cures changes nothing.
  claim if (old app).search is not none and not ui.is_pressed(:enter) returned true {
    is_undisturbed(old app, app)
  }

  title_bar(app)

  // A mode's keys come before its sidebar, which would otherwise scroll at an arrow key.
  if not (app.is_reading or is_paused) { mode_keys(edit app) }
  if app.is_searching() and ui.every("search", 1ms) { search_for(search_turn, edit app) }

  ui.row(height: :fill, gap: 1, () => {
    ui.column(width: :fill, () => {
      ui.canvas((edit frame) => draw_plan(edit frame, app))
      ui.column(height: :fixed(caption_rows), () => {
        if caption(app) is some(shown) { shown.show_box() }
      })
    })

    ui.column(width: :fixed(sidebar_columns), () => sidebar(edit app))
  })

  if ui.is_pressed(:char('t'), help: "read all") { app.is_reading = true }
  if ui.is_pressed(:char('?'), help: "help") { app.is_showing_help = true }
  ui.key_help()
  if app.is_showing_help { app.is_showing_help = help_view.show() }
  if app.is_reading {
    app.is_reading = (caption(app) else empty_list).show_window()
  }
}

fn mode_keys(edit app: App) {
  match app.mode {
    _ if app.search is not none => cure_keys(edit app)
    :walk => walking_keys(edit app)
    :problems => problem_keys(edit app)
    :arrange => arranging_keys(edit app)
  }

  for mode in Mode.all {
    if ui.is_pressed(:char(mode_key(mode))) { app.switch_to(mode) }
  }
}

table mode_key(mode: Mode) -> Char {
  :walk     => 'w'
  :problems => 'p'
  :arrange  => 'a'
}

fn title_bar(app: App) {
  ui.row(() => {
    ui.label(" {app.exhibition().title}", style: wording.heading, width: :fill)
    for mode in Mode.all {
      ui.label(" [{mode_key(mode)}]{mode.name[1..]} ", style: Style { reverse: mode == app.mode })
    }

    count = app.report.problem_count()
    style = if count == 0 { wording.good } else { wording.risk_style(:spoils) }
    ui.label(" {count.with_noun("problem", "problems")} ", style: Style { ..style, bold: true })

    // Shutting a panel away removes its problems, which mustn't look like success.
    unread = app.report.out_of_reach_count()
    if unread > 0 { ui.label("{unread} out of reach ", style: wording.warning) }
  })
}

fn draw_plan(edit frame: Frame, app: App) {
  if app.preview() is some(preview) and cures_view.scene(app, preview) is some(shown) {
    map_view.draw(edit frame, preview, shown)
  } else {
    map_view.draw(edit frame, app.exhibition(), scene(app))
  }
}

fn scene(app: App) -> Scene {
  match app.mode {
    :walk => Scene { focus: app.position(), walk: app.walk }
    :problems => problems_view.scene(app)
    :arrange => arrange_view.scene(app)
  }
}

// There's no box while the list has no row to explain.
fn caption(app: App) -> Caption? {
  match app.mode {
    :walk => visit_view.caption(app)
    :problems => cures_view.caption(app) else problems_view.caption(app)
    :arrange => arrange_view.caption(app)
  }
}

fn sidebar(edit app: App) {
  if app.search is some(search) {
    app.choice = cures_view.sidebar(search, app.choice)
    return
  }

  match app.mode {
    :walk => visit_view.sidebar(app)
    :problems | :arrange => problems_view.sidebar(edit app)
  }
}

fn pressed_direction() -> Direction? {
  var pressed: Direction? = none
  for direction in Direction.all {
    (arrow, letter) = direction_keys(direction)
    if ui.is_pressed(arrow) or ui.is_pressed(letter) { pressed = direction }
  }

  pressed
}

fn walking_keys(edit app: App) {
  if pressed_direction() is some(direction) { app.step(direction) }
  if ui.is_pressed(:backspace, help: "rewind") { app.rewind() }

  // While a walk is played, the bottom line has no room for this key at 80 columns.
  hint = if app.demonstration is none { "new visitor" } else { "" }
  if ui.is_pressed(:char('n'), help: hint) { app.new_visitor() }
  if app.demonstration is not none {
    if ui.every("demonstration", demonstration_pace) { app.continue_demonstration() }
    if ui.is_pressed(:enter, help: "skip to the end") { app.skip_to_end() }
  }
}

fn problem_keys(edit app: App) {
  // Enter plays the walk of the problem that was selected when she pressed it.
  claim if (old app).report.findings.get(old app.selected)
      is some(:unmet(_, whole) | :trap(whole)) {
    ui.is_pressed(:enter) called
      and if ui.is_pressed(:enter) returned true {
        app.mode is :walk and app.demonstration == whole and app.walk == whole[..1]
      }
  }

  if app.selected_finding()?.walk() is not none and ui.is_pressed(:enter, help: "watch this walk") {
    app.demonstrate()
    return
  }

  if app.selected > 0 and ui.is_pressed(:char('k')) { app.selected -= 1 }
  if app.selected + 1 < app.report.findings.size and ui.is_pressed(:char('j')) { app.selected += 1 }
  if app.selected_finding()?.needs_cure() == true and ui.is_pressed(:char('c'), help: "cures") {
    app.ask_for_cures()
    search_for(first_search_turn, edit app)
  }

  undo_key(edit app)
}

fn search_for(turn: Duration, edit app: App) {
  end = Clock.monotonic() + turn
  while app.is_searching() and Clock.monotonic() < end { app.continue_search() }
}

fn cure_keys(edit app: App) {
  claim before App.take_cure(_) { last ui.is_pressed(:enter) returned true }
  claim after ui.is_pressed(key, _, _) returned true {
    if key == :enter { App.take_cure called }
  }

  claim ui.is_pressed(:enter) returned true or is_undisturbed(old app, app)

  if app.search is some(search) and search.is_done and not search.rows.is_empty() {
    app.choice = choosing_keys(search.rows, app.choice)
  }

  if app.chosen_cure() is not none and ui.is_pressed(:enter, help: "apply") { app.take_cure() }
  hint = if app.is_searching() { "stop searching" } else { "back" }
  if ui.is_pressed(:escape, help: hint) { app.switch_to(:problems) }
}

// The list itself takes Up and Down.
fn choosing_keys(rows: [Row], choice: Choice) -> Choice {
  Choice { row, place } = choice
  if row > 0 and ui.is_pressed(:char('k')) { return Choice { row: row - 1 } }
  if row + 1 < rows.size and ui.is_pressed(:char('j')) { return Choice { row: row + 1 } }

  places = rows[row].size
  if places == 1 { return choice }
  if ui.is_pressed(:char('h'), help: "prev") or ui.is_pressed(:left) {
    return Choice { row, place: (place + places - 1) % places }
  }

  if ui.is_pressed(:char('l'), help: "next") or ui.is_pressed(:right) {
    return Choice { row, place: (place + 1) % places }
  }

  choice
}

fn arranging_keys(edit app: App) {
  // No edit is made without its key, and a key that's taken is acted on.
  claim before App.put_down(_) { last ui.is_pressed(:enter) returned true }
  claim before App.cycle_door(_) { last ui.is_pressed(:enter) returned true }
  claim before App.undo(_) { last ui.is_pressed(:char('u')) returned true }
  claim after ui.is_pressed(key, _, _) returned true {
    (if key == :char('u') { App.undo called })
      and if key == :enter {
        App.put_down called or App.pick_up called or App.cycle_door called
      }
  }

  // Hanging and undoing are on offer whenever there's something to hang or undo.
  claim if (old app).cursor.carried is not none { ui.is_pressed(:enter) called }
  claim if (old app).cursor.carried is none and (old app).can_undo() {
    ui.is_pressed(:char('u')) called
  }

  // Holding the report keeps its exhibition at hand, without a copy, while the cursor is edited.
  report = copy app.report
  exhibition = report.exhibition
  if pressed_direction() is some(direction) { app.cursor.move(exhibition, direction) }
  if app.cursor.carried is not none {
    if ui.is_pressed(:enter, help: "hang") { app.put_down() }
    if ui.is_pressed(:char('r'), help: "turn") { app.cursor.turn(exhibition) }
    if ui.is_pressed(:escape, help: "put back") { app.cursor.carried = none }
    return
  }

  if exhibition.panel_at(app.cursor.cell) is not none {
    if ui.is_pressed(:enter, help: "pick up") { app.pick_up() }
  } else if exhibition.floor.is_door(app.cursor.cell) {
    if ui.is_pressed(:enter, help: "change door") { app.cycle_door() }
  }

  if ui.is_pressed(:tab, help: "jump") { app.cursor.jump(exhibition, is_forward: true) }
  if ui.is_pressed(:tab, mods: :shift) { app.cursor.jump(exhibition, is_forward: false) }
  undo_key(edit app)
}

fn undo_key(edit app: App) {
  claim before App.undo(_) { last ui.is_pressed(:char('u')) returned true }
  claim after ui.is_pressed(_, _, _) returned true { App.undo called }
  claim if (old app).can_undo() { ui.is_pressed(:char('u')) called }

  if app.can_undo() and ui.is_pressed(:char('u'), help: "undo") { app.undo() }
}
