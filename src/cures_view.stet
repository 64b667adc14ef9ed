// Lists the cures for one row of the report, and previews the chosen one.
import extra/term_ui as ui
import extra/tui { Style }
import ./app { App, Choice }
import ./caption { Caption, Passage }
import ./changes { Change }
import ./exhibition { Exhibition }
import ./floor { Cell, Direction }
import ./map_view { Highlight, Scene }
import ./problems_view
import ./search { Cure, Search }
import ./wording { good, heading }

// Returns what to show on the previewed plan.
pub fn scene(app: App, preview: Exhibition) -> Scene? {
  match (try app.chosen_cure()).change {
    :hang(panel, place) => Scene {
      focus: place.cell,
      highlights: [Highlight { panel: preview.panels[panel], color: good.color }],
      marked: (try app.chosen_row()).map(cure => cure.change.cell()),
    }
    :set_door(door, _) => Scene { focus: door, marked: preview.floor.doorway(door).cells }
  }
}

// The window also has the cure's own row, which the sidebar may have no room for.
pub fn caption(app: App) -> Caption? {
  cure = try app.chosen_cure()
  var passages = cure.outcome.mended.map(position => {
    (text, style) = problems_view.row(app.exhibition(), app.report.findings[position])
    Passage { text, style }
  })

  text = describe(app.exhibition(), try app.chosen_row(), app.choice.place)
  passages.push(Passage { text, style: heading, in_box: :left_out })

  // Without the count, nothing would show that the box has left some out.
  count = cure.outcome.mended.size.with_noun("row", "rows")
  Caption { title: "Preview: this edit would mend {count}", passages }
}

// Returns the choice, which the list's own keys may have changed.
pub fn sidebar(search: Search, choice: Choice) -> Choice {
  exhibition = search.forecaster.report.exhibition
  var chosen = choice
  ui.panel("Cures", height: :fill, gap: 1, () => {
    (problem, style) = problems_view.row(exhibition, search.problem)
    ui.column(height: :at_most(3), () => ui.text(problem, style: style))
    if not search.is_done {
      ui.text("Searching for cures…")
    } else if search.rows.is_empty() {
      ui.text("No single edit cures this without doing harm.")
    } else {
      row = ui.list("cures", search.rows.size, choice.row, index => {
        place = if index == choice.row { choice.place } else { 0 }
        wording.item("•", describe(exhibition, search.rows[index].value, place), Style {})
      })

      if row != choice.row { chosen = Choice { row } }
    }
  })

  chosen
}

fn describe(exhibition: Exhibition, row: [Cure], place: Size) -> Text {
  cure = row[place]
  which = if cure.change is :hang(_, _) { "\nPlace {place + 1} of {row.size}" } else { "" }
  left = cure.outcome.left().with_noun("problem", "problems")
  "{instruction(exhibition, cure.change)}{which}\nLeaves {left}"
}

fn instruction(exhibition: Exhibition, change: Change) -> Text {
  match change {
    :hang(index, place) => {
      panel = exhibition.panels[index]
      room = exhibition.rooms.along([place.cell.next(place.facing)]).first()
      if place.cell == panel.mount.cell {
        into = if room is some(name) { " into {name}" } else { "" }
        "Turn {panel.mark} {place.facing.name}{into}, at {position(place.cell)}"
      } else {
        inside = if room is some(name) { "{name}, at " } else { "" }
        "Move {panel.mark} to {inside}{position(place.cell)} facing {place.facing.name}"
      }
    }
    :set_door(door, setting) => {
      way = if setting is :one_way(arrow) { "one-way {arrow.name}" } else { "two-way" }
      "Make the door{whereabouts(exhibition, door)} {way}, at {position(door)}"
    }
  }
}

// As in " between Foyer and Shop". It's empty if no room beside the door has a name.
fn whereabouts(exhibition: Exhibition, door: Cell) -> Text {
  sides: List<Direction> = [:north, :west, :south, :east]
  beside = exhibition.floor.doorway(door).cells.flat_map(cell => sides.map(side => cell.next(side)))
  match Set.of(exhibition.rooms.along(beside)).keys() {
    [] => ""
    [name] => " in {name}"
    names => " between {names.join(" and ")}"
  }
}

fn position(cell: Cell) -> Text { "({cell.x}, {cell.y})" }
