// Shows what's under the cursor while the writer arranges the plan.
import extra/term_ui as ui
import extra/tui { Style }
import ./app { App }
import ./exhibition { Idea, Panel }
import ./map_view { Highlight, Scene }
import ./problems_view
import ./wording { good, heading, muted, risk_style, warning }

// The selected problem's walk stays on the plan, so that she can see what to block.
pub fn scene(app: App) -> Scene {
  var shown = Scene { ..problems_view.scene(app), focus: app.cursor.cell, has_cursor: true }
  if app.cursor.panel(app.exhibition()) is some(panel) {
    shown.highlights.insert(0, Highlight { panel, color: :usual })
  }

  shown
}

pub fn caption(app: App) {
  exhibition = app.exhibition()
  ui.panel(if app.cursor.carried is none { "Arranging" } else { "Carrying" }, height: :fill, () => {
    if app.cursor.panel(exhibition) is some(panel) {
      ui.label(wording.panel_name(panel), style: heading)
      if app.refusal() is some(refusal) {
        ui.text(refusal.reason, style: warning)
      } else {
        tags(panel)
      }
    } else if exhibition.floor.tile(app.cursor.cell) is :one_way(arrow) {
      ui.text("A one-way door, which leads {arrow.name}.")
    } else if exhibition.floor.is_door(app.cursor.cell) {
      ui.text("A two-way door.")
    } else {
      ui.text("Put the cursor on a panel or a door.", style: muted)
    }
  })
}

fn tags(panel: Panel) {
  tag_line("introduces", panel.introduces, good)
  tag_line("assumes", panel.assumes, risk_style(:baffles))
  tag_line("gives away", panel.gives_away, risk_style(:spoils))
}

fn tag_line(verb: Str, ideas: [Idea], style: Style) {
  if not ideas.is_empty() { ui.text("{verb} {ideas.join(", ")}", style: style) }
}
