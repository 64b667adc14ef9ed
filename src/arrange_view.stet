// Shows what's under the cursor while the writer arranges the plan.
import ./app { App }
import ./caption { Caption, Fit, Passage }
import ./exhibition { Panel, Refusal }
import ./map_view { Highlight, Scene }
import ./problems_view
import ./wording { good, heading, muted, risk_style, warning }

// The selected problem's walk stays on the plan, so that she can see what to block.
pub fn scene(app: App) -> Scene {
  var shown = Scene { ..problems_view.scene(app), focus: app.cursor.cell, has_cursor: true }
  if app.cursor.panel(app.exhibition()) is some(panel) {
    shown.highlights.insert(0, Highlight { panel, color: :usual })
  }

  shown
}

pub fn caption(app: App) -> Caption {
  exhibition = app.exhibition()
  passages: List<Passage> = if app.cursor.panel(exhibition) is some(panel) {
    describe(panel, app.refusal())
  } else if exhibition.floor.tile(app.cursor.cell) is :one_way(arrow) {
    [Passage { text: "A one-way door, which leads {arrow.name}." }]
  } else if exhibition.floor.is_door(app.cursor.cell) {
    [Passage { text: "A two-way door." }]
  } else {
    [Passage { text: "Put the cursor on a panel or a door.", style: muted }]
  }

  Caption { title: if app.cursor.carried is none { "Arranging" } else { "Carrying" }, passages }
}

// In the box, a refusal takes the place of the tags.
fn describe(panel: Panel, refusal: Refusal?) -> List<Passage> {
  var passages: List<Passage> = [
    Passage { text: wording.panel_name(panel), style: heading, in_box: :one_row },
  ]
  if refusal is some(refused) {
    passages.push(Passage { text: refused.reason, style: warning })
  }

  in_box = if refusal is none { Fit.wrapped } else { Fit.left_out }
  for (verb, ideas, style) in [
    ("introduces", panel.introduces, good),
    ("assumes", panel.assumes, risk_style(:baffles)),
    ("gives away", panel.gives_away, risk_style(:spoils)),
  ] {
    if not ideas.is_empty() {
      passages.push(Passage { text: "{verb} {ideas.join(", ")}", style, in_box })
    }
  }

  passages
}
