// Shows what the visitor is reading, what he knows, and what has gone wrong for him.
import extra/term_ui as ui
import extra/tui { Style }
import ./app { App }
import ./visit
import ./wording { good, heading, muted, risk_name, risk_style }

pub fn caption(app: App) {
  in_range = app.exhibition().panels_in_range(app.position())
  ui.panel("Reading", height: :fill, () => {
    if in_range.is_empty() {
      ui.text("No panel is in range. Use the arrow keys to walk into a shaded area.", style: muted)
    }

    for panel in in_range {
      ui.label(wording.panel_name(panel), style: heading)

      // There's only room for one panel's text.
      if in_range.size == 1 { ui.text(panel.text) }
    }
  })
}

pub fn sidebar(app: App) {
  ui.panel("This visitor", () => ui.scroll("visitor", takes_focus: false, () => {
    flags(app)
    ui.label("")
    ideas_known(app)
  }))
}

// The latest flag is at the top, and stands out while he's still where it was raised.
fn flags(app: App) {
  raised = visit.flags(app.exhibition(), app.walk)
  ui.label("Flags", style: heading)
  if raised.is_empty() { ui.text("Nothing has gone wrong.", style: muted) }
  for flag in raised.reversed() {
    style = Style { ..risk_style(flag.need.risk), reverse: flag.step == app.walk.size - 1 }
    wording.item(
      "•",
      "{risk_name(flag.need.risk)}: {wording.need(app.exhibition(), flag.need)}",
      style,
    )
  }
}

fn ideas_known(app: App) {
  known = visit.knowledge(app.exhibition(), app.walk)
  ui.label("Knows", style: heading)
  if known.introduced.is_empty() and known.given_away.is_empty() {
    ui.text("Nothing yet.", style: muted)
  }

  for idea in known.introduced { wording.item("✓", idea, good) }
  for idea in known.given_away.difference(known.introduced) {
    wording.item("!", "{idea} (given away)", risk_style(:spoils))
  }
}
