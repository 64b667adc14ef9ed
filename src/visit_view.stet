// Shows what the visitor is reading, what he knows, and what has gone wrong for him.
import bytes
import extra/term_ui as ui
import extra/tui { Style }
import ./app { App }
import ./caption { Caption, Passage }
import ./visit { Flag }
import ./wording { good, heading, muted, risk_name, risk_style, trapped, warning }

// A `scroll` can only be moved by a number of rows, and stops at its top.
const to_the_top = -1_000_000_000

pub fn caption(app: App) -> Caption {
  in_range = app.exhibition().panels_in_range(app.position())
  if in_range.is_empty() {
    hint = "No panel is in range. Use the arrow keys to walk into a shaded area."
    return Caption { title: "Reading", passages: [Passage { text: hint, style: muted }] }
  }

  var passages = List<Passage>()
  for panel in in_range {
    passages.push(Passage { text: wording.panel_name(panel), style: heading, in_box: :one_row })

    // The box only has room for one panel's text.
    passages.push(Passage {
      text: panel.text,
      in_box: if in_range.size == 1 { :wrapped } else { :left_out },
    })
  }

  Caption { title: "Reading", passages }
}

pub fn sidebar(app: App) {
  raised = visit.flags(app.report, app.walk)
  ui.panel("This visitor", () => {
    if has_new_flag(app, raised) { ui.scroll_by("visitor", to_the_top) }
    ui.scroll("visitor", takes_focus: false, () => {
      flags(app, raised)
      ui.label("")
      ideas_known(app)
    })
  })
}

// Whether he has a flag that the sidebar didn't have when it was last drawn. The terminal library
// keeps those, as it does the scroll position. They're kept under this visitor's number, so a new
// visitor's flag is new even if the last one had it too.
fn has_new_flag(app: App, raised: [Flag]) -> Bool {
  // A flag is known by its cell and its words, which outlast a reload that renumbers the panels.
  latest = raised.map(flag => "{app.walk[flag.step]} {describe(app, flag).0}")
  var has_new = false
  ui.with_state(
    "shown flags",
    "{app.visitors_sent}",
    List<Text>(),
    bytes.try_decode<List<Text>>,
    bytes.encode_to<List<Text>>,
    (edit shown) => if shown != latest {
      has_new = not Set.of(shown).has_all(Set.of(latest))
      shown = latest
    },
  )

  has_new
}

// The latest flag is at the top, and stands out while he's still where it was raised.
fn flags(app: App, raised: [Flag]) {
  ui.label("Flags", style: heading)
  if raised.is_empty() { ui.text("Nothing has gone wrong.", style: muted) }
  for flag in raised.reversed() {
    (text, style) = describe(app, flag)
    wording.item("•", text, Style { ..style, reverse: flag.step == app.walk.size - 1 })
  }
}

fn describe(app: App, flag: Flag) -> (Text, Style) {
  match flag.trouble {
    :unmet(need) =>
      ("{risk_name(need.risk)}: {wording.need(app.exhibition(), need)}", risk_style(need.risk))
    :trapped(listed) => ("{trapped}: {wording.trap(app.exhibition(), listed)}", warning)
  }
}

fn ideas_known(app: App) {
  known = visit.knowledge(app.exhibition(), app.walk)
  ui.label("Knows", style: heading)
  if known.introduced.is_empty() and known.given_away.is_empty() {
    ui.text("Nothing yet.", style: muted)
  }

  for idea in known.introduced { wording.item("✓", idea, good) }
  for idea in known.given_away.difference(known.introduced) {
    wording.item("!", "{idea} (given away)", risk_style(:spoils))
  }
}
