// The words and colors that several parts of the screen share.
import extra/term_ui as ui
import extra/tui { Style }
import ./exhibition { Exhibition, Panel }
import ./floor { Cell }
import ./story { Need, Risk }

pub const heading = Style { bold: true }
pub const muted = Style { dim: true }
pub const good = Style { color: :green }
pub const warning = Style { color: :magenta }

pub table risk_style(risk: Risk) -> Style {
  :baffles => Style { color: :yellow }
  :spoils  => Style { color: :red }
}

pub table risk_name(risk: Risk) -> Str {
  :baffles => "Baffled"
  :spoils  => "Spoiled"
}

pub const trapped = "Trapped"

table risk_verb(risk: Risk) -> Str {
  :baffles => "assumes"
  :spoils  => "gives away"
}

// As in "H gives away the ending".
pub fn need(exhibition: Exhibition, unmet: Need) -> Text {
  "{exhibition.panels[unmet.panel].mark} {risk_verb(unmet.risk)} {unmet.idea}"
}

// Names the door that the walk ends in.
pub fn trap(exhibition: Exhibition, walk: [Cell]) -> Text {
  room = exhibition.rooms.last_on(exhibition.floor, walk) else return "a one-way door"
  "a one-way door out of {room}"
}

pub fn panel_name(panel: Panel) -> Text {
  if panel.title.is_empty() { "Panel {panel.mark}" } else { "{panel.mark}: {panel.title}" }
}

// Draws an item of a list, whose text wraps clear of its bullet.
pub fn item(bullet: Str, text: Str, style: Style) {
  ui.row(gap: 1, () => {
    ui.label(bullet, style: style)
    ui.text(text, style: style, width: :fill)
  })
}
