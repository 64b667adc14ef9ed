// The legend, and the keys that the bottom line has no room for.
import extra/term_ui as ui
import ./wording { heading }

const legend: List<(Text, Text)> = [
  ("@  •", "the visitor, and where he has walked"),
  ("A▼", "panel A, facing south"),
  ("░░", "where a panel can be read from"),
  (":: ►►", "a two-way door, and a one-way door"),
  ("◇◇", "another wall where the previewed panel would cure it"),
  ("IN EX", "an entrance, and an exit"),
]

const keys: List<(Text, Text)> = [
  ("arrows, hjkl", "move the visitor, the cursor or the selection"),
  ("w", "walk, and see what this visitor knows"),
  ("p", "list the problems; Enter plays one's walk"),
  ("c", "in the list, show a problem's cures; Enter applies one"),
  ("Left, Right", "go through a cure's places, as h and l do; Esc leaves"),
  ("a", "arrange; Enter picks up a panel or changes a door"),
  ("u", "undo an edit or reload, in the list or while arranging"),
  ("t", "read all that the box below the plan has to say"),
  ("PgUp, PgDn", "scroll the sidebar"),
  ("f", "read the plan's file again, to pick up your rewrites"),
  ("s, q", "save the arrangement, and quit"),
]

// Returns false when she closes it.
pub fn show() -> Bool {
  var stays_open = true
  ui.dialog("help", "Help", width: :fixed(74), gap: 1, () => {
    section(legend)
    section(keys)

    // At 24 rows, there's no room for a gap between these.
    ui.column(() => {
      ui.text(
        "A problem's panel is yellow if it baffles him, and red if it spoils a surprise. The panels that he should have read first are green."
      )
      if ui.is_pressed(:escape, help: "close") or ui.is_pressed(:char('?')) { stays_open = false }
      ui.key_help()
    })
  })

  stays_open
}

fn section(lines: [(Text, Text)]) {
  ui.column(
    () => for (symbol, meaning) in lines {
      ui.row(() => {
        ui.label(symbol, style: heading, width: :fixed(14))
        ui.text(meaning, width: :fill)
      })
    }
  )
}
