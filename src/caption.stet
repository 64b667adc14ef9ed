// What a mode has to say. The box below the plan shows what fits, and a window shows all of it.
import extra/term_ui as ui
import extra/tui { Style }

pub data Caption { title: Text, passages: List<Passage> }

pub data Passage { text: Text, style: Style = Style {}, in_box: Fit = :wrapped }

// How much room a passage gets in the box.
pub type Fit = wrapped | one_row | left_out

pub fn Caption.show_box(self) {
  ui.panel(
    @title,
    height: :fill,
    () => for passage in @passages {
      match passage.in_box {
        :wrapped => ui.text(passage.text, style: passage.style)
        :one_row => ui.label(passage.text, style: passage.style)
        :left_out => {}
      }
    },
  )
}

// Returns false when she closes it.
pub fn Caption.show_window(self) -> Bool {
  var stays_open = true
  ui.dialog("caption", @title, width: :fill, height: :fill, () => {
    ui.scroll(
      "passages",
      () => ui.column(
        gap: 1,
        () => for passage in @passages {
          if not passage.text.is_empty() { ui.text(passage.text, style: passage.style) }
        },
      ),
    )

    if ui.is_pressed(:char('j'), help: "down") { ui.scroll_by("passages", 1) }
    if ui.is_pressed(:char('k'), help: "up") { ui.scroll_by("passages", -1) }
    if ui.is_pressed(:escape, help: "close") or ui.is_pressed(:char('t')) { stays_open = false }
    ui.key_help()
  })

  stays_open
}
