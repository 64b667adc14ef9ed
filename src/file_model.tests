// Compares saving, reloading and quitting with a model, in random orders.
import server/scenarios { read_file, remove_file, write_file }
import ./keys { ctrl_c, escape }
import ./main { on_a_machine, open_plan, press, quits_unasked, screen, three_answers }

// One of the texts that the model's file can hold. The comment is no part of the plan.
data Draft { title: Int = 0, door: Int = 0, comment: Int = 0 }

type Move =
  | retitle
  | comment
  | set_door_in_file
  | remove
  | write_back
  | change_door
  | undo
  | reload
  | save
  | overwrite

fn Draft.text(self) -> Text {
  "// {@comment}\ntitle Draft {@title}\nmap\n#####\n*.{["+", ">", "<"][@door]}.=\n#####\nend\n"
}

fn Draft.plan(self) -> Draft { Draft { ..self, comment: 0 } }

// Returns what q's question has to say, which is nothing if it needn't ask.
fn reasons_to_stay(has_edits: Bool, file: Draft?, last_saved: Draft?) -> List<Text> {
  var reasons = List<Text>()
  if has_edits { reasons.push("aren't saved") }
  if file is none {
    reasons.push("is missing")
  } else if last_saved is not none and file != last_saved {
    reasons.push("has changed")
  }

  reasons
}

test "through any rewrites, reloads, edits and saves, the screen, the file and q follow a model" (
  moves: [Move; 14],
) with scenarios {
  set_time_limit(120s)
  on_a_machine(() => {
    // `known` is what the file held when the program last read or wrote it.
    var file = Draft {}, known = Draft {}, shown = Draft {}, history = List<Draft>()
    var comments = Map.of_pairs([(0, 0)]), is_missing = false, last_saved: Draft? = none
    story = open_plan(file.text())
    expect screen(story).contains("Draft 0")
    press(story, "all", "A two-way door")
    for at, move in moves {
      has_edits = shown != known.plan()
      match move {
        :retitle => file.title = (file.title + 1) % 3
        :comment => file.comment += 1
        :set_door_in_file => file.door = (file.door + 1) % 3
        :remove => {
          if not is_missing { remove_file("show.plan") }
          is_missing = true
        }
        :write_back => file = known
        :change_door => {
          story.type_text("\r")
          history.push(shown)
          shown.door = (shown.door + 1) % 3
        }
        :undo => {
          story.type_text("u")
          shown = history.pop() else shown
        }
        :reload if is_missing => {
          press(story, if has_edits { "fd" } else { "f" }, "Not reloaded")
          story.type_text(escape)
        }
        :reload => {
          if has_edits { press(story, "f", "aren't saved") }
          press(story, if has_edits { "d" } else { "f" }, "Reloaded.")
          if file.plan() != shown { history.push(shown) }
          (shown, known, last_saved) = (file.plan(), file, none)
          comments[file.title] = file.comment
        }
        :save | :overwrite if has_edits or is_missing or file != known => {
          saved = Draft { ..shown, comment: comments[shown.title] }
          asks = not is_missing and file != saved and (file != known or file.title != shown.title)
          press(story, "s", if asks { "The file has changed" } else { "Saved." })
          if asks {
            story.type_text(if move is :overwrite { "o" } else { escape })
          }

          if not asks or move is :overwrite {
            (file, known, last_saved, is_missing) = (saved, saved, saved, false)
          }
        }
        :save | :overwrite => story.type_text("s")
      }

      if move is :retitle | :comment | :set_door_in_file | :write_back {
        write_file("show.plan", file.text())
        is_missing = false
      }

      scenarios.wait(1s)
      drawn = screen(story)
      on_disk: Draft? = if is_missing { none } else { file }
      expect read_file("show.plan") == on_disk?.text()
      expect drawn.contains("Draft {shown.title}")
      expect drawn.contains(["A two-way door", "leads east", "leads west"][shown.door])
      expect drawn.contains("s save") == (shown != known.plan())
      expect drawn.contains("u undo") == not history.is_empty()

      reasons = reasons_to_stay(shown != known.plan(), on_disk, last_saved)
      if reasons.is_empty() {
        if at == moves.size - 1 { expect quits_unasked(story) }
      } else {
        press(story, if at % 2 == 0 { "q" } else { ctrl_c }, three_answers)
        question = screen(story)
        for words in ["aren't saved", "is missing", "has changed"] {
          expect question.contains(words) == reasons.has(words)
        }

        press(story, escape, "q quit")
      }
    }
  })
}
