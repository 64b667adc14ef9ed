// The keys that reload, save and quit, and the questions and notices that they lead to.
import io
import extra/term_ui as ui
import extra/tui
import ./document { ChangedElsewhere, Danger, Document }
import ./exhibition { Exhibition }
import ./plan_file
import ./wording

const notice_time = 2s

type Prompt =
  | saved
  // A timer counts from the key that began it, so a slow reload would use up its own notice's time.
  // This lasts for one frame, and only then does that time start.
  | just_reloaded
  | reloaded
  | confirm_quit(Danger)
  | confirm_overwrite
  | confirm_reload
  | not_saved(Text)
  | not_reloaded(Text)

// There's one prompt at a time, so a new one takes the place of the last.
pub type FileView { prompt: Prompt? = none, last_key_was_ctrl_c: Bool = false }

pub fn FileView.new() -> FileView { FileView {} }

// Handles the keys, and draws the prompt. Returns true when the plan is to be reloaded, which is
// left to the caller since it replaces `current`.
pub fn FileView.show(edit self, edit document: Document, current: Exhibition) -> Bool {
  // It only saves the plan as it stands, when she asks, and only overwrites when she says to.
  claim before Document.write(_, written, overwrites) {
    identical(written, current)
      and if overwrites {
        FileView.ask_to_overwrite returned true and last ui.is_pressed(:char('o')) returned true
      } else {
        last ui.is_pressed(:char('s')) returned true
      }
  }

  // It only quits if her work is safe, or she has just saved it or chosen to discard it.
  claim before ui.quit() {
    (old document).is_found_safe(current)
      or Document.write returned _
      or FileView.ask_to_quit returned true and ui.is_pressed(:char('d')) returned true
  }

  // It only reloads at f, or at d once she has been asked. It doesn't drop her edits without that.
  claim if result {
    ui.is_pressed(:char('f')) returned true and not (old document).is_unsaved(current)
      or FileView.ask_to_reload returned true and ui.is_pressed(:char('d')) returned true
  }

  // Nothing here but a save makes her edits count as saved, and no save is forgotten.
  claim Document.write called or identical(document, old document)
  claim Document.write returned _ or identical(document.last_known, old document.last_known)
  claim document.was_written == (old document.was_written or Document.write returned _)
  claim Document.write returned _ or every plan: Exhibition {
    if (old document).is_unsaved(plan) or Document.write failed io.Error(_) {
      document.is_unsaved(plan)
    }
  }

  var reloads = false
  if ui.is_pressed(:char('f')) {
    if document.is_unsaved(current) { @prompt = :confirm_reload } else { reloads = true }
  }

  // The key always works, but its hint is how she can tell that she has unsaved edits.
  hint = if document.is_unsaved(current) { "save" } else { "" }
  if ui.is_pressed(:char('s'), help: hint) { _ = @save(edit document, current) }
  if ui.is_pressed(:char('q'), help: "quit") and not @holds_back_quitting(document, current) {
    ui.quit()
  }

  // This sees every key, even while a dialog is open.
  ui.intercept_keys(event => @holds_back_ctrl_c(event, document, current))

  // A notice says that the plan and the file agree, so an edit ends it.
  if @prompt is some(:saved | :just_reloaded | :reloaded) and document.is_unsaved(current) {
    @prompt = none
  }

  match copy @prompt {
    none => {}
    some(:saved) => @show_notice("Saved.")
    some(:just_reloaded) => @show_notice("Reloaded.", time: 1ms, next: :reloaded)
    some(:reloaded) => @show_notice("Reloaded.")
    some(:confirm_quit(danger)) => if @ask_to_quit(edit document, current, danger) { ui.quit() }
    some(:confirm_overwrite) => if @ask_to_overwrite() {
      _ = @save(edit document, current, overwrites: true)
    }
    some(:confirm_reload) => if @ask_to_reload() { reloads = true }
    some(:not_saved(reason)) => @show_failure("Not saved", reason)
    some(:not_reloaded(reason)) => @show_failure("Not reloaded", reason)
  }

  reloads
}

pub fn FileView.has_reload_dialog(self) -> Bool {
  @prompt is some(:confirm_reload | :not_reloaded(_))
}

// Returns the plan that the file has now, or else tells her why it can't.
pub fn FileView.reload(edit self, edit document: Document) -> Exhibition? {
  claim never uses files except [files.read]

  // It returns what was read, which then counts as saved. Otherwise only the prompt changes.
  claim match result {
    some(latest) => latest.is_well_hung()
      and not document.is_unsaved(latest)
      and not document.was_written
      and last Document.read returned plan
      and identical(plan, latest)
    none => identical(document, old document)
      and identical(self, FileView { ..old self, prompt: @prompt })
  }

  latest = document.read() catch e {
    @prompt = :not_reloaded(match e {
      plan_file.PlanError(error) => {
        place = if error.line is some(line) { "on line {line}" } else { "in the file" }
        "There's a mistake {place}:\n{error.message}."
      }
      io.Error(error) => "The file can't be read:\n{error}"
    })

    return none
  }

  @prompt = :just_reloaded
  latest
}

// Returns true if the file now has the plan. Otherwise it tells her why not.
fn FileView.save(
  edit self,
  edit document: Document,
  current: Exhibition,
  overwrites: Bool = false,
) -> Bool {
  {
    if not overwrites and not document.needs_writing(current) { return true }
    document.write(current, overwrites)
  } catch e {
    @prompt = match e {
      ChangedElsewhere(_) => :confirm_overwrite
      plan_file.PlanError(error) =>
        :not_saved("This arrangement can't be written: {error.message}.")
      io.Error(error) => :not_saved("{error}")
    }

    return false
  }

  @prompt = :saved
  true
}

// Returns true if she has to be asked first, and puts up the question.
fn FileView.holds_back_quitting(edit self, document: Document, current: Exhibition) -> Bool {
  @prompt = :confirm_quit(document.danger_in_quitting(current) else return false)
  true
}

// Returns true if the key is a Ctrl-C that has to ask first. One that gets through quits.
fn FileView.holds_back_ctrl_c(
  edit self,
  event: tui.Event,
  document: Document,
  current: Exhibition,
) -> Bool {
  claim @last_key_was_ctrl_c == (event is :key(:char('c'), :ctrl))
  claim if result { @prompt is some(:confirm_quit(_)) }
  claim if event is :key(:char('c'), :ctrl) and not result {
    old @last_key_was_ctrl_c or document.is_found_safe(current)
  }

  was_warned = replace(edit @last_key_was_ctrl_c, event is :key(:char('c'), :ctrl))
  @last_key_was_ctrl_c and not was_warned and @holds_back_quitting(document, current)
}

// Returns true once the file has her work, or she has chosen to discard it.
fn FileView.ask_to_quit(
  edit self,
  edit document: Document,
  current: Exhibition,
  danger: Danger,
) -> Bool {
  proved require @prompt is some(:confirm_quit(_))

  var may_quit = false
  title = if danger.is_unsaved { "Your changes aren't saved" } else { "Before you quit" }
  ui.dialog("quit", title, () => {
    match danger.trouble {
      some(:missing) => ui.text("The file is missing. Saving makes it again.\n")
      some(:unreadable(error)) => ui.text("The file can't be read:\n{error}\n")
      some(:changed) =>
        ui.text("The file has changed since you saved, so it may have lost your work.\n")
      none => {}
    }

    if danger.has_failed_save {
      ui.text(
        "A save failed, so the file may hold what you tried to save, or what it held before.\n"
      )
    }

    if @last_key_was_ctrl_c {
      ui.text("Another Ctrl-C will quit without saving.\n", style: wording.warning)
    }

    if ui.is_pressed(:char('s'), help: "save and quit") { may_quit = @save(edit document, current) }
    if ui.is_pressed(:char('d'), help: "discard") { may_quit = true }
    @offer_to_go_back()
  })

  may_quit
}

// Returns true once she has chosen to overwrite the file.
fn FileView.ask_to_overwrite(edit self) -> Bool {
  proved require @prompt is some(:confirm_overwrite)

  var overwrites = false
  ui.dialog("overwrite", "The file has changed", () => {
    ui.text("It was changed elsewhere after it was opened here. Saving would undo that.\n")
    overwrites = ui.is_pressed(:char('o'), help: "overwrite it")
    @offer_to_go_back()
  })

  overwrites
}

// Returns true once she has chosen to discard her edits.
fn FileView.ask_to_reload(edit self) -> Bool {
  var discards = false
  ui.dialog("reload", "Your changes aren't saved", () => {
    ui.text("Reloading would replace them with what the file has now.\n")
    discards = ui.is_pressed(:char('d'), help: "discard and reload")
    @offer_to_go_back()
  })

  discards
}

fn FileView.show_failure(edit self, title: Str, reason: Str) {
  ui.dialog("failed", title, () => {
    ui.text("{reason}\n")
    @offer_to_go_back()
  })
}

fn FileView.offer_to_go_back(edit self) {
  if ui.is_pressed(:escape, help: "go back") { @prompt = none }
  ui.key_help()
}

fn FileView.show_notice(edit self, text: Str, time: Duration = notice_time, next: Prompt? = none) {
  ui.overlay(:bottom_right, () => ui.label("{text} ", style: wording.good))
  if ui.after(text, time) { @prompt = next }
}
