// The plan's file: saving to it, reading it again, and not quitting with work that it doesn't
// have.
import io
import extra/term_ui as ui
import extra/tui
import ./exhibition { Exhibition }
import ./plan_file
import ./wording

const notice_time = 2s

type Prompt =
  | saved
  // A timer counts from the key that began it, so a slow reload would use up its own notice's time.
  // This lasts for one frame, and only then does that time start.
  | just_reloaded
  | reloaded
  | confirm_quit(FileTrouble?)
  | confirm_overwrite
  | confirm_reload
  | not_saved(Text)
  | not_reloaded(Text)

type ChangedElsewhere {}

// What has become of the file since this program last read or wrote it.
type FileTrouble = missing | unreadable(io.Error) | changed

// A text of the file, and the exhibition that it describes.
type Version { text: Text, exhibition: Exhibition }

pub type Document {
  path: Path,
  // What the file held when it was last read or written.
  saved: Frozen<Version>,
  // Whether that was written, so that a change to the file may have lost her work.
  has_saved: Bool = false,
  // What it held before each change to her words or walls, since undo can bring those back.
  earlier: List<Frozen<Version>> = [],
  // The saves that have failed since. The file may hold any of these instead, because a disk can
  // fail after the file has been replaced.
  unconfirmed: List<Frozen<Version>> = [],
  prompt: Prompt? = none,
  last_key_was_ctrl_c: Bool = false,
}

pub fn Document.new(path: Path, source: Str, exhibition: Exhibition) -> Document {
  claim identical(result.saved.exhibition, exhibition)

  Document { path, saved: Frozen.of(Version { text: source, exhibition }) }
}

fn Document.may_differ_from(self, current: Exhibition) -> Bool {
  saved = @saved.exhibition

  // The rooms' cells follow from the rest, and would be slow to compare at every key.
  current.title != saved.title
    or current.floor != saved.floor
    or current.rooms.named != saved.rooms.named
    or current.panels != saved.panels
    or not @unconfirmed.is_empty()
}

// Whether this is a text that the program has read or written, and `current` has all of its words.
// It may lack some once a reload has been undone.
fn Document.can_replace(self, bytes: [u8], current: Exhibition) -> Bool {
  ([@saved] + @unconfirmed).any(
    known => bytes == known.text.bytes and known.exhibition.can_become(current)
  )
}

// Returns the latest text that `current` is an arrangement of.
fn Document.source_of(self, current: Exhibition) -> Text {
  versions = @earlier + [@saved]
  versions.last_where(version => version.exhibition.can_become(current))?.text
    else panic("every plan began in the file")
}

fn Document.note_in_file(edit self, take latest: Frozen<Version>, was_written: Bool) {
  if not @saved.exhibition.can_become(latest.exhibition) { @earlier.push(@saved) }
  (@saved, @has_saved, @unconfirmed) = (latest, was_written, [])
}

fn read_file(path: Path) -> Text {
  // Reading a named pipe would wait for a writer, and meanwhile not even Ctrl-C would work.
  if io.stat(path) is some(found) and found.kind is not :file { fail io.error(path, :not_file) }
  io.read_text(path)
}

// This reads the whole file, so it's only for a key's handler.
fn Document.check_file(self) -> FileTrouble? {
  text = read_file(@path) catch error {
    return if error.reason is :missing { :missing } else { :unreadable(error) }
  }

  if text == @saved.text or @unconfirmed.any(tried => text == tried.text) { none } else { :changed }
}

// Returns what she has to be asked before quitting, if anything.
fn Document.quit_question(self, current: Exhibition) -> Prompt? {
  var trouble = @check_file()

  // Until she saves, a change to the file is only a rewrite of her own.
  if trouble is some(:changed) and not @has_saved { trouble = none }
  if @may_differ_from(current) or trouble is not none { :confirm_quit(trouble) } else { none }
}

// Handles the keys that save and quit, and draws any question that they lead to.
pub fn Document.show(edit self, current: Exhibition) {
  // It only saves the plan as it stands, when she asks, and only overwrites when she says to.
  claim before Document.write(document, written, overwrites) {
    identical(written, current)
      and if overwrites {
        document.prompt is some(:confirm_overwrite) and last ui.is_pressed(:char('o')) returned true
      } else {
        last ui.is_pressed(:char('s')) returned true
      }
  }

  // Unless she has just saved or chosen to discard, it only quits if she has no edits, and it has
  // just read the file and found there whatever she last saved.
  claim before ui.quit() {
    not (old self).may_differ_from(current)
        and current.title == (old @saved).exhibition.title
        and current.floor == (old @saved).exhibition.floor
        and current.rooms.named == (old @saved).exhibition.rooms.named
        and current.panels == (old @saved).exhibition.panels
        and any io.read_text(from, _) returned text {
          from == old @path and if old @has_saved { text == (old @saved).text }
        }
      or Document.write returned _
      or Document.ask_to_quit returned true and ui.is_pressed(:char('d')) returned true
  }

  // Nothing here but a save makes them count as saved, and no save is forgotten.
  claim Document.write returned _ or identical(@saved, old @saved)
  claim @has_saved == (old @has_saved or Document.write returned _)
  claim Document.write returned _ or every plan: Exhibition {
    if (old self).may_differ_from(plan) or Document.write failed io.Error(_) {
      @may_differ_from(plan)
    }
  }

  // The key always works, but its hint is how she can tell that she has unsaved edits.
  hint = if @may_differ_from(current) { "save" } else { "" }
  if ui.is_pressed(:char('s'), help: hint) { _ = @save_if_needed(current) }
  if ui.is_pressed(:char('q'), help: "quit") {
    if @quit_question(current) is some(question) { @prompt = question } else { ui.quit() }
  }

  // This sees every key, even while a dialog is open.
  ui.intercept_keys(event => @holds_back_ctrl_c(event, current))

  match copy @prompt {
    none | some(:confirm_reload) => {}  // offer_reload asks that.
    some(:saved) => @show_notice("Saved.", current)
    some(:just_reloaded) => @show_notice("Reloaded.", current, time: 1ms, next: :reloaded)
    some(:reloaded) => @show_notice("Reloaded.", current)
    some(:confirm_quit(trouble)) => if @ask_to_quit(current, trouble) { ui.quit() }
    some(:confirm_overwrite) => ui.dialog("overwrite", "The file has changed", () => {
      ui.text("It was changed elsewhere after it was opened here. Saving would undo that.\n")
      if ui.is_pressed(:char('o'), help: "overwrite it") { @save(current, overwrites: true) }
      @offer_to_go_back()
    })
    some(:not_saved(reason)) => @show_failure("Not saved", reason)
    some(:not_reloaded(reason)) => @show_failure("Not reloaded", reason)
  }
}

// Returns true if the key is a Ctrl-C that has to ask first. One that gets through quits.
fn Document.holds_back_ctrl_c(edit self, event: tui.Event, current: Exhibition) -> Bool {
  claim @last_key_was_ctrl_c == (event is :key(:char('c'), :ctrl))
  claim if result { @prompt is some(:confirm_quit(_)) }
  claim if event is :key(:char('c'), :ctrl) and not result {
    old @last_key_was_ctrl_c
      or not @may_differ_from(current) and any io.read_text(from, _) returned text {
        from == @path and if @has_saved { text == @saved.text }
      }
  }

  was_warned = replace(edit @last_key_was_ctrl_c, event is :key(:char('c'), :ctrl))
  if was_warned or not @last_key_was_ctrl_c { return false }
  @prompt = @quit_question(current)
  @prompt is not none
}

// Says that the plan and the file agree, until the next edit or for a little while.
fn Document.show_notice(
  edit self,
  text: Str,
  current: Exhibition,
  time: Duration = notice_time,
  next: Prompt? = none,
) {
  ui.overlay(:bottom_right, () => ui.label("{text} ", style: wording.good))
  if @may_differ_from(current) { @prompt = none } else if ui.after(text, time) { @prompt = next }
}

fn Document.show_failure(edit self, title: Str, reason: Str) {
  ui.dialog("failed", title, () => {
    ui.text("{reason}\n")
    @offer_to_go_back()
  })
}

// Returns true once the file has her work, or she has chosen to discard it.
fn Document.ask_to_quit(edit self, current: Exhibition, trouble: FileTrouble?) -> Bool {
  proved require @prompt is some(:confirm_quit(_))

  var may_quit = false
  title = if @may_differ_from(current) { "Your changes aren't saved" } else { "Before you quit" }
  ui.dialog("quit", title, () => {
    match trouble {
      some(:missing) => ui.text("The file is missing. Saving makes it again.\n")
      some(:unreadable(error)) => ui.text("The file can't be read:\n{error}\n")
      some(:changed) =>
        ui.text("The file has changed since you saved, so it may have lost your work.\n")
      none => {}
    }

    if not @unconfirmed.is_empty() {
      ui.text(
        "A save failed, so the file may hold what you tried to save, or what it held before.\n"
      )
    }

    if @last_key_was_ctrl_c {
      ui.text("Another Ctrl-C will quit without saving.\n", style: wording.warning)
    }

    if ui.is_pressed(:char('s'), help: "save and quit") { may_quit = @save_if_needed(current) }
    if ui.is_pressed(:char('d'), help: "discard") { may_quit = true }
    @offer_to_go_back()
  })

  may_quit
}

// Handles the key that reloads, and its question. Returns the file's plan when it has been read.
pub fn Document.offer_reload(edit self, current: Exhibition) -> Exhibition? {
  claim never uses files except [files.read]

  // It only reads at f, or at d once she has been asked. It doesn't drop her edits without that.
  claim before Document.read(_) {
    ui.is_pressed(:char('f')) returned true and not (old self).may_differ_from(current)
      or Document.ask_to_reload returned true and ui.is_pressed(:char('d')) returned true
  }

  // It returns what was read, which then counts as saved. Otherwise only the prompt changes.
  claim match result {
    some(latest) => latest.is_well_hung()
      and not @may_differ_from(latest)
      and not @has_saved
      and last Document.read returned plan
      and identical(plan, latest)
    none => identical(self, Document { ..old self, prompt: @prompt })
  }

  if ui.is_pressed(:char('f')) {
    if not @may_differ_from(current) { return @reload() }
    @prompt = :confirm_reload
  }

  if @prompt is some(:confirm_reload) and @ask_to_reload() { @reload() } else { none }
}

pub fn Document.has_reload_dialog(self) -> Bool {
  @prompt is some(:confirm_reload | :not_reloaded(_))
}

// Returns true once she has chosen to discard her edits.
fn Document.ask_to_reload(edit self) -> Bool {
  var discards = false
  ui.dialog("reload", "Your changes aren't saved", () => {
    ui.text("Reloading would replace them with what the file has now.\n")
    discards = ui.is_pressed(:char('d'), help: "discard and reload")
    @offer_to_go_back()
  })

  discards
}

fn Document.reload(edit self) -> Exhibition? {
  latest = @read() catch e {
    @prompt = :not_reloaded(match e {
      plan_file.PlanError(error) => {
        place = if error.line is some(line) { "on line {line}" } else { "in the file" }
        "There's a mistake {place}:\n{error.message}."
      }
      io.Error(error) => "The file can't be read:\n{error}"
    })

    return none
  }

  @prompt = :just_reloaded
  latest
}

fn Document.read(edit self) -> Exhibition {
  claim if succeeds {
    result.is_well_hung() and not @may_differ_from(result) and not @has_saved
  }

  claim if succeeds { identical(plan_file.parse(@saved.text), result) }
  claim if succeeds {
    any io.read_text(from, _) returned text { from == @path and text == @saved.text }
  }

  claim if fails { identical(self, old self) }

  text = read_file(@path)
  latest = plan_file.parse(text)
  @note_in_file(Frozen.of(Version { text, exhibition: latest }), was_written: false)
  latest
}

fn Document.offer_to_go_back(edit self) {
  if ui.is_pressed(:escape, help: "go back") { @prompt = none }
  ui.key_help()
}

// Returns true if the file now has the plan.
fn Document.save_if_needed(edit self, current: Exhibition) -> Bool {
  if not @may_differ_from(current) {
    trouble = @check_file() else return true

    // A save would fail too, and leave the plan counting as unsaved. One that's only in the wrong
    // encoding can be overwritten like any other.
    if trouble is :unreadable(error) and error.reason is not :not_utf8 {
      @prompt = :not_saved("{error}")
      return false
    }
  }

  @save(current, overwrites: false)
  @prompt is some(:saved)
}

fn Document.save(edit self, current: Exhibition, overwrites: Bool) {
  @write(current, overwrites) catch e {
    @prompt = match e {
      ChangedElsewhere(_) => :confirm_overwrite
      plan_file.PlanError(error) =>
        :not_saved("This arrangement can't be written: {error.message}.")
      io.Error(error) => :not_saved("{error}")
    }

    return
  }

  @prompt = :saved
}

fn Document.write(edit self, current: Exhibition, overwrites: Bool) {
  // The edits only count as saved once the file has them.
  claim if succeeds {
    io.update returned _ and @saved.exhibition == current and @has_saved
  }

  claim if fails {
    identical(@saved, old @saved)
      and identical(@earlier, old @earlier)
      and @has_saved == old @has_saved
  }

  // If the disk fails, there's no telling what the file holds, so no plan counts as saved.
  claim if fails io.Error(_) {
    every plan: Exhibition { @may_differ_from(plan) }
  }

  claim if succeeds { plan_file.parse(@saved.text) == current }

  text = plan_file.rewrite(@source_of(current), current)
  written = Frozen.of(Version { text, exhibition: current })
  io.update(@path, wait: 5s, on_disk => {
    if not overwrites
        and on_disk is some(bytes)
        and not @can_replace(bytes, current)
        and bytes != text.bytes {
      fail ChangedElsewhere {}
    }

    copy text.bytes
  }) catch io.Error(error) {
    @unconfirmed.push(written)
    fail error
  }

  @note_in_file(written, was_written: true)
}
