// The plan's file: what it's known to hold, whether her work is safe there, and how it's saved and
// read again. file_view.stet has the keys and the questions.
import io
import ./exhibition { Exhibition }
import ./plan_file

// A text of the file, and the exhibition that it describes.
pub data Version { text: Text, exhibition: Exhibition }

pub type Document {
  pub readonly path: Path,
  // What the file held when it was last read or written.
  pub readonly last_known: Frozen<Version>,
  // Whether that was written, so that a change to the file may have lost her work.
  pub readonly was_written: Bool = false,
  // What it held before each change to her words or walls, since undo can bring those back.
  earlier: List<Frozen<Version>> = [],
  // The saves that have failed since. The file may hold any of these instead, because a disk can
  // fail after the file has been replaced.
  failed_saves: List<Frozen<Version>> = [],
}

// What has become of the file since this program last read or wrote it.
pub type FileTrouble = missing | unreadable(io.Error) | changed

// Why quitting now could lose her work.
pub data Danger { is_unsaved: Bool, has_failed_save: Bool, trouble: FileTrouble? }

// A save was refused, since it would have lost something that only the file has.
pub type ChangedElsewhere {}

pub fn Document.new(path: Path, source: Str, exhibition: Exhibition) -> Document {
  claim identical(result.last_known.exhibition, exhibition)

  Document { path, last_known: Frozen.of(Version { text: source, exhibition }) }
}

// Whether the file may lack this plan, even if nothing else has touched it.
pub fn Document.is_unsaved(self, current: Exhibition) -> Bool {
  known = @last_known.exhibition

  // The rooms' cells follow from the rest, and would be slow to compare at every key.
  current.title != known.title
    or current.floor != known.floor
    or current.rooms.named != known.rooms.named
    or current.panels != known.panels
    or not @failed_saves.is_empty()
}

// Returns none if her work is safe. This reads the whole file, so it's only for a key's handler.
pub fn Document.danger_in_quitting(self, current: Exhibition) -> Danger? {
  claim if result is none { @is_found_safe(current) }

  var trouble = @check_file()

  // Until she saves, a change to the file is only a rewrite of her own.
  if trouble is some(:changed) and not @was_written { trouble = none }
  is_unsaved = @is_unsaved(current)
  if not is_unsaved and trouble is none { return none }
  Danger { is_unsaved, has_failed_save: not @failed_saves.is_empty(), trouble }
}

fn Document.check_file(self) -> FileTrouble? {
  text = read_file(@path) catch error {
    return if error.reason is :missing { :missing } else { :unreadable(error) }
  }

  if @recognize(text.bytes) is none { :changed } else { none }
}

// Returns the version that the file holds, or none if it has been changed elsewhere.
fn Document.recognize(self, contents: [u8]) -> Frozen<Version>? {
  if contents == @last_known.text.bytes { return @last_known }
  @failed_saves.first_where(tried => contents == tried.text.bytes)
}

fn read_file(path: Path) -> Text {
  // Reading a named pipe would wait for a writer, and meanwhile not even Ctrl-C would work.
  if io.stat(path) is some(found) and found.kind is not :file { fail io.error(path, :not_file) }
  io.read_text(path)
}

// Whether there's anything to write. Even with no edits, the file may have lost the plan.
pub fn Document.needs_writing(self, current: Exhibition) -> Bool {
  if @is_unsaved(current) { return true }
  trouble = @check_file() else return false

  // Writing would fail too, and leave the plan counting as unsaved. A file that's only in the wrong
  // encoding can be overwritten like any other.
  if trouble is :unreadable(error) and error.reason is not :not_utf8 { fail error }
  true
}

pub fn Document.write(edit self, current: Exhibition, overwrites: Bool) {
  // The edits only count as saved once the file has them.
  claim if succeeds {
    io.update returned _ and @last_known.exhibition == current and @was_written
  }

  claim if fails {
    identical(@last_known, old @last_known)
      and identical(@earlier, old @earlier)
      and @was_written == old @was_written
  }

  // If the disk fails, there's no telling what the file holds, so no plan counts as saved.
  claim if fails io.Error(_) {
    every plan: Exhibition { @is_unsaved(plan) }
  }

  claim if succeeds { plan_file.parse(@last_known.text) == current }

  text = plan_file.rewrite(@source_of(current), current)
  written = Frozen.of(Version { text, exhibition: current })
  io.update(@path, wait: 5s, on_disk => {
    if not overwrites and on_disk is some(contents) and not @can_replace(contents, written.value) {
      fail ChangedElsewhere {}
    }

    copy text.bytes
  }) catch io.Error(error) {
    @failed_saves.push(written)
    fail error
  }

  @note_in_file(written, was_written: true)
}

// Whether writing over these contents loses nothing of hers. It isn't enough that they're
// unchanged, which is all that `check_file` asks: once she has undone a reload, only the file has
// her rewrite.
fn Document.can_replace(self, contents: [u8], replacement: Version) -> Bool {
  contents == replacement.text.bytes
    or @recognize(contents) is some(known) and known.exhibition.can_become(replacement.exhibition)
}

// Returns the latest text that `current` is an arrangement of.
fn Document.source_of(self, current: Exhibition) -> Text {
  versions = @earlier + [@last_known]
  versions.last_where(version => version.exhibition.can_become(current))?.text
    else panic("every plan began in the file")
}

pub fn Document.read(edit self) -> Exhibition {
  claim if succeeds {
    result.is_well_hung() and not @is_unsaved(result) and not @was_written
  }

  claim if succeeds { identical(plan_file.parse(@last_known.text), result) }
  claim if succeeds {
    any io.read_text(from, _) returned text { from == @path and text == @last_known.text }
  }

  claim if fails { identical(self, old self) }

  text = read_file(@path)
  latest = plan_file.parse(text)
  @note_in_file(Frozen.of(Version { text, exhibition: latest }), was_written: false)
  latest
}

fn Document.note_in_file(edit self, take latest: Frozen<Version>, was_written: Bool) {
  if not @last_known.exhibition.can_become(latest.exhibition) { @earlier.push(@last_known) }
  (@last_known, @was_written, @failed_saves) = (latest, was_written, [])
}

// The rest of this file is the vocabulary of the claims.

// She has no edits, and the file has just been read and had whatever she last saved.
pub spec fn Document.is_found_safe(self, current: Exhibition) -> Bool {
  not @is_unsaved(current)
    and current.title == @last_known.exhibition.title
    and current.floor == @last_known.exhibition.floor
    and current.rooms.named == @last_known.exhibition.rooms.named
    and current.panels == @last_known.exhibition.panels
    and any io.read_text(from, _) returned text {
      from == @path and if @was_written { text == @last_known.text }
    }
}
