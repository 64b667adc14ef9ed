// Reads the text of a plan. README.md describes the format.
import unicode
import ./exhibition { Exhibition }
import ./floor { Floor, Tile }

// `line` counts from 1, and is none for a mistake in the plan as a whole.
pub data PlanError { line: Size?, message: Text }

const tile_symbols: List<(Char, Tile)> = [
  (' ', :outside),
  ('#', :wall),
  ('.', :floor),
  ('*', :entrance),
  ('=', :exit),
  ('+', :door),
  ('^', :one_way(:north)),
  ('>', :one_way(:east)),
  ('v', :one_way(:south)),
  ('<', :one_way(:west)),
]

const byte_order_mark = "\u{feff}"

// What has been read so far.
type Reader {
  line: Size = 0,
  title: Text = "",
  map_line: Size? = none,
  is_in_map: Bool = false,
  rows: List<List<Tile>> = [],
}

pub fn parse(source: Str) -> Exhibition {
  var reader = Reader {}
  for index, line in source.trim_prefix(byte_order_mark).lines() {
    reader.line = index + 1
    if reader.is_in_map { reader.read_map_row(line) } else { reader.read_statement(line) }
  }

  reader.finish()
}

fn Reader.error(self, message: Str) -> PlanError { PlanError { line: @line, message } }

// Splits a line into its first word and the rest, without the spaces around them.
fn first_word(line: Str) -> (Str, Str) {
  trimmed = unicode.trim(line)
  end = trimmed.find_in(ascii_set(" \t")) else trimmed.size
  (trimmed[..end], unicode.trim(trimmed[end..]))
}

fn Reader.read_statement(edit self, line: Str) {
  (keyword, rest) = first_word(line)
  if keyword.is_empty() or keyword.starts_with("//") { return }
  match keyword {
    "title" => @title = rest
    "map" => @start_map(rest)
    else => fail @error("a line can't begin with '{keyword}'")
  }
}

fn Reader.start_map(edit self, rest: Str) {
  if not rest.is_empty() { fail @error("the map begins on the line after 'map'") }
  if @map_line is not none { fail @error("a plan has only one map") }
  (@map_line, @is_in_map) = (@line, true)
}

fn Reader.read_map_row(edit self, line: Str) {
  if unicode.trim(line) == "end" {
    @is_in_map = false
    return
  }

  var row = List<Tile>()
  for symbol in line.chars {
    known = tile_symbols.first_where(entry => entry.0 == symbol)
      else fail @error("'{symbol}' means nothing on a map")
    row.push(known.1)
  }

  @rows.push(row)
}

fn Reader.finish(take self) -> Exhibition {
  map_line = @map_line else fail PlanError { line: none, message: "there's no map" }
  if @is_in_map {
    fail PlanError { line: map_line, message: "this map has no 'end'" }
  }

  floor = Floor.new(@rows)
  if floor.entrances().is_empty() {
    fail PlanError { line: map_line, message: "this map has no entrance, which is drawn as *" }
  }

  Exhibition { title: @title, floor }
}
