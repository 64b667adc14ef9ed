// Plans, and pieces of them, that the tests of several modules share. sketches.tests has the random
// ones.
pub const sample: Str = embed "../plans/marigold.plan"

pub const corridor = "title Corridor\nmap\n#######\n*..>..*\n#######\nend"

pub const mystery = """
  range 1
  panel A faces south: Who did it?
    assumes the murder
    text Nobody saw a thing.
  panel B faces south
    introduces the murder
  panel C faces south
    gives away the butler
  map
  #A#B#C#
  *......
  end
  """

pub const two_traps_deep = "room 1: Hall\nmap\n##########\n*1..>..>.#\n##########\nend"

pub const a_assumes = "panel A faces south\nassumes the murder"

pub const hairpin_in_a_hall = """
  range 1
  room 1: Hall
  map
  #######
  *.1...#
  ##A#B.#
  =.....#
  #######
  end
  panel A faces south
    introduces the murder
  panel B faces north
    assumes the murder
  """

pub const annex = """
  title Annex
  range 1
  map
  ##A###B##
  *...<...#
  #########
  end
  panel A faces south: A body is found
    introduces the murder
  panel B faces south: The verdict
    assumes the murder
  """

pub fn numbered_words(count: Size) -> List<Text> { List.filled_by(count, at => "word{at + 1}") }

pub fn edited_sample() -> Text { sample.replace("#...+.......+", "#...<.......+") }
