// What one visitor makes of the exhibition. It's all worked out afresh from his walk.
import ./exhibition { Exhibition, Idea }
import ./floor { Cell }
import ./reading { can_read, can_read_any }
import ./story { Need, goes_wrong, is_given_away_at, is_introduced_at }
import ./traps { has_way_out }

// Both are in the order that he met them, and an idea can be in both.
pub data Knowledge { introduced: Set<Idea> = Set(), given_away: Set<Idea> = Set() }

// A need that wasn't met, and the index in the walk at which that first showed.
pub data Flag { need: Need, step: Size }

pub fn knowledge(exhibition: Exhibition, walk: [Cell]) -> Knowledge {
  claim every idea: Idea {
    result.introduced.has(idea) == any cell in walk { is_introduced_at(exhibition, idea, cell) }
  }

  claim every idea: Idea {
    result.given_away.has(idea) == any cell in walk { is_given_away_at(exhibition, idea, cell) }
  }

  var known = Knowledge {}
  for cell in walk { known.read_panels_at(exhibition, cell) }

  known
}

fn Knowledge.read_panels_at(edit self, exhibition: Exhibition, cell: Cell) {
  claim every idea: Idea {
    @introduced.has(idea)
      == ((old @introduced).has(idea) or is_introduced_at(exhibition, idea, cell))
  }

  claim every idea: Idea {
    @given_away.has(idea)
      == ((old @given_away).has(idea) or is_given_away_at(exhibition, idea, cell))
  }

  in_range = exhibition.panels_in_range(cell)
  @introduced.extend(in_range.flat_map(panel => panel.introduces))
  @given_away.extend(in_range.flat_map(panel => panel.gives_away))
}

// Returns everything that baffled him or was spoiled for him, earliest first.
pub fn flags(exhibition: Exhibition, walk: [Cell]) -> List<Flag> {
  claim every flag in result { goes_wrong(exhibition, flag.need, walk, flag.step) }
  claim every need: Need {
    every step in 0..walk.size {
      if goes_wrong(exhibition, need, walk, step) {
        any flag in result { flag.need == need }
      }
    }
  }

  // Nobody who can't get out is told that nothing has gone wrong.
  claim if exhibition.floor.is_legal(walk) and result.is_empty() {
    has_way_out(exhibition.floor, walk[walk.size - 1])
  }

  needs = story.needs(exhibition)
  var raised = List<Flag>()
  for done, need in needs {
    invariant every at in 0..done {
      every step in 0..walk.size {
        if goes_wrong(exhibition, needs[at], walk, step) {
          any flag in raised { flag.need == needs[at] }
        }
      }
    }

    if flag_for(exhibition, need, walk) is some(flag) { raised.push(flag) }
  }

  raised.sorted_by(flag => flag.step)
}

// Only his first reading of a panel matters, since he never forgets anything.
fn flag_for(exhibition: Exhibition, need: Need, walk: [Cell]) -> Flag? {
  proved require story.is_need(exhibition, need)
  claim if result is some(flag) {
    flag.need == need and goes_wrong(exhibition, need, walk, flag.step)
  }

  claim if result is none {
    every step in 0..walk.size { not goes_wrong(exhibition, need, walk, step) }
  }

  mount = exhibition.panels[need.panel].mount
  step = try walk.find_where(cell => can_read(exhibition.floor, mount, cell))
  preparations = story.preparations(exhibition, need)
  if walk[..step].any(cell => can_read_any(exhibition.floor, preparations, cell)) { return none }
  Flag { need, step }
}
