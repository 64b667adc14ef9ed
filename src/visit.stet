// What one visitor makes of the exhibition. It's all worked out afresh from his walk.
import ./exhibition { Exhibition, Idea }
import ./floor { Cell }
import ./reading { can_read, can_read_any }
import ./report { Report }
import ./story { Need, goes_wrong, is_given_away_at, is_introduced_at }
import ./traps { ends_in_door, has_way_out, shows_trap }

// Both are in the order that he met them, and an idea can be in both.
pub data Knowledge { introduced: Set<Idea> = Set(), given_away: Set<Idea> = Set() }

pub type Trouble =
  | unmet(Need)
  // It comes with the walk that the list has for this door, so that both give it the same name.
  | trapped(List<Cell>)

// What went wrong, and the index in the walk at which that first showed.
pub data Flag { trouble: Trouble, step: Size }

pub fn knowledge(exhibition: Exhibition, walk: [Cell]) -> Knowledge {
  claim every idea: Idea {
    result.introduced.has(idea) == any cell in walk { is_introduced_at(exhibition, idea, cell) }
  }

  claim every idea: Idea {
    result.given_away.has(idea) == any cell in walk { is_given_away_at(exhibition, idea, cell) }
  }

  var known = Knowledge {}
  for cell in walk { known.read_panels_at(exhibition, cell) }

  known
}

fn Knowledge.read_panels_at(edit self, exhibition: Exhibition, cell: Cell) {
  claim every idea: Idea {
    @introduced.has(idea)
      == ((old @introduced).has(idea) or is_introduced_at(exhibition, idea, cell))
  }

  claim every idea: Idea {
    @given_away.has(idea)
      == ((old @given_away).has(idea) or is_given_away_at(exhibition, idea, cell))
  }

  in_range = exhibition.panels_in_range(cell)
  @introduced.extend(in_range.flat_map(panel => panel.introduces))
  @given_away.extend(in_range.flat_map(panel => panel.gives_away))
}

// Returns everything that has gone wrong for him, earliest first.
pub fn flags(report: Report, walk: [Cell]) -> List<Flag> {
  proved require report.exhibition.floor.is_legal(walk)
  claim every flag in result { is_deserved(report, walk, flag) }
  claim flags_every_need(report.exhibition, walk, result)

  // Nobody who can't get out is told that nothing has gone wrong, and nobody else that he's
  // trapped.
  claim (any flag in result { flag.trouble is :trapped(_) })
    == not has_way_out(report.exhibition.floor, walk[walk.size - 1])

  var raised = need_flags(report.exhibition, walk)
  if trap_flag(report, walk) is some(flag) { raised.push(flag) }
  raised.sorted_by(flag => flag.step)
}

// Only his first step into a dead end matters, since there's no way back from it.
fn trap_flag(report: Report, walk: [Cell]) -> Flag? {
  proved require report.exhibition.floor.is_legal(walk)
  claim (result is none) == has_way_out(report.exhibition.floor, walk[walk.size - 1])
  claim if result is some(flag) {
    flag.trouble is :trapped(_) and is_deserved(report, walk, flag)
  }

  step = try walk.find_where(cell => report.dead_ends.has(cell))

  spec floor = report.exhibition.floor
  prove not has_way_out(floor, walk[walk.size - 1]) by {
    if has_way_out(floor, walk[walk.size - 1]) { traps.could_leave_earlier(floor, walk, step) }
  }

  prove shows_trap(floor, walk[..step + 1]) by {
    traps.can_leave_by(floor, walk[0])
    traps.only_a_one_way_door_traps(floor, walk[step - 1], walk[step])
  }

  Flag { trouble: :trapped(report.trap_at(walk[step])), step }
}

// Returns everything that baffled him or was spoiled for him.
fn need_flags(exhibition: Exhibition, walk: [Cell]) -> List<Flag> {
  claim every flag in result {
    flag.trouble is :unmet(need) and goes_wrong(exhibition, need, walk, flag.step)
  }

  claim flags_every_need(exhibition, walk, result)

  needs = story.needs(exhibition)
  var raised = List<Flag>()
  for done, need in needs {
    invariant every at in 0..done {
      every step in 0..walk.size {
        if goes_wrong(exhibition, needs[at], walk, step) {
          any flag in raised { flag.trouble == :unmet(needs[at]) }
        }
      }
    }

    if flag_for(exhibition, need, walk) is some(flag) { raised.push(flag) }
  }

  raised
}

// Only his first reading of a panel matters, since he never forgets anything.
fn flag_for(exhibition: Exhibition, need: Need, walk: [Cell]) -> Flag? {
  proved require story.is_need(exhibition, need)
  claim if result is some(flag) {
    flag.trouble == :unmet(need) and goes_wrong(exhibition, need, walk, flag.step)
  }

  claim if result is none {
    every step in 0..walk.size { not goes_wrong(exhibition, need, walk, step) }
  }

  mount = exhibition.panels[need.panel].mount
  step = try walk.find_where(cell => can_read(exhibition.floor, mount, cell))
  preparations = story.preparations(exhibition, need)
  if walk[..step].any(cell => can_read_any(exhibition.floor, preparations, cell)) { return none }
  Flag { trouble: :unmet(need), step }
}

// The rest of this file is the vocabulary of the claims.

// It went wrong at that very step. A trap is the one that the list has for the door he's in.
pub spec fn is_deserved(report: Report, walk: [Cell], flag: Flag) -> Bool {
  floor = report.exhibition.floor
  match flag.trouble {
    :unmet(need) => goes_wrong(report.exhibition, need, walk, flag.step)
    :trapped(listed) => flag.step < walk.size
      and shows_trap(floor, walk[..flag.step + 1])
      and report.findings.has(:trap(listed))
      and ends_in_door(floor, listed, walk[flag.step])
  }
}

pub spec fn flags_every_need(exhibition: Exhibition, walk: [Cell], raised: [Flag]) -> Bool {
  every need: Need {
    every step in 0..walk.size {
      if goes_wrong(exhibition, need, walk, step) {
        any flag in raised { flag.trouble == :unmet(need) }
      }
    }
  }
}
