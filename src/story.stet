// What panels ask of a visitor, and what it means for a walk to tell the story out of order.
import ./exhibition { Exhibition, Idea, Panel }
import ./floor { Cell }
import ./reading { Mount, can_read }

// A panel that assumes an idea may baffle a visitor, and one that gives it away may spoil it.
pub type Risk = baffles | spoils

// What a panel may do for an idea. It tells one if it either introduces it or gives it away.
pub type Role = introduce | tell

// A panel, by its index, needs the visitor to have met this idea already.
pub data Need { panel: Size, idea: Idea, risk: Risk }

pub fn needs(exhibition: Exhibition) -> List<Need> {
  claim every need: Need { result.has(need) == is_need(exhibition, need) }
  claim result == needs_before(exhibition, exhibition.panels.size)

  var found = List<Need>()
  for index, panel in exhibition.panels {
    invariant found == needs_before(exhibition, index)
    invariant every need: Need {
      found.has(need) == (need.panel < index and is_need(exhibition, need))
    }

    found.extend(needs_for(index, panel.assumes, :baffles))
    found.extend(needs_for(index, panel.gives_away, :spoils))
  }

  found
}

fn needs_for(panel: Size, ideas: [Idea], risk: Risk) -> List<Need> {
  claim every need: Need {
    result.has(need) == (need.panel == panel and need.risk == risk and ideas.has(need.idea))
  }

  ideas.map(idea => Need { panel, idea, risk })
}

// Returns each idea that some panel assumes or gives away.
pub fn needed_ideas(exhibition: Exhibition) -> Set<Idea> {
  claim every idea: Idea {
    result.has(idea) == any need in needs(exhibition) { need.idea == idea }
  }

  Set.of(needs(exhibition).map(need => need.idea))
}

// A give-away tells him enough not to be baffled, but only an introduction makes another give-away
// harmless.
pub table Risk.prevented_by(self) -> Role {
  :baffles => :tell
  :spoils  => :introduce
}

// Returns the indexes of the panels that introduce the idea, or that tell it, in the file's order.
pub fn panels_that(exhibition: Exhibition, role: Role, idea: Idea) -> List<Size> {
  claim are_panels_that(exhibition, role, idea, result)

  var found = List<Size>()
  for index, panel in exhibition.panels {
    if panel.introduces.has(idea) or role is :tell and panel.gives_away.has(idea) {
      found.push(index)
    }
  }

  found
}

// Returns where those panels hang.
pub fn mounts_that(exhibition: Exhibition, role: Role, idea: Idea) -> List<Mount> {
  claim every cell: Cell {
    reading.can_read_any(exhibition.floor, result, cell) == is_met_at(exhibition, role, idea, cell)
  }

  panels_that(exhibition, role, idea).map(index => exhibition.panels[index].mount)
}

// Returns the panels that would meet the need, if the visitor read any of them first.
pub fn preparations(exhibition: Exhibition, need: Need) -> List<Mount> {
  claim every cell: Cell {
    reading.can_read_any(exhibition.floor, result, cell) == prepares_at(exhibition, need, cell)
  }

  mounts_that(exhibition, need.risk.prevented_by(), need.idea)
}

// The rest of this file is the vocabulary of the claims.

pub spec fn is_need(exhibition: Exhibition, need: Need) -> Bool {
  need.panel < exhibition.panels.size and match need.risk {
    :baffles => exhibition.panels[need.panel].assumes.has(need.idea)
    :spoils => exhibition.panels[need.panel].gives_away.has(need.idea)
  }
}

// The needs of this many panels, in the file's order.
pub spec fn needs_before(exhibition: Exhibition, count: Int) -> [Need] {
  if not 0 < count <= exhibition.panels.size { return [] }
  panel = exhibition.panels[count - 1]
  needs_before(exhibition, count - 1)
    + panel.assumes.map(idea => Need { panel: count - 1, idea, risk: :baffles })
    + panel.gives_away.map(idea => Need { panel: count - 1, idea, risk: :spoils })
}

spec fn has_role(panel: Panel, role: Role, idea: Idea) -> Bool {
  match role {
    :introduce => panel.introduces.has(idea)
    :tell => panel.introduces.has(idea) or panel.gives_away.has(idea)
  }
}

pub spec fn are_panels_that(exhibition: Exhibition, role: Role, idea: Idea, group: [Size]) -> Bool {
  opaque
  every index: Size {
    group.has(index)
      == (index < exhibition.panels.size and has_role(exhibition.panels[index], role, idea))
  }
}

pub spec fn is_introduced_at(exhibition: Exhibition, idea: Idea, cell: Cell) -> Bool {
  any panel in exhibition.panels {
    panel.introduces.has(idea) and can_read(exhibition.floor, panel.mount, cell)
  }
}

pub spec fn is_given_away_at(exhibition: Exhibition, idea: Idea, cell: Cell) -> Bool {
  any panel in exhibition.panels {
    panel.gives_away.has(idea) and can_read(exhibition.floor, panel.mount, cell)
  }
}

pub spec fn is_met_at(exhibition: Exhibition, role: Role, idea: Idea, cell: Cell) -> Bool {
  is_introduced_at(exhibition, idea, cell)
    or role is :tell and is_given_away_at(exhibition, idea, cell)
}

pub spec fn prepares_at(exhibition: Exhibition, need: Need, cell: Cell) -> Bool {
  match need.risk {
    :baffles =>
      is_introduced_at(exhibition, need.idea, cell) or is_given_away_at(exhibition, need.idea, cell)
    :spoils => is_introduced_at(exhibition, need.idea, cell)
  }
}

// At this step the visitor reads the needy panel, and no earlier step has prepared him for it.
pub spec fn goes_wrong(exhibition: Exhibition, need: Need, walk: [Cell], step: Int) -> Bool {
  is_need(exhibition, need)
    and 0 <= step < walk.size
    and can_read(exhibition.floor, exhibition.panels[need.panel].mount, walk[step])
    and every earlier in 0..step { not prepares_at(exhibition, need, walk[earlier]) }
}

// The walk is legal, and ends at the step where the need goes unmet.
pub spec fn shows_problem(exhibition: Exhibition, need: Need, walk: [Cell]) -> Bool {
  exhibition.floor.is_legal(walk) and goes_wrong(exhibition, need, walk, walk.size - 1)
}

// The walk is legal, and ends in range of the panel that has this index.
pub spec fn reaches_panel(exhibition: Exhibition, panel: Size, walk: [Cell]) -> Bool {
  panel < exhibition.panels.size
    and exhibition.floor.is_legal(walk)
    and can_read(exhibition.floor, exhibition.panels[panel].mount, walk[walk.size - 1])
}

pub spec fn bypasses_introduction(exhibition: Exhibition, need: Need, walk: [Cell]) -> Bool {
  reaches_panel(exhibition, need.panel, walk) and every earlier in 0..walk.size - 1 {
    not is_introduced_at(exhibition, need.idea, walk[earlier])
  }
}

pub spec fn is_in_reach(exhibition: Exhibition, panel: Size) -> Bool {
  any walk: List<Cell> { reaches_panel(exhibition, panel, walk) }
}

pub spec fn can_bypass_introduction(exhibition: Exhibition, need: Need) -> Bool {
  any walk: List<Cell> { bypasses_introduction(exhibition, need, walk) }
}

pub spec fn can_go_wrong(exhibition: Exhibition, need: Need) -> Bool {
  any walk: List<Cell> { shows_problem(exhibition, need, walk) }
}

pub spec fn unmet_count(exhibition: Exhibition) -> Int {
  needs_before(exhibition, exhibition.panels.size).count(need => can_go_wrong(exhibition, need))
}
