// Tells whether an edit would cure a row of the list, without making the edit or a new report.
import ./changes { Change }
import ./exhibition { Exhibition, Panel }
import ./floor { Cell, Floor }
import ./reach { Group, Reach }
import ./report { Finding, Report }
import ./routes
import ./story { Need }
import ./traps

// How many problems an edit would leave, and the positions in the list of the rows that it mends.
pub data Outcome { left: Size, mended: List<Size> }

// The groups of panels that introduce a need's idea and that would meet it, by their positions.
data Groups { introducers: Size, preparers: Size }

// Every cell of a door that would shut him in, and how many rows the list would have for those.
data Traps { cells: Set<Cell>, count: Size }

// The position of the group that has no panels, which any walk bypasses.
const nobody = 0

// What all the forecasts for one report share.
pub type Forecaster {
  pub readonly report: Frozen<Report>,
  groups: Frozen<Map<Need, Groups>>,
  // What the list already has against the plan. A problem is known by its need or its door.
  unmet: Frozen<Set<Need>>,
  trap_doors: Frozen<Set<Cell>>,
  unread: List<Size>,
  plan: Draft,
}

// A plan, as it is or as an edit would leave it. Its traps are only found once they're needed.
type Draft { reach: Reach, traps: Frozen<Traps>? }

pub fn Forecaster.new(report: Frozen<Report>) -> Forecaster {
  exhibition = report.exhibition
  (members, groups) = group_panels(exhibition)
  reach = Reach.new(exhibition.floor, exhibition.panels.map(panel => panel.mount), members)
  var unmet = Set<Need>(), trap_doors = Set<Cell>(), unread = List<Size>()
  for finding in report.findings {
    match finding {
      :unmet(need, _) => _ = unmet.add(need)
      :trap(walk) => trap_doors.extend(door_of(exhibition.floor, walk))
      :out_of_reach(panel) => unread.push(panel)
      :given_away_first(_) | :unavoidable(_) => {}
    }
  }

  Forecaster {
    report,
    groups: Frozen.of(groups),
    unmet: Frozen.of(unmet),
    trap_doors: Frozen.of(trap_doors),
    unread,
    plan: Draft { reach, traps: Frozen.of(traps_on(exhibition.floor)) },
  }
}

// Needs that depend on the same panels share a group, and so a search, even if their ideas differ.
fn group_panels(exhibition: Exhibition) -> (List<Group>, Map<Need, Groups>) {
  var members: List<Group> = [[]], groups = Map<Need, Groups>()
  for need in story.needs(exhibition) {
    introducers = panels_where(exhibition, panel => panel.introduces.has(need.idea))
    preparers = panels_where(exhibition, panel => {
      panel.introduces.has(need.idea) or need.risk is :baffles and panel.gives_away.has(need.idea)
    })

    groups[need] = Groups {
      introducers: position_of(edit members, introducers),
      preparers: position_of(edit members, preparers),
    }
  }

  (members, groups)
}

fn panels_where(exhibition: Exhibition, belongs: fn(Panel) -> Bool) -> Group {
  var found = List<Size>()
  for index, panel in exhibition.panels {
    if belongs(panel) { found.push(index) }
  }

  found
}

fn position_of(edit groups: List<Group>, group: Group) -> Size {
  if groups.find(group) is some(position) { return position }
  groups.push(group)
  groups.size - 1
}

fn door_of(floor: Floor, walk: [Cell]) -> List<Cell> { floor.doorway(walk[walk.size - 1]).0 }

fn traps_on(floor: Floor) -> Traps {
  everywhere = routes.explore(floor, [])
  stuck = traps.dead_ends(everywhere)
  Traps {
    cells: traps.trapping_cells(everywhere, stuck),
    count: traps.find(everywhere, stuck).size,
  }
}

// Does a little of the work that forecasts share. Returns false if there's none left.
pub fn Forecaster.prepare(edit self) -> Bool { @plan.reach.prepare() }

// Returns what the change would do, if it cures the row.
pub fn Forecaster.outcome(self, change: Change, row: Finding) -> Outcome? {
  var draft = @draft_after(change)
  if not @is_mended(edit draft, row) { return none }
  left = try @problems_left(edit draft)

  var mended = List<Size>()
  for position, finding in @report.findings {
    if @is_mended(edit draft, finding) { mended.push(position) }
  }

  Outcome { left, mended }
}

fn Forecaster.draft_after(self, change: Change) -> Draft {
  match change {
    :hang(panel, place) => Draft {
      reach: @plan.reach.with_mount(panel, place.holding(@plan.reach.mounts[panel])),
      traps: @plan.traps,
    }
    :set_door(door, setting) => {
      var floor = copy @report.exhibition.floor
      floor.set_door(door, setting)
      Draft { reach: @plan.reach.with_floor(floor), traps: none }
    }
  }
}

fn Draft.find_traps(edit self) -> Frozen<Traps> {
  found = copy (@traps else Frozen.of(traps_on(@reach.network.floor)))
  @traps = found
  found
}

fn Forecaster.is_mended(self, edit draft: Draft, row: Finding) -> Bool {
  match row {
    :unmet(need, _) => not draft.reach.can_bypass(@groups.value[need].introducers, need.panel)
      and draft.reach.can_bypass(nobody, need.panel)
    :trap(walk) => {
      found = draft.find_traps()
      not door_of(@report.exhibition.floor, walk).any(cell => found.cells.has(cell))
    }
    :out_of_reach(panel) => draft.reach.can_bypass(nobody, panel)
    :given_away_first(_) | :unavoidable(_) => false
  }
}

// Returns none if the draft does harm, by adding a problem or putting a panel out of reach.
fn Forecaster.problems_left(self, edit draft: Draft) -> Size? {
  for panel in 0..@report.exhibition.panels.size {
    if not draft.reach.can_bypass(nobody, panel) and not @unread.has(panel) { return none }
  }

  var left = 0
  for need, groups in @groups.value {
    if not draft.reach.can_bypass(groups.preparers, need.panel) { continue }
    if not @unmet.has(need) { return none }
    left += 1
  }

  found = draft.find_traps()
  if @trap_doors.has_all(found.cells) { left + found.count } else { none }
}
