// Tells whether an edit would cure a row of the list, without making the edit or a new report.
part proofs/forecast

import ./changes { Change, after, is_allowed }
import ./exhibition { Exhibition, Idea, is_rearranged }
import ./floor { Cell, Floor }
import ./reach { Group, Reach, goes_around, reads_any }
import ./reading { can_read }
import ./report { Finding, Report, is_right, lists_trap }
import ./routes
import ./story {
  Need, Role, are_panels_that, bypasses_introduction, can_bypass_introduction, can_go_wrong,
  is_in_reach, is_introduced_at, is_met_at, is_need, reaches_panel, shows_problem,
}
import ./traps { Traps, ends_in_door, is_trapping, shows_trap }

// How many unmet needs and traps an edit would leave, and the positions in the list of the rows
// that it mends.
pub data Outcome { unmet: Size, traps: Size, mended: List<Size> }

pub fn Outcome.left(self) -> Int { @unmet + @traps }

// What all the forecasts for one report share.
pub type Forecaster {
  pub readonly report: Frozen<Report>,
  listed: Frozen<Listed>,
  dependencies: Frozen<Dependencies>,
  current: Draft,
}
  claim @report.exhibition.is_well_hung()
  claim is_listing(@report.value, @listed.value)
  claim are_dependencies(@report.exhibition, @dependencies.value)
  claim identical(@current.plan, @report.exhibition)
    and @current.reach.groups.value == @dependencies.groups
  claim every method { identical(@report, old @report) }

// What the list already has against the plan. A problem is known by its need or its door.
data Listed { unmet: Set<Need>, trap_doors: Set<Cell>, unread: List<Size> }

// The groups of panels that introduce or tell each idea. Ideas that depend on the same panels share
// a group, and so a search.
data Dependencies {
  groups: List<Group>,
  positions: Map<(Role, Idea), Size>,
  // Each need, and the position of the group that would meet it.
  preparers: List<(Need, Size)>,
}

// The position of the group that has no panels, which any walk bypasses.
const nobody = 0

// A plan, as it is or as an edit would leave it. Its traps are only found once they're needed.
type Draft { plan: ProofOnly<Exhibition>, reach: Reach, traps: Frozen<Traps>? }
  claim is_laid_out(@plan, @reach)
  claim if @traps is some(known) { are_traps(@plan.floor, known.value) }
  claim every method {
    identical(@plan, old @plan) and identical(@reach.groups, old @reach.groups)
  }

pub fn Forecaster.new(report: Frozen<Report>) -> Forecaster {
  proved require report.exhibition.is_well_hung()
  claim identical(result.report, report)

  exhibition = report.exhibition
  dependencies = Frozen.of(dependencies_in(exhibition))
  mounts = exhibition.panels.map(panel => panel.mount)
  current = Draft {
    plan: proof_only(exhibition),
    reach: Reach.new(exhibition.floor, mounts, dependencies.groups),
    traps: Frozen.of(traps_on(exhibition.floor)),
  }

  Forecaster { report, listed: Frozen.of(listed_in(report.value)), dependencies, current }
}

fn listed_in(report: Report) -> Listed {
  claim is_listing(report, result)

  var unmet = Set<Need>(), trap_doors = Set<Cell>(), unread = List<Size>()
  for done, finding in report.findings {
    invariant every need: Need { unmet.has(need) == lists_need(report.findings[..done], need) }
    invariant every cell: Cell {
      trap_doors.has(cell) == lists_trap(report.exhibition.floor, report.findings[..done], cell)
    }

    invariant every panel: Size {
      unread.has(panel) == report.findings[..done].has(:out_of_reach(panel))
    }

    match finding {
      :unmet(need, _) => _ = unmet.add(need)
      :trap(walk) => trap_doors.extend(traps.last_door(report.exhibition.floor, walk))
      :out_of_reach(panel) => unread.push(panel)
      :given_away_first(_) | :unavoidable(_) => {}
    }
  }

  Listed { unmet, trap_doors, unread }
}

fn dependencies_in(exhibition: Exhibition) -> Dependencies {
  claim are_dependencies(exhibition, result)

  var groups: List<Group> = [[]], positions = Map<(Role, Idea), Size>()
  ideas = story.needed_ideas(exhibition).keys()
  for done, idea in ideas {
    invariant groups.size > 0 and groups[0].is_empty()
    invariant every other in ideas[..done] {
      positions.has((:tell, other)) and positions.has((:introduce, other))
    }

    invariant every key, at in positions {
      at < groups.size and are_panels_that(exhibition, key.0, key.1, groups[at])
    }

    tellers = story.panels_that(exhibition, :tell, idea)
    positions[(:tell, idea)] = position_of(edit groups, tellers)
    introducers = story.panels_that(exhibition, :introduce, idea)
    positions[(:introduce, idea)] = position_of(edit groups, introducers)
  }

  preparers =
    story.needs(exhibition).map(need => (need, positions[(need.risk.prevented_by(), need.idea)]))
  Dependencies { groups, positions, preparers }
}

fn position_of(edit groups: List<Group>, group: Group) -> Size {
  claim result < groups.size and groups[result] == group and (old groups).is_prefix_of(groups)

  if groups.find(group) is some(position) { return position }
  groups.push(group)
  groups.size - 1
}

fn traps_on(floor: Floor) -> Traps {
  claim are_traps(floor, result)

  everywhere = routes.explore(floor, [])
  traps.find(everywhere, traps.dead_ends(everywhere))
}

// Does a little of the work that forecasts share. Returns false if there's none left.
pub fn Forecaster.prepare(edit self) -> Bool { @current.prepare() }

fn Draft.prepare(edit self) -> Bool { @reach.prepare() }

// Returns what the change would do, if it cures the row.
pub fn Forecaster.outcome(self, change: Change, row: Finding) -> Outcome? {
  proved require is_allowed(@report.exhibition, change) and @report.findings.has(row)
  claim (result is not none) == is_cure(@report.value, row, after(@report.exhibition, change))
  claim if result is some(outcome) {
    is_outcome(@report.value, after(@report.exhibition, change), outcome)
  }

  var draft = @draft_after(change)
  if not @mends(edit draft, row) { return none }
  unmet = try @unmet_if_harmless(edit draft)

  var mended = List<Size>()
  for position, finding in @report.findings {
    if @mends(edit draft, finding) { mended.push(position) }
  }

  Outcome { unmet, traps: draft.find_traps().walks.size, mended }
}

fn Forecaster.draft_after(self, change: Change) -> Draft {
  proved require is_allowed(@report.exhibition, change)
  claim @can_judge(result) and identical(result.plan, after(@report.exhibition, change))

  proof changes.a_change_rearranges(@report.exhibition, change)
  proof same_needs(
    @report.exhibition,
    after(@report.exhibition, change),
    @report.exhibition.panels.size,
  )
  spec plan = after(@report.exhibition, change)
  match change {
    :hang(panel, place) => Draft {
      plan: proof_only(plan),
      reach: @current.reach.with_mount(panel, place.holding(@current.reach.mounts[panel])),
      traps: @current.traps,
    }
    :set_door(door, setting) => {
      var floor = copy @report.exhibition.floor
      floor.set_door(door, setting)
      Draft { plan: proof_only(plan), reach: @current.reach.with_floor(floor), traps: none }
    }
  }
}

fn Draft.find_traps(edit self) -> Frozen<Traps> {
  claim are_traps(@plan.floor, result.value)

  found = copy (@traps else Frozen.of(traps_on(@reach.network.floor)))
  @traps = found
  found
}

fn Draft.can_reach(edit self, panel: Size) -> Bool {
  proved require panel < @plan.panels.size
    and @reach.groups.size > 0
    and @reach.groups.value[nobody].is_empty()
  claim result == is_in_reach(@plan, panel)

  @reach.can_bypass(nobody, panel)
}

// Whether he can come to the panel without having read any of the group.
fn Draft.can_bypass(edit self, group: Size, panel: Size) -> Bool {
  proved require panel < @plan.panels.size and group < @reach.groups.size
  claim every role: Role {
    every idea: Idea {
      if are_panels_that(@plan, role, idea, @reach.groups.value[group]) {
        result == can_arrive_without(@plan, panel, role, idea)
      }
    }
  } by {
    if are_panels_that(@plan, role, idea, @reach.groups.value[group]) {
      around_a_group(@plan, @reach, panel, role, idea, @reach.groups.value[group])
    }
  }

  @reach.can_bypass(group, panel)
}

fn Forecaster.mends(self, edit draft: Draft, row: Finding) -> Bool {
  proved require @can_judge(draft) and @report.findings.has(row)
  claim @can_judge(draft) and identical(draft.plan, old draft.plan)
  claim result == is_mended(@report.value, row, draft.plan)

  match row {
    :unmet(need, _) => {
      proof bypassing(draft.plan, need)
      introducers = @dependencies.positions[(:introduce, need.idea)]
      not draft.can_bypass(introducers, need.panel) and draft.can_reach(need.panel)
    }
    :trap(walk) => {
      found = draft.find_traps()
      not traps.last_door(@report.exhibition.floor, walk).any(cell => found.cells.has(cell))
    }
    :out_of_reach(panel) => draft.can_reach(panel)
    :given_away_first(_) | :unavoidable(_) => false
  }
}

// Counts the needs that can go unmet. Returns none if the draft does harm, by adding a problem or
// putting a panel out of reach.
fn Forecaster.unmet_if_harmless(self, edit draft: Draft) -> Size? {
  proved require @can_judge(draft)
  claim @can_judge(draft) and identical(draft.plan, old draft.plan)
  claim (result is not none) == is_harmless(@report.value, draft.plan)
  claim if result is some(unmet) { unmet == story.unmet_count(draft.plan) }

  for panel in 0..@report.exhibition.panels.size {
    invariant @can_judge(draft) and identical(draft.plan, old draft.plan)
    invariant every done in 0..panel { is_in_reach(draft.plan, done) or @listed.unread.has(done) }

    if not draft.can_reach(panel) and not @listed.unread.has(panel) { return none }
  }

  spec plan = draft.plan
  spec needs = story.needs_before(plan, plan.panels.size)
  var unmet = 0
  for done, (need, group) in @dependencies.preparers {
    invariant @can_judge(draft) and identical(draft.plan, old draft.plan)
    invariant every pair in @dependencies.preparers[..done] {
      if can_go_wrong(draft.plan, pair.0) { @listed.unmet.has(pair.0) }
    }

    invariant unmet == needs[..done].count(other => can_go_wrong(plan, other))

    proof going_wrong(draft.plan, need)
    if not draft.can_bypass(group, need.panel) { continue }
    if not @listed.unmet.has(need) { return none }
    unmet += 1
  }

  found = draft.find_traps()
  if @listed.trap_doors.has_all(found.cells) { unmet } else { none }
}

// The rest of this file is the vocabulary of the claims.

pub spec fn is_cure(before: Report, row: Finding, plan: Exhibition) -> Bool {
  opaque
  is_mended(before, row, plan) and is_harmless(before, plan)
}

// The row has become Safe, or its door traps nobody, or its panel can be read.
pub spec fn is_mended(before: Report, row: Finding, plan: Exhibition) -> Bool {
  opaque
  match row {
    :unmet(need, _) => is_in_reach(plan, need.panel) and not can_bypass_introduction(plan, need)
    :trap(walk) => every cell: Cell {
      if ends_in_door(before.exhibition.floor, walk, cell) { not is_trapping(plan.floor, cell) }
    }
    :out_of_reach(panel) => is_in_reach(plan, panel)
    :given_away_first(_) | :unavoidable(_) => false
  }
}

// Whatever can go wrong in the plan was listed before, and so was any panel that's out of reach.
pub spec fn is_harmless(before: Report, plan: Exhibition) -> Bool {
  opaque
  (every need: Need {
    if can_go_wrong(plan, need) { lists_need(before.findings, need) }
  })
    and (every cell: Cell {
      if is_trapping(plan.floor, cell) {
        lists_trap(before.exhibition.floor, before.findings, cell)
      }
    })
    and every panel in 0..plan.panels.size {
      is_in_reach(plan, panel) or before.findings.has(:out_of_reach(panel))
    }
}

pub spec fn lists_need(findings: [Finding], need: Need) -> Bool {
  any finding in findings { finding is :unmet(listed, _) and listed == need }
}

pub spec fn is_outcome(before: Report, plan: Exhibition, outcome: Outcome) -> Bool {
  opaque
  outcome.unmet == story.unmet_count(plan) and every position: Size {
    outcome.mended.has(position)
      == (position < before.findings.size and is_mended(before, before.findings[position], plan))
  }
}
