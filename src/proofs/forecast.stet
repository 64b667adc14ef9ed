// What a forecaster's tables hold, and why asking them about a group answers a question about a
// need.
part of forecast

spec fn is_listing(report: Report, listed: Listed) -> Bool {
  (every need: Need { listed.unmet.has(need) == lists_need(report.findings, need) })
    and (every cell: Cell {
      listed.trap_doors.has(cell) == lists_trap(report.exhibition.floor, report.findings, cell)
    })
    and every panel: Size {
      listed.unread.has(panel) == report.findings.has(:out_of_reach(panel))
    }
}

spec fn are_dependencies(plan: Exhibition, found: Dependencies) -> Bool {
  needs = story.needs_before(plan, plan.panels.size)
  found.preparers.size == needs.size
    and (every at, need in needs { found.preparers[at].0 == need })
    and found.groups.size > 0
    and found.groups[0].is_empty()
    and (every need: Need {
      if is_need(plan, need) {
        found.positions.has((:introduce, need.idea))
          and any pair in found.preparers { pair.0 == need }
      }
    })
    and (every key, at in found.positions {
      at < found.groups.size and are_panels_that(plan, key.0, key.1, found.groups[at])
    })
    and every pair in found.preparers {
      is_need(plan, pair.0)
        and pair.1 < found.groups.size
        and are_panels_that(plan, pair.0.risk.prevented_by(), pair.0.idea, found.groups[pair.1])
    }
}

spec fn is_laid_out(plan: Exhibition, reach: Reach) -> Bool {
  identical(reach.network.floor, plan.floor)
    and reach.mounts.size == plan.panels.size
    and every index, panel in plan.panels { reach.mounts[index] == panel.mount }
}

spec fn are_traps(floor: Floor, found: Traps) -> Bool {
  every cell: Cell { found.cells.has(cell) == is_trapping(floor, cell) }
}

// The draft has the same panels, with the same tags, and so the same groups.
spec fn Forecaster.can_judge(self, draft: Draft) -> Bool {
  has_same_tags(@report.exhibition, draft.plan)
    and are_dependencies(draft.plan, @dependencies.value)
    and draft.reach.groups.value == @dependencies.groups
}

spec fn has_same_tags(one: Exhibition, other: Exhibition) -> Bool {
  other.panels.size == one.panels.size and every index, panel in one.panels {
    other.panels[index].introduces == panel.introduces
      and other.panels[index].assumes == panel.assumes
      and other.panels[index].gives_away == panel.gives_away
  }
}

// He comes to the panel without having read any that has this role for the idea.
spec fn arrives_without(
  plan: Exhibition,
  panel: Size,
  role: Role,
  idea: Idea,
  walk: [Cell],
) -> Bool {
  reaches_panel(plan, panel, walk)
    and every at in 0..walk.size - 1 { not is_met_at(plan, role, idea, walk[at]) }
}

spec fn can_arrive_without(plan: Exhibition, panel: Size, role: Role, idea: Idea) -> Bool {
  opaque
  any walk: List<Cell> { arrives_without(plan, panel, role, idea, walk) }
}

proof fn around_a_group(
  plan: Exhibition,
  reach: Reach,
  panel: Size,
  role: Role,
  idea: Idea,
  group: [Size],
) {
  require is_laid_out(plan, reach)
    and panel < plan.panels.size
    and are_panels_that(plan, role, idea, group)
  claim every walk: List<Cell> {
    arrives_without(plan, panel, role, idea, walk)
      == (goes_around(plan.floor, reach.mounts, group, walk)
        and can_read(plan.floor, reach.mounts[panel], walk[walk.size - 1]))
  }

  prove every cell: Cell {
    reads_any(plan.floor, reach.mounts, group, cell) == is_met_at(plan, role, idea, cell)
  }
}

proof fn bypassing(plan: Exhibition, need: Need) {
  claim can_bypass_introduction(plan, need)
    == can_arrive_without(plan, need.panel, :introduce, need.idea)
}

proof fn going_wrong(plan: Exhibition, need: Need) {
  require is_need(plan, need)
  claim can_go_wrong(plan, need)
    == can_arrive_without(plan, need.panel, need.risk.prevented_by(), need.idea)
}

proof fn same_needs(one: Exhibition, other: Exhibition, count: Int) {
  require has_same_tags(one, other)
  claim story.needs_before(one, count) == story.needs_before(other, count)

  if count > 0 { same_needs(one, other, count - 1) }
}
