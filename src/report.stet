// Judges every need in an exhibition against every walk that a visitor could take.
import ./exhibition { Exhibition }
import ./floor { Cell, Floor }
import ./routes { Routes }
import ./story {
  Need, bypasses_introduction, can_bypass_introduction, is_in_reach, is_need, reaches_panel,
  shows_problem,
}
import ./traps { ends_in_door, has_way_out, shows_trap }
import ./visit

pub type Finding =
  // It comes with a shortest walk on which the need goes unmet.
  | unmet(Need, List<Cell>)
  // The walk ends in a one-way door, and there's no way out from there.
  | trap(List<Cell>)
  // No walk comes within range of the panel that has this index.
  | out_of_reach(Size)
  // The introductions can be bypassed, but only by a visitor who has had the idea given away.
  | given_away_first(Need)
  // Every walk to the panel passes an introduction first.
  | unavoidable(Need)

// A report keeps the exhibition that it's about, so it can't be mistaken for one about another.
pub type Report {
  pub readonly exhibition: Exhibition,
  // The problems come first, with the spoilers at the top.
  pub readonly findings: List<Finding>,
}
  claim every finding in @findings { is_right(@exhibition, finding) }
  claim every need: Need {
    if is_need(@exhibition, need) {
      any finding in @findings { covers(finding, need) }
    }
  }
  claim every panel in 0..@exhibition.panels.size {
    is_in_reach(@exhibition, panel) or @findings.has(:out_of_reach(panel))
  }
  claim every walk: List<Cell> {
    if shows_trap(@exhibition.floor, walk) {
      lists_trap(@exhibition.floor, @findings, walk[walk.size - 1])
    }
  }

// These rule each other out, so there's only one right verdict on a need.
pub spec fn is_right(exhibition: Exhibition, finding: Finding) -> Bool {
  match finding {
    :unmet(need, walk) => shows_problem(exhibition, need, walk)
    :trap(walk) => shows_trap(exhibition.floor, walk)
    :out_of_reach(panel) => panel < exhibition.panels.size and not is_in_reach(exhibition, panel)
    :given_away_first(need) => is_need(exhibition, need)
      and can_bypass_introduction(exhibition, need)
      and every walk: List<Cell> { not shows_problem(exhibition, need, walk) }
    :unavoidable(need) => is_need(exhibition, need)
      and is_in_reach(exhibition, need.panel)
      and not can_bypass_introduction(exhibition, need)
  }
}

pub spec fn covers(finding: Finding, need: Need) -> Bool {
  match finding {
    :unmet(judged, _) | :given_away_first(judged) | :unavoidable(judged) => judged == need
    :out_of_reach(panel) => panel == need.panel
    :trap(_) => false
  }
}

pub spec fn lists_trap(floor: Floor, findings: [Finding], door: Cell) -> Bool {
  any finding in findings { finding is :trap(walk) and ends_in_door(floor, walk, door) }
}

// No walk baffles a visitor, spoils a surprise or shuts him in, and every panel can be read.
pub spec fn is_sound(exhibition: Exhibition) -> Bool {
  (every need: Need {
    every walk: List<Cell> { not shows_problem(exhibition, need, walk) }
  })
    and (every walk: List<Cell> {
      if exhibition.floor.is_legal(walk) { has_way_out(exhibition.floor, walk[walk.size - 1]) }
    })
    and every panel in 0..exhibition.panels.size { is_in_reach(exhibition, panel) }
}

// Returns the walk that shows it, if it's a problem.
pub fn Finding.walk(self) -> [Cell]? {
  claim match self {
    :unmet(_, walk) | :trap(walk) => result == walk
    :out_of_reach(_) | :given_away_first(_) | :unavoidable(_) => result is none
  }

  if self is :unmet(_, walk) | :trap(walk) { walk[..] } else { none }
}

pub fn Report.problem_count(self) -> Size { @findings.count(finding => finding.walk() is not none) }

pub fn Report.out_of_reach_count(self) -> Size {
  @findings.count(finding => finding is :out_of_reach(_))
}

// Whether to tell her that the story holds in any order.
pub fn Report.is_all_clear(self) -> Bool {
  claim result == is_sound(@exhibition)

  prove every walk: List<Cell> {
    if @exhibition.floor.is_legal(walk)
        and not has_way_out(@exhibition.floor, walk[walk.size - 1]) {
      @problem_count() > 0
    }
  } by {
    nobody_is_stuck_unforeseen(self, walk, walk.size - 1)
  }

  @problem_count() == 0 and @out_of_reach_count() == 0
}

fn Finding.rank(self) -> Int {
  match self {
    :unmet(need, _) => if need.risk is :spoils { 0 } else { 1 }
    :trap(_) => 2
    :out_of_reach(_) => 3
    :given_away_first(_) => 4
    :unavoidable(_) => 5
  }
}

pub fn of(exhibition: Exhibition) -> Report {
  claim identical(result.exhibition, exhibition)

  // However many panels are about an idea, it costs at most two searches of the building.
  claim routes.explore.calls.size <= 1 + 2 * story.needed_ideas(exhibition).size

  everywhere = routes.explore(exhibition.floor, [])
  findings =
    judge_panels(exhibition, everywhere) + traps.find(everywhere).map(walk => Finding.trap(walk))
  Report { exhibition, findings: findings.sorted_by(finding => finding.rank()) }
}

fn judge_panels(exhibition: Exhibition, everywhere: Routes) -> List<Finding> {
  proved require everywhere.floor == exhibition.floor and everywhere.avoided.is_empty()
  claim every finding in result { is_right(exhibition, finding) }
  claim every need: Need {
    if is_need(exhibition, need) {
      any finding in result { covers(finding, need) }
    }
  }

  claim every panel in 0..exhibition.panels.size {
    is_in_reach(exhibition, panel) or result.has(:out_of_reach(panel))
  }

  var findings = List<Finding>()
  for index in 0..exhibition.panels.size {
    findings.extend(judge_panel(exhibition, everywhere, index))
  }

  findings
}

fn judge_panel(exhibition: Exhibition, everywhere: Routes, index: Size) -> List<Finding> {
  proved require index < exhibition.panels.size
  proved require everywhere.floor == exhibition.floor and everywhere.avoided.is_empty()
  claim every finding in result { is_right(exhibition, finding) }
  claim every need: Need {
    if need.panel == index and is_need(exhibition, need) {
      any finding in result { covers(finding, need) }
    }
  }

  claim is_in_reach(exhibition, index) or result.has(:out_of_reach(index))

  if everywhere.walk_to_read(exhibition.panels[index].mount) is none {
    return [:out_of_reach(index)]
  }

  story.needs(exhibition).filter(need => need.panel == index).map(need => judge(exhibition, need))
}

fn judge(exhibition: Exhibition, need: Need) -> Finding {
  proved require is_need(exhibition, need) and is_in_reach(exhibition, need.panel)
  claim covers(result, need) and is_right(exhibition, result)

  target = exhibition.panels[need.panel].mount
  introductions = story.introductions(exhibition, need.idea)
  bypass = routes.explore(exhibition.floor, introductions).walk_to_read(target)
    else return :unavoidable(need)

  // That walk will do, unless it might pass a give-away that saves him from being baffled.
  preparations = story.preparations(exhibition, need)
  if preparations == introductions { return :unmet(need, bypass) }
  walk = routes.explore(exhibition.floor, preparations).walk_to_read(target)
    else return :given_away_first(need)
  :unmet(need, walk)
}

// A visitor who takes a problem's walk has that very problem flagged in the sidebar.
pub proof fn a_problem_can_be_walked(report: Report, finding: Finding) {
  require report.findings.has(finding)
  claim if finding is :unmet(need, walk) {
    any flag in visit.flags(report.exhibition, walk) { flag.need == need }
  }
}

// Whatever any visitor has flagged in the sidebar is listed as a problem. So if none is listed,
// nobody can be baffled or have a surprise spoiled.
pub proof fn every_flag_is_foreseen(report: Report, walk: List<Cell>, flag: visit.Flag) {
  require report.exhibition.floor.is_legal(walk) and visit.flags(report.exhibition, walk).has(flag)
  claim any finding in report.findings { finding is :unmet(need, _) and need == flag.need }
  claim report.problem_count() > 0

  prove shows_problem(report.exhibition, flag.need, walk[..flag.step + 1])
  prove bypasses_introduction(report.exhibition, flag.need, walk[..flag.step + 1])
}

// The list never says two different things about one need.
pub proof fn verdicts_agree(report: Report, need: Need, first: Finding, second: Finding) {
  require report.findings.has(first) and report.findings.has(second)
  require covers(first, need) and covers(second, need)
  claim first == second or first is :unmet(_, _) and second is :unmet(_, _)
}

// A visitor who can't get out by this step of his walk has gone into a door that's listed as a
// trap. So if there are no problems, everyone can leave.
pub proof fn nobody_is_stuck_unforeseen(report: Report, walk: List<Cell>, step: Int) {
  require report.exhibition.floor.is_legal(walk) and 0 <= step < walk.size
  require not has_way_out(report.exhibition.floor, walk[step])
  claim any at in 0..=step {
    lists_trap(report.exhibition.floor, report.findings, walk[at])
  }

  claim report.problem_count() > 0

  floor = report.exhibition.floor
  traps.can_leave_by(floor, walk[0])
  if has_way_out(floor, walk[step - 1]) {
    traps.only_a_one_way_door_traps(floor, walk[step - 1], walk[step])
    prove shows_trap(floor, walk[..step + 1])

    // So this very step is into a listed door.
    prove lists_trap(report.exhibition.floor, report.findings, walk[step])
  } else {
    nobody_is_stuck_unforeseen(report, walk, step - 1)
  }
}
