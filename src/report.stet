// Judges every need in an exhibition against every walk that a visitor could take.
part proofs/report

import ./exhibition { Exhibition, Idea }
import ./floor { Cell, Floor }
import ./reading { can_read_any }
import ./routes { Routes }
import ./story {
  Need, bypasses_introduction, can_bypass_introduction, can_go_wrong, is_in_reach, is_introduced_at,
  is_need, prepares_at, reaches_panel, shows_problem,
}
import ./traps { ends_in_door, has_way_out, shows_trap }
import ./visit

pub type Finding =
  // It comes with a shortest walk on which the need goes unmet.
  | unmet(Need, List<Cell>)
  // The walk ends in a one-way door, and there's no way out from there.
  | trap(List<Cell>)
  // No walk comes within range of the panel that has this index.
  | out_of_reach(Size)
  // The introductions can be bypassed, but only by a visitor who has had the idea given away.
  | given_away_first(Need)
  // Every walk to the panel passes an introduction first.
  | unavoidable(Need)

// A report keeps the exhibition that it's about, so it can't be mistaken for one about another.
pub type Report {
  pub readonly exhibition: Exhibition,
  // The problems come first, with the spoilers at the top.
  pub readonly findings: List<Finding>,
  // The cells that a visitor can get to, but can't get out from.
  pub readonly dead_ends: Set<Cell>,
}
  claim every finding in @findings { is_right(@exhibition, finding) }
  claim every need: Need {
    if is_need(@exhibition, need) {
      any finding in @findings { covers(finding, need) }
    }
  }
  claim every panel in 0..@exhibition.panels.size {
    is_in_reach(@exhibition, panel) or @findings.has(:out_of_reach(panel))
  }
  claim every walk: List<Cell> {
    if shows_trap(@exhibition.floor, walk) {
      lists_trap(@exhibition.floor, @findings, walk[walk.size - 1])
    }
  }
  claim every walk: List<Cell> {
    if @exhibition.floor.is_legal(walk) {
      every step in 0..walk.size {
        @dead_ends.has(walk[step]) == not has_way_out(@exhibition.floor, walk[step])
      }
    }
  }
  claim unmet_rows(@findings) == story.unmet_count(@exhibition)

pub spec fn unmet_rows(findings: [Finding]) -> Int {
  findings.count(finding => finding is :unmet(_, _))
}

// These rule each other out, so there's only one right verdict on a need.
pub spec fn is_right(exhibition: Exhibition, finding: Finding) -> Bool {
  match finding {
    :unmet(need, walk) => shows_problem(exhibition, need, walk)
    :trap(walk) => shows_trap(exhibition.floor, walk)
    :out_of_reach(panel) => panel < exhibition.panels.size and not is_in_reach(exhibition, panel)
    :given_away_first(need) => is_need(exhibition, need)
      and can_bypass_introduction(exhibition, need)
      and every walk: List<Cell> { not shows_problem(exhibition, need, walk) }
    :unavoidable(need) => is_need(exhibition, need)
      and is_in_reach(exhibition, need.panel)
      and not can_bypass_introduction(exhibition, need)
  }
}

pub spec fn covers(finding: Finding, need: Need) -> Bool {
  match finding {
    :unmet(judged, _) | :given_away_first(judged) | :unavoidable(judged) => judged == need
    :out_of_reach(panel) => panel == need.panel
    :trap(_) => false
  }
}

pub spec fn lists_trap(floor: Floor, findings: [Finding], door: Cell) -> Bool {
  any finding in findings { finding is :trap(walk) and ends_in_door(floor, walk, door) }
}

// No walk baffles a visitor, spoils a surprise or shuts him in, and every panel can be read.
pub spec fn is_sound(exhibition: Exhibition) -> Bool {
  (every need: Need {
    every walk: List<Cell> { not shows_problem(exhibition, need, walk) }
  })
    and (every walk: List<Cell> {
      if exhibition.floor.is_legal(walk) { has_way_out(exhibition.floor, walk[walk.size - 1]) }
    })
    and every panel in 0..exhibition.panels.size { is_in_reach(exhibition, panel) }
}

// Returns the walk that shows it, if it's a problem.
pub fn Finding.walk(self) -> [Cell]? {
  claim match self {
    :unmet(_, walk) | :trap(walk) => result == walk
    :out_of_reach(_) | :given_away_first(_) | :unavoidable(_) => result is none
  }

  if self is :unmet(_, walk) | :trap(walk) { walk[..] } else { none }
}

pub fn Finding.needs_cure(self) -> Bool { self is :unmet(_, _) | :trap(_) | :out_of_reach(_) }

pub fn Report.problem_count(self) -> Size { @findings.count(finding => finding.walk() is not none) }

pub fn Report.out_of_reach_count(self) -> Size {
  @findings.count(finding => finding is :out_of_reach(_))
}

// Returns the walk that the list has for the trap that this cell is a part of.
pub fn Report.trap_at(self, door: Cell) -> List<Cell> {
  proved require lists_trap(@exhibition.floor, @findings, door)
  claim @findings.has(:trap(result)) and ends_in_door(@exhibition.floor, result, door)

  for finding in @findings {
    if finding is :trap(walk) and traps.last_door(@exhibition.floor, walk).has(door) { return walk }
  }

  panic("every trap is listed")
}

// Whether to tell her that the story holds in any order.
pub fn Report.is_all_clear(self) -> Bool {
  claim result == is_sound(@exhibition)

  prove every walk: List<Cell> {
    if @exhibition.floor.is_legal(walk)
        and not has_way_out(@exhibition.floor, walk[walk.size - 1]) {
      @problem_count() > 0
    }
  } by {
    nobody_is_stuck_unforeseen(self, walk, walk.size - 1)
  }

  @problem_count() == 0 and @out_of_reach_count() == 0
}

fn Finding.rank(self) -> Int {
  match self {
    :unmet(need, _) => if need.risk is :spoils { 0 } else { 1 }
    :trap(_) => 2
    :out_of_reach(_) => 3
    :given_away_first(_) => 4
    :unavoidable(_) => 5
  }
}

pub fn of(exhibition: Exhibition) -> Report {
  claim identical(result.exhibition, exhibition)

  // However many panels are about an idea, it costs at most two searches of the building.
  claim routes.explore.calls.size <= 1 + 2 * story.needed_ideas(exhibition).size

  everywhere = routes.explore(exhibition.floor, [])
  dead_ends = traps.dead_ends(everywhere)
  prove every walk: List<Cell> {
    every step in 0..walk.size {
      if exhibition.floor.is_legal(walk) { everywhere.came_from.has(walk[step]) }
    }
  } by {
    if exhibition.floor.is_legal(walk) { everywhere.misses_no_walk(walk, step) }
  }

  findings = judge_panels(exhibition, everywhere)
    + traps.find(everywhere, dead_ends).walks.map(walk => Finding.trap(walk))
  Report { exhibition, findings: findings.sorted_by(finding => finding.rank()), dead_ends }
}

fn judge_panels(exhibition: Exhibition, everywhere: Routes) -> List<Finding> {
  proved require everywhere.floor == exhibition.floor and everywhere.avoided.is_empty()
  claim every finding in result { is_right(exhibition, finding) }
  claim every need: Need {
    if is_need(exhibition, need) {
      any finding in result { covers(finding, need) }
    }
  }

  claim every panel in 0..exhibition.panels.size {
    is_in_reach(exhibition, panel) or result.has(:out_of_reach(panel))
  }

  claim unmet_rows(result) == story.unmet_count(exhibition)
  claim routes.explore.calls.size <= 2 * story.needed_ideas(exhibition).size

  unread = unread_panels(exhibition, everywhere)
  needs = story.needs(exhibition).filter(need => not unread.has(need.panel))
  var verdicts = Map<Need, Finding>()
  for done, idea in story.needed_ideas(exhibition).keys() {
    invariant routes.explore.calls.size <= 2 * done

    judge_idea(exhibition, idea, needs.filter(need => need.idea == idea), edit verdicts)
  }

  judged = needs.map(need => verdicts[need])

  proof counting_verdicts(exhibition, unread, needs, judged)
  unread.map(panel => Finding.out_of_reach(panel)) + judged
}

fn unread_panels(exhibition: Exhibition, everywhere: Routes) -> List<Size> {
  proved require everywhere.floor == exhibition.floor and everywhere.avoided.is_empty()
  claim every panel: Size {
    result.has(panel) == (panel < exhibition.panels.size and not is_in_reach(exhibition, panel))
  }

  var unread = List<Size>()
  for index, panel in exhibition.panels {
    if everywhere.walk_to_read(panel.mount) is none { unread.push(index) }
  }

  unread
}

// Adds a verdict on each of the needs for one idea, which all share its searches.
fn judge_idea(
  exhibition: Exhibition,
  idea: Idea,
  needs: [Need],
  edit verdicts: Map<Need, Finding>,
) {
  proved require every need in needs {
    need.idea == idea and is_need(exhibition, need) and is_in_reach(exhibition, need.panel)
  }

  proved require are_right(exhibition, verdicts)
  claim are_right(exhibition, verdicts)
  claim every need: Need {
    verdicts.has(need) == ((old verdicts).has(need) or needs.has(need))
  }

  claim routes.explore.calls.size <= 2

  introductions = story.mounts_that(exhibition, :introduce, idea)
  tellings = story.mounts_that(exhibition, :tell, idea)
  unintroduced = routes.explore(exhibition.floor, introductions)

  // A give-away only matters to a panel that it could save from baffling him.
  untold = if tellings != introductions and needs.any(need => need.risk is :baffles) {
    some(routes.explore(exhibition.floor, tellings))
  } else {
    none
  }

  for need in needs {
    verdicts[need] = if need.risk is :baffles and untold is some(unprepared) {
      judge(exhibition, need, unintroduced, unprepared)
    } else {
      judge(exhibition, need, unintroduced, unintroduced)
    }
  }
}

spec fn are_right(exhibition: Exhibition, verdicts: Map<Need, Finding>) -> Bool {
  every need, verdict in verdicts { covers(verdict, need) and is_right(exhibition, verdict) }
}

// One search avoids the idea's introductions, and the other all that would meet the need.
fn judge(exhibition: Exhibition, need: Need, unintroduced: Routes, unprepared: Routes) -> Finding {
  proved require is_need(exhibition, need) and is_in_reach(exhibition, need.panel)
  proved require unintroduced.floor == exhibition.floor and unprepared.floor == exhibition.floor
  proved require every cell: Cell {
    can_read_any(exhibition.floor, unintroduced.avoided, cell)
        == is_introduced_at(exhibition, need.idea, cell)
      and can_read_any(exhibition.floor, unprepared.avoided, cell)
        == prepares_at(exhibition, need, cell)
  }

  claim covers(result, need) and is_right(exhibition, result)

  target = exhibition.panels[need.panel].mount
  if unprepared.walk_to_read(target) is some(walk) { return :unmet(need, walk) }
  if unintroduced.walk_to_read(target) is none {
    :unavoidable(need)
  } else {
    :given_away_first(need)
  }
}

// A visitor who takes a problem's walk has that very problem flagged in the sidebar.
pub proof fn a_problem_can_be_walked(report: Report, finding: Finding) {
  require report.findings.has(finding)
  claim if finding is :unmet(need, walk) {
    any flag in visit.flags(report, walk) { flag.trouble == :unmet(need) }
  }

  claim if finding is :trap(walk) {
    any flag in visit.flags(report, walk) { flag.trouble is :trapped(_) }
  }
}

// Whatever any visitor has flagged in the sidebar is listed as a problem. So if none is listed,
// nobody can be baffled, have a surprise spoiled or be trapped.
pub proof fn every_flag_is_foreseen(report: Report, walk: List<Cell>, flag: visit.Flag) {
  require report.exhibition.floor.is_legal(walk) and visit.flags(report, walk).has(flag)
  claim match flag.trouble {
    :unmet(need) => any finding in report.findings {
      finding is :unmet(listed, _) and listed == need
    }
    :trapped(listed) => report.findings.has(:trap(listed))
  }

  claim report.problem_count() > 0

  if flag.trouble is :unmet(need) {
    prove shows_problem(report.exhibition, need, walk[..flag.step + 1])
    prove bypasses_introduction(report.exhibition, need, walk[..flag.step + 1])
  }
}

// The list never says two different things about one need.
pub proof fn verdicts_agree(report: Report, need: Need, first: Finding, second: Finding) {
  require report.findings.has(first) and report.findings.has(second)
  require covers(first, need) and covers(second, need)
  claim first == second or first is :unmet(_, _) and second is :unmet(_, _)
}

// A visitor who can't get out by this step of his walk has gone into a door that's listed as a
// trap. So if there are no problems, everyone can leave.
pub proof fn nobody_is_stuck_unforeseen(report: Report, walk: List<Cell>, step: Int) {
  require report.exhibition.floor.is_legal(walk) and 0 <= step < walk.size
  require not has_way_out(report.exhibition.floor, walk[step])
  claim any at in 0..=step {
    lists_trap(report.exhibition.floor, report.findings, walk[at])
  }

  claim report.problem_count() > 0

  floor = report.exhibition.floor
  traps.can_leave_by(floor, walk[0])
  if has_way_out(floor, walk[step - 1]) {
    traps.only_a_one_way_door_traps(floor, walk[step - 1], walk[step])
    prove shows_trap(floor, walk[..step + 1])

    // So this very step is into a listed door.
    prove lists_trap(report.exhibition.floor, report.findings, walk[step])
  } else {
    nobody_is_stuck_unforeseen(report, walk, step - 1)
  }
}
