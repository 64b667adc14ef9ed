// The state of the program, and what the writer can do to it. It knows nothing about the screen.
import ./exhibition { Exhibition }
import ./floor { Cell, Direction }
import ./report { Finding, Report }

pub type Mode = walk | problems

pub type App {
  // This holds the exhibition too, so there's no way to change that without checking it again.
  pub readonly report: Frozen<Report>,
  // Every cell that the visitor has stood in, in order.
  pub readonly walk: List<Cell>,
  // The whole of a problem's walk, while the visitor is taking it by himself.
  pub readonly demonstration: List<Cell>? = none,
  pub readonly mode: Mode = :walk,
  // The position in the report's findings, or 0 if it has none.
  pub selected: Size = 0,
}
  claim @report.exhibition.floor.is_legal(@walk)
  claim if @demonstration is some(whole) { @report.exhibition.floor.is_legal(whole) }

pub fn App.new(exhibition: Exhibition) -> App {
  entrance = exhibition.floor.entrances().first() else panic("a plan has an entrance")
  App { report: Frozen.of(report.of(exhibition)), walk: [entrance] }
}

pub fn App.exhibition(self) -> read Exhibition { @report.exhibition }

pub fn App.switch_to(edit self, mode: Mode) { (@mode, @demonstration) = (mode, none) }

pub fn App.position(self) -> Cell { @walk[@walk.size - 1] }

pub fn App.step(edit self, direction: Direction) {
  @demonstration = none
  if @exhibition().floor.step(@position(), direction) is some(next) { @walk.push(next) }
}

// Takes back the last step, as if it had never been made.
pub fn App.rewind(edit self) {
  @demonstration = none
  if @walk.size > 1 { _ = @walk.pop() }
}

// Starts a visitor who knows nothing. Each one comes in by the next entrance.
pub fn App.new_visitor(edit self) {
  entrances = @exhibition().floor.entrances()
  last_used = entrances.find(@walk[0]) else panic("a walk starts at an entrance")
  (@walk, @demonstration) = ([entrances[(last_used + 1) % entrances.size]], none)
}

pub fn App.selected_finding(self) -> read Finding? { @report.findings.get(@selected) }

// Sends a new visitor along the selected problem's walk.
pub fn App.demonstrate(edit self) {
  whole = copy (@selected_finding()?.walk() else return)
  (@mode, @walk, @demonstration) = (:walk, [whole[0]], whole)
}

pub fn App.continue_demonstration(edit self) {
  whole = @demonstration else return
  if @walk.size < whole.size { @walk = copy whole[..@walk.size + 1] } else { @demonstration = none }
}

pub fn App.skip_to_end(edit self) {
  if @demonstration.take() is some(whole) { @walk = whole }
}
