// The state of the program, and what the writer can do to it. Drawing it and reading the keys are
// left to the views.
import ./changes
import ./cursor { Carried, Cursor }
import ./exhibition { Exhibition, Refusal, is_panel_moved, is_rearranged }
import ./floor { Cell, Direction, Floor, is_door_cycled, lies_toward }
import ./report { Finding, Report, unmet_rows }
import ./search { Cure, Search, cures_as_promised }

pub type Mode = walk | problems | arrange

// A position in the rows of cures, and in that row's places.
pub data Choice { row: Size = 0, place: Size = 0 }

pub type App {
  // This holds the exhibition too, so there's no way to change that without checking it again.
  pub readonly report: Frozen<Report>,
  // Every cell that the visitor has stood in, in order.
  pub readonly walk: List<Cell>,
  // How many new visitors she has sent in. This tells one from the last, even on the same walk.
  pub readonly visitors_sent: Size = 0,
  // The whole of a problem's walk, while the visitor is taking it by himself.
  pub readonly demonstration: List<Cell>? = none,
  pub readonly mode: Mode = :walk,
  // The position in the report's findings, or 0 if it has none.
  pub selected: Size = 0,
  // The cures for the selected finding, from when she asks until she takes one or leaves.
  pub readonly search: Search? = none,
  pub choice: Choice = Choice {},
  pub cursor: Cursor,
  pub is_showing_help: Bool = false,
  // Whether the window with the whole caption is open.
  pub is_reading: Bool = false,
  // What the report was before each edit, and each reload that changed the plan.
  history: List<Frozen<Report>> = [],
}
  claim @report.exhibition.floor.is_legal(@walk)
  claim if @demonstration is some(whole) {
    @report.exhibition.floor.is_legal(whole) and @walk.is_prefix_of(whole)
  }
  // What's being played is always the walk of a problem that's on the list.
  claim if @demonstration is some(whole) {
    any finding in @report.findings {
      finding is :unmet(_, listed) | :trap(listed) and listed == whole
    }
  }
  claim @report.exhibition.is_well_hung()
  claim every earlier in @history { earlier.exhibition.is_well_hung() }
  // Cures are always for the plan as it stands.
  claim if @search is some(search) { identical(search.forecaster.report, @report) }
  // What she wrote only changes when she reloads it, or goes back to an earlier plan.
  claim every method except [reload, undo, adopt] {
    is_rearranged(old @report.exhibition, @report.exhibition)
  }
  // Nothing else changes the plan, or what undo will bring back.
  claim every method except [put_down, cycle_door, take_cure, reload, undo, apply, adopt] {
    identical(@report, old @report) and identical(@history, old @history)
  }

pub fn App.new(exhibition: Exhibition) -> App {
  proved require exhibition.is_well_hung()
  claim identical(result.report.exhibition, exhibition) and not result.can_undo()

  entrance = first_entrance(exhibition.floor)
  App {
    report: Frozen.of(report.of(exhibition)),
    walk: [entrance],
    cursor: Cursor { cell: entrance },
  }
}

fn first_entrance(floor: Floor) -> Cell {
  floor.entrances().first() else panic("a plan has an entrance")
}

pub fn App.exhibition(self) -> read Exhibition { @report.exhibition }

pub fn App.switch_to(edit self, mode: Mode) {
  @search = none
  if mode == @mode { return }
  @cursor = Cursor { cell: @point_of_interest() }
  (@mode, @demonstration) = (mode, none)
}

// Where the cursor should start: on whatever she was just looking at.
fn App.point_of_interest(self) -> Cell {
  if @mode is not :problems { return @position() }
  finding = @selected_finding() else return @position()
  match finding {
    :unmet(need, _) | :given_away_first(need) | :unavoidable(need) =>
      @exhibition().panels[need.panel].mount.cell
    :out_of_reach(panel) => @exhibition().panels[panel].mount.cell
    :trap(walk) => walk[walk.size - 1]
  }
}

pub fn App.position(self) -> Cell { @walk[@walk.size - 1] }

pub fn App.step(edit self, direction: Direction) {
  claim every to: Cell {
    if lies_toward(old @position(), to, direction) {
      @walk
        == if @exhibition().floor.is_step(old @position(), to) {
          old @walk + [to]
        } else {
          old @walk
        }
    }
  }

  @demonstration = none
  if @exhibition().floor.step(@position(), direction) is some(next) { @walk.push(next) }
}

// Takes back the last step, as if it had never been made.
pub fn App.rewind(edit self) {
  claim @walk == (old @walk)[..max((old @walk).size - 1, 1)]

  @demonstration = none
  if @walk.size > 1 { _ = @walk.pop() }
}

// Starts a visitor who knows nothing. Each one comes in by the next entrance.
pub fn App.new_visitor(edit self) {
  claim @walk.size == 1

  entrances = @exhibition().floor.entrances()
  last_used = entrances.find(@walk[0]) else panic("a walk starts at an entrance")
  @send_visitor(entrances[(last_used + 1) % entrances.size])
}

fn App.send_visitor(edit self, entrance: Cell) {
  proved require @exhibition().floor.tile(entrance) is :entrance

  (@walk, @demonstration) = ([entrance], none)
  @visitors_sent += 1
}

pub fn App.selected_finding(self) -> read Finding? { @report.findings.get(@selected) }

// Sends a new visitor along the selected problem's walk.
pub fn App.demonstrate(edit self) {
  claim if (old @report).findings.get(old @selected) is some(:unmet(_, whole) | :trap(whole)) {
    @mode is :walk and @demonstration == whole and @walk == whole[..1]
  } else {
    identical(self, old self)
  }

  whole = copy (@selected_finding()?.walk() else return)
  @send_visitor(whole[0])
  (@mode, @demonstration) = (:walk, whole)
}

pub fn App.continue_demonstration(edit self) {
  // He takes its next step, and it only stops once he has taken them all.
  claim if old @demonstration is some(whole) {
    @walk == whole[..min((old @walk).size + 1, whole.size)]
      and @demonstration == if old @walk == whole { none } else { whole }
  } else {
    identical(self, old self)
  }

  whole = @demonstration else return
  if @walk.size < whole.size { @walk = copy whole[..@walk.size + 1] } else { @demonstration = none }
}

pub fn App.skip_to_end(edit self) {
  claim @walk == (old @demonstration else old @walk) and @demonstration is none

  if @demonstration.take() is some(whole) { @walk = whole }
}

pub fn App.ask_for_cures(edit self) {
  claim is_undisturbed(old self, self)
  claim if (old @report).findings.get(old @selected) is some(row)
      and row is :unmet(_, _) | :trap(_) | :out_of_reach(_) {
    @search is some(search) and search.problem == row
  } else {
    identical(self, old self)
  }

  problem = @selected_finding() else return
  if problem.needs_cure() {
    (@search, @choice) = (Search.new(@report, problem), Choice {})
  }
}

pub fn App.is_searching(self) -> Bool { @search is some(search) and not search.is_done }

pub fn App.continue_search(edit self) {
  claim identical(self, App { ..old self, search: @search })

  if edit @search is some(search) { search.advance() }
}

// Returns the row of cures that she has chosen, once the search is done.
pub fn App.chosen_row(self) -> [Cure]? {
  search = try @search
  if search.is_done { (try search.rows.get(@choice.row)).value[..] } else { none }
}

pub fn App.chosen_cure(self) -> read Cure? {
  claim if result is some(cure) {
    @search is some(search) and cures_as_promised(@report.value, search.problem, cure)
  }

  (try @chosen_row()).get(@choice.place)
}

// Returns the plan as the chosen cure would leave it.
pub fn App.preview(self) -> Exhibition? {
  claim match @chosen_cure() {
    some(cure) =>
      result is some(plan) and identical(plan, changes.after(@report.exhibition, cure.change))
    none => result is none
  }

  changes.apply(@exhibition(), (try @chosen_cure()).change)
}

pub fn App.take_cure(edit self) {
  claim is_cure_taken(old self, self)

  changed = @preview() else return
  proof if @chosen_cure() is some(cure) {
    changes.a_change_rearranges(@report.exhibition, cure.change)
  }

  @apply(changed)
}

pub fn App.pick_up(edit self) {
  claim if @exhibition().panel_at(@cursor.cell) is some(panel) {
    @cursor.carried == Carried { panel, facing: @exhibition().panels[panel].mount.facing }
  }

  panel = @exhibition().panel_at(@cursor.cell) else return
  @cursor.carried = Carried { panel, facing: @exhibition().panels[panel].mount.facing }
}

// Returns why the carried panel can't be put down here, if it can't.
pub fn App.refusal(self) -> Refusal? {
  claim if @cursor.carried is some(carried) {
    (result is none) == @exhibition().can_hang(carried.panel, @cursor.cell, carried.facing)
  }

  carried = try @cursor.carried
  @exhibition().refusal(carried.panel, @cursor.cell, carried.facing)
}

pub fn App.put_down(edit self) {
  claim is_put_down(old self, self)

  carried = @cursor.carried else return
  var changed = copy @exhibition()

  // She goes on carrying it, and the screen is already saying why.
  changed.move_panel(carried.panel, @cursor.cell, carried.facing) catch _ { return }
  @cursor.carried = none
  @apply(changed)
}

pub fn App.cycle_door(edit self) {
  claim is_door_changed(old self, self)

  if not @exhibition().floor.is_door(@cursor.cell) { return }
  var changed = copy @exhibition()
  changed.floor.cycle_door(@cursor.cell)
  @apply(changed)
}

fn App.apply(edit self, changed: Exhibition) {
  proved require is_rearranged(@report.exhibition, changed) and changed.is_well_hung()

  if changed == @exhibition() { return }
  @history.push(@report)
  @adopt(Frozen.of(report.of(changed)))
}

// Takes up the plan that the file has now, which may have nothing in common with this one.
pub fn App.reload(edit self, latest: Exhibition) {
  proved require latest.is_well_hung()
  claim is_reloaded(old self, self, latest)
  claim identical(@report, App.new(latest).report)

  if latest != @exhibition() { @history.push(@report) }
  @adopt(Frozen.of(report.of(latest)))
  @selected = 0
}

pub fn App.can_undo(self) -> Bool { not @history.is_empty() }

pub fn App.undo(edit self) {
  claim is_undone(old self, self)

  if @history.pop() is some(earlier) { @adopt(earlier) }
}

// The visitor takes the same walk again, as far as he still can, so she can see if the edit helped.
fn App.adopt(edit self, take latest: Frozen<Report>) {
  proved require latest.exhibition.is_well_hung()

  floor = latest.exhibition.floor
  walk: List<Cell> = if floor.tile(@walk[0]) is :entrance {
    floor.retrace(@walk)
  } else {
    [first_entrance(floor)]
  }

  @cursor = Cursor {
    cell: if floor.spans(@cursor.cell) { @cursor.cell } else { walk[walk.size - 1] },
  }

  if @selected >= latest.problem_count() { @selected = 0 }
  (@report, @walk, @demonstration, @search) = (latest, walk, none, none)
}

// The rest of this file is the vocabulary of the claims, and what follows from them.

// In the plan that the list is about, the carried panel hangs at the cursor, unless that's refused.
pub spec fn is_put_down(before: App, after: App) -> Bool {
  if before.cursor.carried is some(carried) and before.refusal() is none {
    is_panel_moved(
      before.report.exhibition, after.report.exhibition, carried.panel, before.cursor.cell,
      carried.facing,
    )
      and after.cursor.carried is none
      and is_edited(before, after)
  } else {
    identical(after, before)
  }
}

// In the plan that the list is about, any door at the cursor has changed, and nothing else has.
pub spec fn is_door_changed(before: App, after: App) -> Bool {
  (was, now) = (before.report.exhibition, after.report.exhibition)
  if not was.floor.is_door(before.cursor.cell) { return identical(after, before) }
  is_door_cycled(was.floor, now.floor, before.cursor.cell)
    and identical(now, Exhibition { ..was, floor: now.floor })
    and is_edited(before, after)
}

// The plan is the one that was previewed, and she's back at its list.
pub spec fn is_cure_taken(before: App, after: App) -> Bool {
  cure = before.chosen_cure() else return identical(after, before)
  identical(after.report.exhibition, changes.after(before.report.exhibition, cure.change))
    and unmet_rows(after.report.findings) == cure.outcome.unmet
    and after.search is none
    and after.mode == before.mode
    and is_edited(before, after)
}

// The plan, which is what gets saved, the visitor and all that undo would bring back are as they
// were.
pub spec fn is_undisturbed(before: App, after: App) -> Bool {
  identical(after.report, before.report)
    and identical(after.history, before.history)
    and after.walk == before.walk
}

// She's in the same mode with the new plan, and no longer in the middle of anything.
pub spec fn is_reloaded(before: App, after: App, latest: Exhibition) -> Bool {
  identical(after.report.exhibition, latest)
    and after.mode == before.mode
    and after.search is none
    and after.demonstration is none
    and after.selected == 0
    and is_undoable(before, after)
    and is_walk_kept(before, after)
    and is_cursor_kept(before, after)
}

// The visitor keeps as much of his walk as he can.
spec fn is_edited(before: App, after: App) -> Bool {
  is_undoable(before, after) and after.report.exhibition.floor.is_retraced(before.walk, after.walk)
}

// If the plan has changed, the one before it is added to the history, and otherwise nothing is.
spec fn is_undoable(before: App, after: App) -> Bool {
  added = if after.report.exhibition == before.report.exhibition { [] } else { [before.report] }
  identical(after.history, before.history + added)
}

pub spec fn is_undone(before: App, after: App) -> Bool {
  earlier = before.history.last() else return identical(after, before)
  identical(after.report, earlier)
    and identical(after.history, before.history[..before.history.size - 1])
    and is_walk_kept(before, after)
    and is_cursor_kept(before, after)
}

// It carries nothing, and stays in its cell unless that's below or beyond every row of the map.
spec fn is_cursor_kept(before: App, after: App) -> Bool {
  (cell, rows) = (before.cursor.cell, after.report.exhibition.floor.rows)
  is_on_map = 0 <= cell.y < rows.size and any row in rows { 0 <= cell.x < row.size }
  after.cursor.carried is none
    and after.cursor.cell == if is_on_map { cell } else { after.walk[after.walk.size - 1] }
}

// He keeps as much of his walk as he can. Only if his entrance has gone is there a new visitor.
spec fn is_walk_kept(before: App, after: App) -> Bool {
  floor = after.report.exhibition.floor
  if floor.tile(before.walk[0]) is :entrance {
    floor.is_retraced(before.walk, after.walk)
  } else {
    after.walk == floor.entrances().first_items(1)
  }
}

// Undo brings back the plan and the list from before the edit or reload, and leaves earlier edits
// to be undone.
pub proof fn undo_reverses_an_edit(before: App, edited: App, undone: App) {
  require is_put_down(before, edited)
    or is_door_changed(before, edited)
    or is_cure_taken(before, edited)
    or is_reloaded(before, edited, edited.report.exhibition)
  require edited.report.exhibition != before.report.exhibition and is_undone(edited, undone)
  claim edited.can_undo()
  claim identical(undone.report, before.report) and identical(undone.history, before.history)
}
