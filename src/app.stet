// The state of the program, and what the writer can do to it. It knows nothing about the screen.
import ./exhibition { Exhibition }
import ./floor { Cell, Direction }

pub type App {
  pub readonly exhibition: Frozen<Exhibition>,
  // Every cell that the visitor has stood in, in order.
  pub readonly walk: List<Cell>,
}
  claim @exhibition.floor.is_legal(@walk)

pub fn App.new(take exhibition: Exhibition) -> App {
  entrance = exhibition.floor.entrances().first() else panic("a plan has an entrance")
  App { exhibition: Frozen.of(exhibition), walk: [entrance] }
}

pub fn App.position(self) -> Cell { @walk[@walk.size - 1] }

pub fn App.step(edit self, direction: Direction) {
  if @exhibition.floor.step(@position(), direction) is some(next) { @walk.push(next) }
}

// Takes back the last step, as if it had never been made.
pub fn App.rewind(edit self) {
  if @walk.size > 1 { _ = @walk.pop() }
}

// Starts a visitor who knows nothing. Each one comes in by the next entrance.
pub fn App.new_visitor(edit self) {
  entrances = @exhibition.floor.entrances()
  last_used = entrances.find(@walk[0]) else panic("a walk starts at an entrance")
  @walk = [entrances[(last_used + 1) % entrances.size]]
}
