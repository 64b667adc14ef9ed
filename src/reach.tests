import random
import ./exhibition { Exhibition }
import ./routes
import ./sketches { every_edit, sketch }

fn expect_right_answers(edit reach: Reach, exhibition: Exhibition) {
  for group, members in copy reach.groups.value {
    avoided = members.map(member => exhibition.panels[member].mount)
    found = routes.explore(exhibition.floor, avoided)
    for index, panel in exhibition.panels {
      expect reach.can_bypass(group, index) == (found.walk_to_read(panel.mount) is not none)
    }
  }
}

test "no answer is stale after an edit, however much was worked out before it" (seed: u64) {
  var exhibition = sketch(seed), dice = random.new(seed)
  indexes = List.filled_by(exhibition.panels.size, index => Size(index))
  groups = List.filled_by(4, _ => indexes.filter(_ => dice.below(3) == 0))
  var reach = Reach.new(exhibition.floor, exhibition.panels.map(panel => panel.mount), groups)
  for _ in 0..dice.below(12) { _ = reach.prepare() }
  for _ in 0..3 {
    (change, edited) = copy (dice.choice(every_edit(exhibition)) else return)
    reach = match change {
      :hang(panel, _) => reach.with_mount(panel, edited.panels[panel].mount)
      :set_door(_, _) => reach.with_floor(edited.floor)
    }

    exhibition = edited
    expect_right_answers(edit reach, exhibition)
    expect not reach.prepare() or exhibition.panels.is_empty()
  }
}
