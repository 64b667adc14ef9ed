// Says which panels a visitor can get to without reading certain others. It keeps what it has
// worked out, and after an edit it forgets only what that could have changed.
import ./floor { Floor }
import ./network { Network }
import ./reading { Mount }

// The indexes of some panels that he might go around, such as those that introduce one idea.
pub type Group = List<Size>

pub type Reach {
  pub readonly network: Frozen<Network>,
  pub readonly mounts: List<Mount>,
  pub readonly groups: Frozen<List<Group>>,
  // For each panel, the cells that it can be read from.
  sights: List<Frozen<List<Size>>?>,
  // For each group, whether he can get to each cell before he has read any of it.
  floods: List<Frozen<List<Bool>>?>,
}

pub fn Reach.new(floor: Floor, mounts: [Mount], groups: [Group]) -> Reach {
  Reach {
    network: Frozen.of(Network.new(floor)),
    mounts: copy mounts,
    groups: Frozen.of(copy groups),
    sights: List.filled(mounts.size, none),
    floods: List.filled(groups.size, none),
  }
}

// Works out one more thing in advance, for every edit to share. Returns false if there are no more.
pub fn Reach.prepare(edit self) -> Bool {
  if @sights.find_where(sight => sight is none) is some(panel) {
    _ = @sight(panel)
  } else {
    _ = @flood(@floods.find_where(flood => flood is none) else return false)
  }

  true
}

pub fn Reach.with_mount(self, panel: Size, mount: Mount) -> Reach {
  var moved = copy self
  (moved.mounts[panel], moved.sights[panel]) = (mount, none)
  for group, members in @groups.value {
    if members.has(panel) { moved.floods[group] = none }
  }

  moved
}

// The floor differs only in its doors, which don't block the view.
pub fn Reach.with_floor(self, floor: Floor) -> Reach {
  Reach {
    ..self,
    network: Frozen.of(@network.rerouted(floor)),
    floods: List.filled(@floods.size, none),
  }
}

// Whether a walk comes within range of the panel without having read any of the group before.
pub fn Reach.can_bypass(edit self, group: Size, panel: Size) -> Bool {
  (reached, sight) = (@flood(group), @sight(panel))
  sight.any(number => reached.value[number])
}

fn Reach.sight(edit self, panel: Size) -> Frozen<List<Size>> {
  if @sights[panel] is some(known) { return known }
  found = Frozen.of(@network.sight(@mounts[panel]))
  @sights[panel] = found
  found
}

fn Reach.flood(edit self, group: Size) -> Frozen<List<Bool>> {
  if @floods[group] is some(known) { return known }
  var stops = List.filled(@network.cells.size, false)
  for panel in copy @groups.value[group] {
    for number in @sight(panel).value { stops[number] = true }
  }

  found = Frozen.of(@network.flood(stops))
  @floods[group] = found
  found
}
