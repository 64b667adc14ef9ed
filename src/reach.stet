// Says which panels a visitor can get to without reading certain others. It keeps what it has
// worked out, and after an edit it forgets only what that could have changed.
part proofs/reach

import ./floor { Cell, Floor, differs_only_in_doors }
import ./network { Network, is_sight }
import ./reading { Mount, can_read }

// The indexes of some panels that he might go around, such as those that introduce one idea.
pub type Group = List<Size>

pub type Reach {
  pub readonly network: Frozen<Network>,
  pub readonly mounts: List<Mount>,
  pub readonly groups: Frozen<List<Group>>,
  // For each panel, the cells that it can be read from.
  sights: List<Frozen<List<Size>>?>,
  // For each group, whether he can get to each cell before he has read any of it.
  floods: List<Frozen<List<Bool>>?>,
}
  claim @sights.size == @mounts.size and @floods.size == @groups.size
  // Nothing that it keeps is ever out of date.
  claim every panel, kept in @sights {
    if kept is some(sight) {
      is_sight(@network.floor, @network.cells, @mounts[panel], sight.value)
    }
  }
  claim every group, kept in @floods {
    if kept is some(reached) {
      is_flood(@network.floor, @network.cells, @mounts, @groups.value[group], reached.value)
    }
  }
  claim every method {
    identical(@network, old @network) and @mounts == old @mounts and identical(@groups, old @groups)
  }

pub fn Reach.new(floor: Floor, mounts: [Mount], groups: [Group]) -> Reach {
  claim identical(result.network.floor, floor)
    and result.mounts == mounts
    and result.groups.value == groups

  Reach {
    network: Frozen.of(Network.new(floor)),
    mounts: copy mounts,
    groups: Frozen.of(copy groups),
    sights: List.filled(mounts.size, none),
    floods: List.filled(groups.size, none),
  }
}

// Works out one more thing in advance, for every edit to share. Returns false if there are no more.
pub fn Reach.prepare(edit self) -> Bool {
  if @sights.find_where(sight => sight is none) is some(panel) {
    _ = @sight(panel)
  } else {
    _ = @flood(@floods.find_where(flood => flood is none) else return false)
  }

  true
}

pub fn Reach.with_mount(self, panel: Size, mount: Mount) -> Reach {
  require panel < @mounts.size
  claim identical(result.network, @network) and identical(result.groups, @groups)
  claim result.mounts == @mounts.with_item_at(panel, mount)

  var mounts = copy @mounts, sights = copy @sights, floods = copy @floods
  (mounts[panel], sights[panel]) = (mount, none)
  for group, members in @groups.value {
    if members.has(panel) { floods[group] = none }
  }

  // The floods that are kept still hold, since this panel is in none of their groups.
  prove every group, kept in floods {
    if kept is some(reached) {
      is_flood(@network.floor, @network.cells, mounts, @groups.value[group], reached.value)
    }
  }

  Reach { network: @network, groups: @groups, mounts, sights, floods }
}

// The floor differs only in its doors, which don't block the view.
pub fn Reach.with_floor(self, floor: Floor) -> Reach {
  proved require differs_only_in_doors(@network.floor, floor)
  claim identical(result.network.floor, floor)
    and result.mounts == @mounts
    and identical(result.groups, @groups)

  proof reading.doors_hide_nothing(@network.floor, floor)
  Reach {
    ..self,
    network: Frozen.of(@network.rerouted(floor)),
    floods: List.filled(@floods.size, none),
  }
}

// Whether a walk comes within range of the panel without having read any of the group before.
pub fn Reach.can_bypass(edit self, group: Size, panel: Size) -> Bool {
  require group < @groups.size and panel < @mounts.size
  claim result == any walk: List<Cell> {
    goes_around(@network.floor, @mounts, @groups.value[group], walk)
      and can_read(@network.floor, @mounts[panel], walk[walk.size - 1])
  }

  (reached, sight) = (@flood(group), @sight(panel))
  prove every cell: Cell {
    if can_read(@network.floor, @mounts[panel], cell) { @network.cells.has(cell) }
  }

  sight.any(number => reached.value[number])
}

fn Reach.sight(edit self, panel: Size) -> Frozen<List<Size>> {
  require panel < @mounts.size
  claim is_sight(@network.floor, @network.cells, @mounts[panel], result.value)

  if @sights[panel] is some(known) { return known }
  found = Frozen.of(@network.sight(@mounts[panel]))
  @sights[panel] = found
  found
}

fn Reach.flood(edit self, group: Size) -> Frozen<List<Bool>> {
  require group < @groups.size
  claim is_flood(@network.floor, @network.cells, @mounts, @groups.value[group], result.value)

  if @floods[group] is some(known) { return known }
  var stops = List.filled(@network.cells.size, false)
  groups = copy @groups
  for panel in groups.value[group] { mark(edit stops, @sight(panel).value) }

  proof stops_are_the_group(@network.value, @mounts, groups.value[group], stops)

  found = Frozen.of(@network.flood(stops))
  @floods[group] = found
  found
}

fn mark(edit stops: List<Bool>, numbers: [Size]) {
  claim stops.size == (old stops).size
  claim every number in 0..stops.size {
    stops[number] == ((old stops)[number] or numbers.has(number))
  }

  for number in numbers { stops[number] = true }
}

// The rest of this file is the vocabulary of the claims.

pub spec fn reads_any(floor: Floor, mounts: [Mount], group: [Size], cell: Cell) -> Bool {
  any panel in group { panel < mounts.size and can_read(floor, mounts[panel], cell) }
}

// The walk is legal, and none of the group is read before its last step.
pub spec fn goes_around(floor: Floor, mounts: [Mount], group: [Size], walk: [Cell]) -> Bool {
  floor.is_legal(walk)
    and every at in 0..walk.size - 1 { not reads_any(floor, mounts, group, walk[at]) }
}

spec fn is_flood(
  floor: Floor,
  cells: [Cell],
  mounts: [Mount],
  group: [Size],
  reached: [Bool],
) -> Bool {
  reached.size == cells.size and every number, cell in cells {
    reached[number] == any walk: List<Cell> {
      goes_around(floor, mounts, group, walk) and walk[walk.size - 1] == cell
    }
  }
}
