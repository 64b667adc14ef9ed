// The names of rooms. They only help to describe a walk, and play no part in any rule.
import ./floor { Cell, Direction, Floor }

// `mark` stands for it in the plan's file, in the cell where its name is drawn.
pub data Room { mark: Char, name: Text, label: Cell }

pub type Rooms { pub readonly named: List<Room>, index_at: Map<Cell, Size> }

// A name spreads from its label as far as the walls and doors. Where several share an open space,
// each cell goes to the nearest.
pub fn Rooms.new(floor: Floor, named: [Room]) -> Rooms {
  var index_at = Map<Cell, Size>(), edge = Deque<Cell>()
  for index, room in named {
    index_at[room.label] = index
    edge.push_back(room.label)
  }

  while edge.pop_front() is some(cell) {
    for direction in Direction.all {
      next = cell.next(direction)
      if floor.tile(next) is :floor and not index_at.has(next) {
        index_at[next] = index_at[cell]
        edge.push_back(next)
      }
    }
  }

  Rooms { named: copy named, index_at }
}

// Returns the names of the rooms that a walk goes through, in order.
pub fn Rooms.along(self, walk: [Cell]) -> List<Text> {
  var indexes = List<Size>()
  for cell in walk {
    if @index_at.get(cell) is some(index) and indexes.last() != index { indexes.push(index) }
  }

  indexes.map(index => @named[index].name).filter(name => not name.is_empty())
}

// Returns the name of the room that a walk was last in, if that room has one. A doorway is no room.
pub fn Rooms.last_on(self, floor: Floor, walk: [Cell]) -> Text? {
  cell = try walk.last_where(step => floor.tile(step) is :floor)
  @along([cell]).first()
}
