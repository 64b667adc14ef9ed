# The Story in Any Order

You know your exhibition's story in order, but visitors wander backward and skip rooms. This terminal program lets you walk a floor plan as one of them, and checks every other route for you. It finds where a visitor can be **baffled**, by a panel that assumes an idea he hasn't met, or have a surprise **spoiled**, by a panel that gives an idea away before its introduction.

    stet build -o tmp/story
    cp plans/marigold.plan tmp/
    tmp/story tmp/marigold.plan

The sample has seven problems, and four changes can mend them all. Press `p` and Enter to watch a visitor find the ending on a tea towel. It fits a terminal of 80 by 24, and larger plans scroll.

| Key | What it does |
|-|-|
| `w` | **Walk.** The arrows or `hjkl` move the visitor. The sidebar shows what he knows, and flags what goes wrong. Backspace takes back a step, and `n` starts a new visitor at the next entrance. |
| `p` | **Problems.** Each has a shortest walk that shows it, drawn on the plan, which Enter plays. Below them are the panels that are safe, because their introduction is unavoidable. |
| `a` | **Arrange.** Tab jumps between panels and doors. Enter picks a panel up and hangs it again, and `r` turns it. On a door, Enter goes through one-way, the other way and two-way. `u` undoes. The list keeps up with every change. |
| `s` | Saves the arrangement into the plan's file, and leaves your comments and layout alone. |
| `?`, `q` | Shows the legend, and quits. |

The list also has one-way doors that trap a visitor, and panels that nobody can get to, since shutting people in or out is no cure.

## Writing a plan

    // Comments take a line of their own.
    title Murder at the Manor
    range 2

    map
    ###A#####B###
    *.....+.....=
    #..1..#..2..#
    #############
    end

    room 1: Hall
    room 2: Library

    panel A faces south: A body is found
      introduces the murder
      text It was a dark and stormy night.

    panel B faces south: The verdict
      range 3
      assumes the murder
      gives away the culprit

- On the map, `#` is a wall, `.` is floor and a space is outside. `*` is an entrance, `=` an exit, `+` a door, and `^ > v <` are one-way doors.
- Any other character is the mark of a panel, which hangs on the wall there, or of a room, whose name goes there. Naming rooms is optional.
- A panel can have any number of `introduces`, `assumes`, `gives away` and `text` lines. Each tag names one idea, in any case.
- A visitor reads a panel whenever he's in front of it and within `range` cells, with no wall between them. A `range` above the first panel is for all of them, and is 3 if you leave it out.

## What's proved

For every exhibition, once it has been read from its file:

- A panel is read from exactly the cells that are in front of it, in range and in clear view.
- A visitor knows exactly the ideas on the panels that he has read, and is flagged for exactly those that he wasn't prepared for.
- Your visitor's walk starts at an entrance, and never goes through a wall or against a one-way door, even after an edit.
- Every problem comes with a legal walk. If it's a baffled visitor or a spoiler, taking that walk raises its flag.
- An introduction is found unavoidable only if no walk bypasses it, and a panel out of reach only if no walk reads it.
- Any flag that a legal walk could raise is found as a problem. So if there are no problems, nobody can be baffled or have a surprise spoiled.
- Moving a panel changes nothing but where it hangs, and changing a door leaves every cell that isn't a door alone.

Each save is checked to read back as the same exhibition before it's written.

The rest is only tested: reading the file, the screen and its keys, that the walks are the shortest, which doors are traps, and saving, even with a full disk, a power cut or a second copy running. The findings are also compared with a model that follows every possible visitor through small random plans.

Every change checks the whole plan again. That takes about 0.1 s for a map of 100 by 100 cells with 100 panels, and a little over a second for 200 by 200 with 400.

## The code

| In src/ | What it has |
|-|-|
| floor, reading, rooms, exhibition | The building, legal steps, lines of sight, and the two edits |
| story, visit | What panels need of a visitor, and what one walk makes of them |
| routes, traps, report | The search of all walks, and its findings |
| plan_file, document | The plan's text, and saving it |
| app, cursor | The state of the interface |
| view, the other views, wording | The screen and its keys |
