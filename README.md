# The Story in Any Order

You know your exhibition's story in order, but visitors wander backward and skip rooms. This terminal program lets you walk a floor plan as one of them, and checks every other route for you. It finds where a visitor can be **baffled**, by a panel that assumes an idea he hasn't met, or have a surprise **spoiled**, by a panel that gives an idea away before its introduction.

    stet build -o tmp/story
    cp plans/marigold.plan tmp/
    tmp/story tmp/marigold.plan

The sample has seven problems, and four changes can mend them all. Press `p` and Enter to watch a visitor find the ending on a tea towel, or `p` and `c` to see how to stop him. It fits a terminal of 80 by 24, and larger plans scroll.

| Key | What it does |
|-|-|
| `w` | **Walk.** The arrows or `hjkl` move the visitor. The sidebar shows what he knows, and flags what goes wrong. PgUp and PgDn scroll it, and a new flag brings it back to its top. Backspace takes back a step, and `n` starts a new visitor at the next entrance. |
| `p` | **Problems.** Each has a shortest walk that shows it, drawn on the plan, which Enter plays. Below them are the panels that are safe, because their introduction is unavoidable. `u` undoes an edit. |
| `c` | **Cures,** for the selected Baffled, Spoiled, Trapped or Out of reach row. Up, Down, `j` and `k` choose one, and Left, Right, `h` and `l` go through a panel's places. The plan previews it, with `◇◇` on the panel's other curing walls, and the box names the rows that it would mend. Enter makes the edit. Escape goes back, or abandons a long search. |
| `a` | **Arrange.** Tab jumps between panels and doors. Enter picks a panel up and hangs it again, and `r` turns it. On a door, Enter goes through one-way, the other way and two-way. `u` undoes. The list keeps up with every change. |
| `t` | Opens a window with all that the box below the plan has to say: the whole of every panel in range, a problem's explanation and route, every row that a cure would mend, or every tag at the cursor. Up, Down, `j`, `k`, PgUp and PgDn scroll it, and Escape or `t` closes it. |
| `f` | Reads the plan's file again, in any mode, so that you can rewrite it in your editor without quitting. With unsaved edits it asks first: `d` discards them, and Escape goes back. If the file can't be read or has a mistake, it says why and changes nothing. `u` takes a reload back like an edit, and `s` then asks before it overwrites your rewrite. |
| `s` | Saves the arrangement into the plan's file, and leaves your comments and layout alone. Even with no edits, it makes a missing file again, and asks before it overwrites one that was changed elsewhere. Otherwise, with nothing to save, it writes nothing. |
| `q` | Quits. It asks first if you have unsaved edits, if the file is missing or can't be read, or if it has changed since you saved and you haven't reloaded it. `s` then saves, `d` discards, and Escape goes back. |
| Ctrl-C | Quits with exit code 130. Where `q` would ask, it asks too, and only a second Ctrl-C straight after it quits without saving. |
| `?` | Shows the legend. |

The list also has one-way doors that trap a visitor, and panels that nobody can get to, since shutting people in or out is no cure.

A cure is a single edit: one panel moved or turned, or one door in another setting. It makes the row Safe, or its door trap nobody, or its panel readable. It adds no problem, and puts no panel out of reach. Those that leave the fewest problems come first. Cells are given as (across, down), from (0, 0) at the top left.

## Writing a plan

    // Comments take a line of their own.
    title Murder at the Manor
    range 2

    map
    ###A#####B###
    *.....+.....=
    #..1..#..2..#
    #############
    end

    room 1: Hall
    room 2: Library

    panel A faces south: A body is found
      introduces the murder
      text It was a dark and stormy night.

    panel B faces south: The verdict
      range 3
      assumes the murder
      gives away the culprit

- On the map, `#` is a wall, `.` is floor and a space is outside. `*` is an entrance, `=` an exit, `+` a door, and `^ > v <` are one-way doors.
- Any other character is the mark of a panel, which hangs on the wall there, or of a room, whose name goes there. Naming rooms is optional.
- A panel can have any number of `introduces`, `assumes`, `gives away` and `text` lines. Each tag names one idea.
- When ideas are compared, case and repeated spaces are ignored, and so is whether an accent was typed separately from its letter. Apart from that, only these look-alikes count as the same:
  - Any of Unicode's space separators, such as the no-break space, counts as a space.
  - U+2018 and U+2019 count as `'`, U+201C and U+201D as `"`, and U+2010 to U+2015 as `-`.
  - U+00AD, U+200B, U+2060 and U+FEFF are ignored.
- A visitor reads a panel whenever he's in front of it and within `range` cells, with no wall or outside between them. A `range` above the first panel is for all of them, and is 3 if you leave it out.
- A plan has at most one `title`, which goes above the first panel. It has at most one `range` there, and one for each panel. Any other is refused as a mistake, even if it agrees.
- A line ends in LF or CR LF. Editors disagree about U+000B, U+000C, U+0085, U+2028, U+2029 and a CR that no LF follows, so a file that has one is refused, even if it's in a comment. The message names the first line with such an "unusual line break", counting by LF.

## What's proved

These hold for every plan that loads.

**The visitor**

- A panel is read from exactly the cells that are in front of it, in range and in clear view.
- A visitor knows exactly the ideas that were introduced or given away by the panels that he has read. He's flagged as baffled exactly when a panel assumes an idea that he didn't know before that step, and as spoiled exactly when it gives away one that hadn't been introduced before that step.
- He's flagged as trapped exactly when he can't get to any exit or entrance from where he stands. The flag is raised at the step that took away his last way out, and is for a door that the list has as a trap.
- His walk starts at an entrance, and never goes through a wall or against a one-way door. Any other step is allowed.
- After an edit, a reload or an undo, he keeps all of his walk up to the first step that's no longer legal. If his entrance has gone, a new visitor stands at the first one.

**The list**

- Every problem comes with a legal walk that shows it, and taking that walk raises the flag. For **Trapped**, its last step is into a one-way door: he could have left until then, and now he can't.
- No problem is missed. Any flag that a legal walk could raise is listed, and anyone who can't get out has gone into a door that's listed as a trap.
- **Safe** means that the panel can be reached, and that no walk to it bypasses the introduction. **Already spoiled** means that a walk can bypass the introduction, but only by reading a give-away first, so he isn't baffled.
- The panels that are **Out of reach** are exactly those that no walk reads. On every other panel, each `assumes` and `gives away` gets a verdict, and never two that disagree.
- The verdict is "The story holds in any order" exactly when nobody can be baffled, have a surprise spoiled or be trapped, and every panel can be read.
- Enter on a problem starts that problem's own walk, which is then played a step at a time.

**Arranging**

- The list is always about the plan as it stands.
- Hanging a panel moves that panel to the cursor, and changes nothing else in the plan. It's refused exactly when that isn't a free wall with an open cell in front. So every panel always has a wall cell of its own.
- Changing a door takes all the cells of that door to its next setting, and leaves every other cell alone.
- Undo brings back the plan and the list from before the last edit or reload, one at a time.
- Apart from a reload, and an undo that brings back an earlier plan, nothing that you do changes a title, a text, a tag, a range, a room or any cell that isn't a door.

**Cures**

- Every cure that's offered is an edit that's allowed, and that cures the row in the plan as it stands.
- Once a search has ended, every single edit that would cure the row is among those that it found.
- The rows that a cure is said to mend are exactly those that it does mend.
- Taking a cure leaves exactly the previewed plan, and one undo takes it back.
- In a cure's "Leaves 6 problems", the Baffled and Spoiled rows are counted right. Counting the traps is only tested.
- Until Enter, looking at cures leaves the plan, the visitor's walk and all that undo would bring back as they are.

**Reading**

- While the window that `t` opens is up, the plan, the visitor and the cursor stay as they are, and a walk that's being played waits.

**Reloading**

- After a reload, the plan and the list are just those that a fresh start on the text that was read would give, and nothing counts as unsaved.
- Reloading never writes to a file. If it fails, it leaves the plan, the visitor, what undo brings back and what counts as saved as they were.
- The plan is only reloaded after `f` with no unsaved edits, or after `d` when you're asked.
- The mode stays. The cures close, a played walk stops, a carried panel is let go and the top row is selected. The cursor stays in its cell, or goes to the visitor if that's off the map.
- A reload adds one step to undo if it changes the plan, and otherwise none.

**Saving**

- A file is only written after `s`, or after `o` when you're asked about overwriting.
- With unsaved edits, `q` only quits once you've saved them, or been asked and chosen to discard them.
- Unless you save or discard at its question, `q` only quits after reading the file. If you've saved and haven't reloaded since, it has to find there exactly what you last saved.
- Unless the key just before it was Ctrl-C too, Ctrl-C only quits if you have no unsaved edits and the file passes that same check. Otherwise it puts up the question.
- If the disk fails during a save, the plan counts as unsaved, whatever you undo, until a save or a reload succeeds.

### Where the proofs stop

- They start from the plan as it was read. That this is what your file meant is only tested.
- They stop short of the screen. That it shows the right labels and counts, and lights the right row, is only tested.
- "Unsaved" means that the plan differs from what this program last read or saved. That `f`, `s` and `q` look at the plan that's on the screen is only tested.
- They mostly say what an action does, and not which key leads to it. It's proved that only Enter makes an edit, only `u` undoes one, and Enter plays a problem's walk. So are the rules about keys under Reloading and Saving, though not that `f`, `s` and `q` do anything at all. The rest is only tested: the other keys, which edit Enter chooses, that every key is checked for being Ctrl-C, and the timers that play a walk and drive a search. The terminal library is trusted to say which key was pressed.
- They don't say that the program never crashes or hangs. Indexes and sums that aren't proved safe are checked as it runs.

### Checked as it runs

Each save is checked to read back as the same exhibition before it's written.

### Only tested

- Reading the file, and that a save keeps your comments and layout. Both are compared with generated plans that are written out independently.
- Which line breaks are refused, and which spellings are one idea. Both are tried with every character below U+10000, and in generated plans.
- That a save puts the plan on the screen into the file, and asks first if the file was changed elsewhere. The tests include a full or failing disk, a power cut and a second copy running.
- That `s` makes a missing file again, and writes nothing if there's nothing to save. That `q` gives the right reason for asking, and doesn't ask without one.
- That a plan whose reload was undone is saved with its own words and comments, and only over a rewrite if you say so. Rewrites, removals, reloads, edits, undos, saves and quitting in random orders are compared with a model.
- That the walks are the shortest, and that nothing is listed twice. The findings are compared with a model that follows every possible visitor through small random plans.
- The order of the cures, that none comes twice, and that the edits they're drawn from are just those that Arrange can make. They're compared with making every edit in small random plans and in the sample, and checking the whole plan again each time.
- That a search ends, and how soon.
- The names of rooms along a walk, at a trap and in a cure.
- That a visitor's flags come latest first, that none comes twice, and that a new one brings the sidebar back to its top.
- The screen. The sidebar and the list are compared with models too, and the window with generated texts, letter for letter. The footprints, and the tint of rooms' names, are read back from random plans.

## Speed

Every change checks the whole plan again, with one search of the building and at most two more for each idea. That takes under 0.1 s for a map of 100 by 100 cells with 100 panels and 100 ideas, and about 0.7 s for 200 by 200 with 400 of each. A reload costs the same as starting.

A search for cures tries every door setting, and every place for the panels that could matter, repeating only the searches of the building that the edit could change. On a map of 40 by 30 with 50 panels that usually takes under 0.05 s. The slowest found, where 49 panels of unlimited range each have a thousand curing places, takes about 1 s. On 201 by 201 with 400 panels it takes 3 to 11 s, and Escape abandons it within about 0.2 s.

## The code

| In src/ | What it has |
|-|-|
| floor, reading, rooms, exhibition | The building, legal steps, lines of sight, and the two edits |
| story, visit | What panels need of a visitor, and what one walk makes of them |
| routes, traps, report | The search of all walks, and its findings |
| changes, forecast, search | The single edits, whether one cures a row, and the search for all that do |
| network, reach | Quick searches of the building, and the ones that forecasts share |
| proofs/ | Lemmas for the longer proofs |
| plan_file, document | The plan's text, and saving and reloading it |
| app, cursor | The state of the interface |
| view, the other views, caption, wording | The screen and its keys |
