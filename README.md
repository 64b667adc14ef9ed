# The Story in Any Order

You know your exhibition's story in order, but visitors wander backward and skip rooms. This terminal program lets you walk a floor plan as one of them, and checks every other route for you. It finds where a visitor can be **baffled**, by a panel that assumes an idea he hasn't met, or have a surprise **spoiled**, by a panel that gives an idea away before its introduction.

## Trying it

From the project's folder, build the program and open a copy of the sample plan:

    stet build -o tmp/story
    cp plans/marigold.plan tmp/
    tmp/story tmp/marigold.plan

The sample fits a terminal of 80 by 24, and larger plans scroll. It has seven problems, and four edits can mend them all.

1. Press `p` to list the problems. The first is "Spoiled: H gives away the faked sinking".
2. Press Enter to watch a visitor walk into the shop and find the ending on a tea towel.
3. Press `p` and `c` to see the cures. The first makes the door between the foyer and the shop one-way.
4. Press Enter to take that cure, which leaves six problems. Press `c` and Enter three more times, and the list says "The story holds in any order."
5. Press `s` to save the new arrangement, and `q` to quit.

## The keys

| Key | What it does |
|-|-|
| `w` | **Walk.** The arrows or `hjkl` move the visitor. The sidebar shows what he knows, and flags what goes wrong. PgUp and PgDn scroll it, and a new flag brings it back to its top. Backspace takes back a step, and `n` starts a new visitor at the next entrance. |
| `p` | **Problems.** Each has a shortest walk that shows it, drawn on the plan, which Enter plays. Below them are the panels that are safe, because their introduction is unavoidable. `u` undoes an edit. |
| `c` | **Cures,** for the selected Baffled, Spoiled, Trapped or Out of reach row. Up, Down, `j` and `k` choose one, and Left, Right, `h` and `l` go through a panel's places. The plan previews it, with `◇◇` on the panel's other curing walls, and the box names the rows that it would mend. Enter makes the edit. Escape goes back, or abandons a long search. |
| `a` | **Arrange.** Tab jumps between panels and doors. Enter picks a panel up and hangs it again, and `r` turns it. On a door, Enter goes through one-way, the other way and two-way. `u` undoes. The list keeps up with every change. |
| `t` | Opens a window with all that the box below the plan has to say: the whole of every panel in range, a problem's explanation and route, every row that a cure would mend, or every tag at the cursor. Up, Down, `j`, `k`, PgUp and PgDn scroll it, and Escape or `t` closes it. |
| `f` | Reads the plan's file again, in any mode, so that you can rewrite it in your editor without quitting. With unsaved edits it asks first: `d` discards them, and Escape goes back. If the file can't be read or has a mistake, it says why and changes nothing. `u` takes a reload back like an edit, and `s` then asks before it overwrites your rewrite. |
| `s` | Saves the arrangement into the plan's file, and leaves your comments and layout alone. Even with no edits, it makes a missing file again, and asks before it overwrites one that was changed elsewhere. Otherwise, with nothing to save, it writes nothing. |
| `q` | Quits. It asks first if you have unsaved edits, if the file is missing or can't be read, or if it has changed since you saved and you haven't reloaded it. `s` then saves, `d` discards, and Escape goes back. |
| Ctrl-C | Quits with exit code 130. Where `q` would ask, it asks too, and only a second Ctrl-C straight after it quits without saving. |
| `?` | Shows the legend. |

Besides the **Baffled** and **Spoiled** rows, the list has a **Trapped** row for each one-way door that shuts a visitor in, and an **Out of reach** row for each panel that nobody can get to. A row is **Safe** if its panel can be reached, and no walk to it bypasses the introduction. It's **Already spoiled** if a walk can bypass the introduction, but only by reading a give-away first, so that he isn't baffled.

A cure is a single edit: one panel moved or turned, or one door in another setting. It makes the row Safe, or its door trap nobody, or its panel readable. It adds no problem, and puts no panel out of reach. Those that leave the fewest problems come first. Cells are given as (across, down), from (0, 0) at the top left.

## Writing a plan

A plan is a text file like this one:

    // Comments take a line of their own.
    title Murder at the Manor
    range 2

    map
    ###A#####B###
    *.....+.....=
    #..1..#..2..#
    #############
    end

    room 1: Hall
    room 2: Library

    panel A faces south: A body is found
      introduces the murder
      text It was a dark and stormy night.

    panel B faces south: The verdict
      range 3
      assumes the murder
      gives away the culprit

- On the map, `#` is a wall, `.` is floor and a space is outside. `*` is an entrance, `=` an exit, `+` a door, and `^ > v <` are one-way doors.
- Any other character is the mark of a panel, which hangs on the wall there, or of a room, whose name goes there. Naming rooms is optional. To stand a panel in the middle of a room, draw a wall there.
- A panel can have any number of `introduces`, `assumes`, `gives away` and `text` lines. Each tag names one idea.
- When ideas are compared, case and repeated spaces are ignored, and so is whether an accent was typed separately from its letter. Apart from that, only these look-alikes count as the same:
  - Any of Unicode's space separators, such as the no-break space, counts as a space.
  - U+2018 and U+2019 count as `'`, U+201C and U+201D as `"`, and U+2010 to U+2015 as `-`.
  - U+00AD, U+200B, U+2060 and U+FEFF are ignored.
- A visitor reads a panel whenever he's in front of it and within `range` cells, with no wall or outside between them. A `range` above the first panel is for all of them, and is 3 if you leave it out.
- A plan has at most one `title`, which goes above the first panel. It has at most one `range` there, and one for each panel. Any other is refused as a mistake, even if it agrees.
- A line ends in LF or CR LF. Editors disagree about U+000B, U+000C, U+0085, U+2028, U+2029 and a CR that no LF follows, so a file that has one is refused, even if it's in a comment. The message names the first line with such an "unusual line break", counting by LF.

## What's proved

The compiler proves these for every plan that loads.

- **A visitor only learns what he could have read.** He reads a panel just when he's in front of it, in range and in clear view, and he knows exactly the ideas that those panels introduce or give away. He never walks through a wall or against a one-way door.
- **Every problem is real.** It comes with a legal walk from an entrance, and taking that walk raises its flag.
- **No problem is missed.** A row is only Safe if no walk bypasses the introduction. The story "holds in any order" exactly when nobody can be baffled, have a surprise spoiled or be trapped, and every panel can be read. The list is always about the plan as it stands.
- **Every cure works, and none is left out** once the search has ended. Taking one leaves exactly the plan that was previewed.
- **Arranging changes only the panel or door that you chose.** It never touches your words, and undo brings back the plan from before.
- **Your file is only written when you ask,** and never by a reload. If you have unsaved edits, or the file has lost your last save and you haven't reloaded it, `q` doesn't quit until you save or discard, and Ctrl-C doesn't quit unless you press it twice running.

There are smaller claims too, about the sidebar's flags, reloading and what waits while a window is open. `stet prove --list-claims` prints them all.

## What's only tested

The proofs start from the plan as it was read, and stop short of the screen. They trust the terminal library to say which key was pressed, and they don't say that the program never crashes or hangs. These jobs are only tested, most of them against simple models on random plans:

- **Reading your file.** That includes which line breaks are refused, and which spellings count as one idea.
- **What a save writes.** Tests show that it keeps your comments and layout, makes a missing file again, and asks before it overwrites a change from elsewhere. They include a full or failing disk, a power cut and a second copy running. Each save is also checked as it runs, to see that it reads back as the same exhibition.
- **The screen and the keys.** That covers every label, count and room's name, the order of the flags, and the timers. It also covers which key does what, that every key is checked for being Ctrl-C, and that `f`, `s` and `q` look at the plan that's on the screen.
- **The order and the size of the answers.** Tests show that the walks are the shortest, that nothing is listed twice, that the cures are in order, and that the traps in "Leaves 6 problems" are counted right. They also show that a search ends, and that it draws on just the edits that Arrange can make.

To run the proofs and the tests, use `stet prove --thorough` and `stet test --thorough --scripts`.

## Limits

- **Large plans are slower.** Every edit or reload checks the whole plan again. That takes under 0.1 s for a map of 100 by 100 cells with 100 panels and 100 ideas, and about 1 s for 201 by 201 with 400 of each.
- **A search for cures can take minutes on a very large plan.** On 40 by 30 with 50 panels it usually takes under 0.05 s, and the slowest found takes about 1 s. On 201 by 201 with 400 panels it takes 3 to 11 s in simple cases, but it took 176 s where 60 panels introduce the idea, 31 s with a range of 200, and 15 s for a trap. On 101 by 101 with 100 panels such searches took under 3 s, although one where 60 of the 100 introduce the idea took 9 s. Escape abandons a search.
- **Undo has no limit, so memory grows with every edit.** On 201 by 201 with one winding route, 60 edits took it from 32 MB to 617 MB.
- **A trap has no room's name if an entrance is right in front of its door.** It's still listed, as "a one-way door".
- **A full row of text that has soft hyphens (U+00AD) can lose its last letters on the screen,** even in the window that `t` opens. For example, "never" with one in its middle has been drawn as "n" and "er". The file keeps every letter.

## The code

| In src/ | What it has |
|-|-|
| floor, reading, rooms, exhibition | The building, legal steps, lines of sight, and the two edits |
| story, visit | What panels need of a visitor, and what one walk makes of them |
| routes, traps, report | The search of all walks, and its findings |
| changes, forecast, search | The single edits, whether one cures a row, and the search for all that do |
| network, reach | Quick searches of the building, and the ones that forecasts share |
| proofs/ | Lemmas for the longer proofs |
| plan_file, document | The plan's text, saving and reloading it, and whether the file has your work |
| app, cursor | The state of the interface |
| view, the other views, caption, wording | The screen, and the keys of each mode |
| file_view | The keys that reload, save and quit, and their questions |
| main | The start, and the loop that runs the views |

A module's tests are beside it, in a .tests file. Those of the screen share the `Screen` in view.tests. The ones in saving.tests, reloading.tests, quitting.tests and file_model.tests run the whole program on a simulated machine, with the helpers in main.tests. test/real_terminal.stet runs the built program on a real terminal, with the largest plans.
