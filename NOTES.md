# Notes

## Open questions about the spec
None.

## Rules that always hold
1. A visitor learns an idea only by coming within reading range of a panel's front, and never from behind it or through a wall.
2. A walk starts at an entrance, and never goes through a wall or the wrong way through a one-way door.
3. Every reported problem comes with a legal walk that shows it.
4. An introduction is called unavoidable only if no route from an entrance bypasses it.
5. If the list has no problems, no walk can baffle a visitor, spoil a surprise or shut him in.
6. The list is always about the plan as it stands now.
7. Rearranging and saving never lose anything that I wrote.
8. An edit changes only the panel or door that I chose, and undo brings back the plan before the last edit or reload.
9. The sidebar says that he's trapped exactly when he can't get to any exit or entrance from where he stands.
10. Every word of a panel in range can be read at 80 by 24, except that a full row with soft hyphens can lose its last letters. Reading changes neither his walk nor the plan.
11. Every cure that's offered is one, and Enter leaves exactly the plan that was previewed, with the number of problems that was promised.
12. No single edit that would cure the row is left out.
13. Until Enter, looking at cures changes nothing: not the plan, the visitor, what undo brings back or what gets saved.
14. After a reload, the plan and the list are just those that a fresh start on that file would give.
15. Reloading never writes to the file, and a reload that fails changes nothing.
16. If the file has lost what I last saved, and I haven't reloaded it, `q` asks before it quits.
17. Where quitting would ask, Ctrl-C only quits if the key just before it was Ctrl-C too.
18. Spellings that count as one idea are one in the sidebar, the list and the cures, and saving keeps each as I wrote it.

## Other rules

### The visitor
- He steps north, east, south or west, and may stop anywhere. He may leave by an entrance as well as an exit, and can cross an exit either way.
- He reads whatever is in range, whichever way he's heading, and forgets nothing. Panels that one step brings into range don't prepare him for each other, since he could read either first.
- Range and sight are measured from the middle of a panel's face to the middle of his cell. Doors don't block the view, even one-way ones.
- A give-away teaches him its idea, so a panel that assumes it doesn't baffle him. It never counts as an introduction.

### Doors and panels
- A one-way door is entered and left only along its arrow. A door that fills a gap in a wall changes as one, however wide, and can point either way across it. Any other door cell changes alone, and can point all four ways.
- A wall cell holds one panel, which needs an open cell in front of it.
- A panel can tag an idea only once, however it's spelled, and an idea is shown as it was first spelled. A name that has nothing but spaces and ignored characters is refused as missing.

### The list
- Each `assumes` and `gives away` is judged for itself, and several introductions can cover the routes between them. "Already spoiled" rows and panels that are out of reach aren't counted as problems. The title bar counts those panels separately.
- A trap is the one-way door that takes away his last way out, and not any door beyond it. A wide one is listed once, with a walk into the nearest of its cells that traps him.
- A trap is named after the room whose floor its walk was last on, if that has a name. So it has none if an entrance is right in front of its door. His one flag for it names it as the list does, whichever way he came.

### Cures
- A cure adds no problem if those that it leaves were all listed, going by their kind, panel and idea, or their door, and never by their walks. It may turn other rows into "Already spoiled", which are neither counted as left nor named as mended.
- There's a row for each door setting that cures, and for each panel with a place that does, which counts by its best place. In a tie, doors come before panels: doors in reading order, with two-way before north, east, south and west, and panels in the file's order.
- A panel's places go by fewest left, shortest move (across plus down), reading order, and north, east, south, west. Its row goes back to the best place when another row is chosen.
- A cure names the room that the panel would face into, or the rooms beside the door. A wide door's cell is its first.
- While cures are shown or sought, `u` does nothing. A search goes on behind the help and the window, and shows no rows until it has them all.

### Edits, reloads and undo
- After any of them, the visitor keeps as much of his walk as is still legal. If his entrance has gone, a new visitor stands at the first one. The cursor stays in its cell, or goes to the visitor if that's off the map, which is as wide as its longest row.
- A reload keeps the mode. It closes the cures, stops a walk that's being played, lets go of a carried panel and selects the list's top row. If it leaves the plan as it was, it adds nothing to undo.

### The file
- The file is only looked at when she presses `f`, `s`, `q` or Ctrl-C, and any difference in its bytes is a change, even a comment. Nothing is saved until she asks, so a signal or a closed terminal drops unsaved edits.
- The plan is unsaved, and the bottom line shows `s save`, while it differs from what was last read or saved. After a save that the disk fails, it's unsaved whatever she undoes, until a save or a reload succeeds. With nothing to save, `s` says nothing, and doesn't count as a save for `q`.
- After a reload is undone, saving only asks if the file differs in more than its comments, its layout, its doors' settings and its panels' places. Overwriting then brings back the comments and layout that the file last had with the older words.
- A file that isn't UTF-8 "can't be read", and `s` offers to overwrite it. For any other that can't be read, `s` says why it wasn't saved. One that only has a mistake can be read.
- At the start, a mistake in the plan stops the program with exit code 1, and names the line. An unusual line break is reported ahead of any other mistake, with its code point. A range can be at most a million.

### The screen
- The box below the plan shows what fits in four lines, and only the titles if several panels are in range. The window that `t` opens is always on offer, fills the screen and opens at the top. Until it's closed, no key but its own and Ctrl-C does anything.
- A walk that's being played waits for the window, for the question about reloading, and for the message about a reload that failed.
- The sidebar goes back to its top whenever he gains a flag: by a step, in a played walk, by a reload, or as a new visitor at his entrance. Losing a flag, or a step that raises none, doesn't send it there.
- Every floor cell that he has left shows its footprint, so a room's name is left out while the walk on the plan touches it. The part of a name that covers shading takes its color, and is underlined.
- The warning about another Ctrl-C stays until the next key, however long that takes. A key that the terminal library doesn't recognize, such as the keypad's middle one, isn't seen at all.
