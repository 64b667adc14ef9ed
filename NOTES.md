# Notes

## Open questions about the spec
None.

## Rules that always hold
1. A visitor learns an idea only by coming within reading range of a panel's front, and never from behind it or through a wall.
2. A walk starts at an entrance, and never goes through a wall or the wrong way through a one-way door.
3. Every reported problem comes with a legal walk that shows it.
4. An introduction is called unavoidable only if no route from an entrance bypasses it.
5. If the list has no problems, no walk can baffle a visitor, spoil a surprise or shut him in.
6. The list is always about the plan as it stands now.
7. Rearranging and saving never lose anything that I wrote.
8. An edit changes only the panel or door that I chose, and undo brings back the plan before the last edit or reload.
9. The sidebar says that he's trapped exactly when he can't get to any exit or entrance from where he stands.
10. Every word of a panel in range can be read at 80 by 24, and reading changes neither his walk nor the plan.
11. Every cure that's offered is one, and Enter leaves exactly the plan that was previewed, with the number of problems that was promised.
12. No single edit that would cure the row is left out.
13. Until Enter, looking at cures changes nothing: not the plan, the visitor, what undo brings back or what gets saved.
14. After a reload, the plan and the list are just those that a fresh start on that file would give.
15. Reloading never writes to the file, and a reload that fails changes nothing.
16. If the file has lost what I last saved, and I haven't reloaded it, `q` asks before it quits.
17. Where quitting would ask, Ctrl-C only quits if the key just before it was Ctrl-C too.
18. Spellings that count as one idea are one in the sidebar, the list and the cures, and saving keeps each as I wrote it.

## Other rules
- A panel spoils an idea if it gives it away before the visitor has read an introduction, which is where the writer means it to be found out.
- A give-away teaches. A visitor who has had an idea spoiled knows it, so a panel that assumes it doesn't baffle him. It never counts as an introduction, though.
- "Unavoidable" is judged for each panel that assumes the idea or gives it away: no walk from an entrance gets within range of that panel without first getting within range of an introduction. Several panels that introduce one idea can cover the routes between them.
- Panels that one step brings into range don't prepare him for each other, since he could read either first.
- The outside blocks the view as a wall does. So a give-away that's in range across a courtyard or a stairwell isn't reported.
- No walk starts at an exit, but one can be crossed either way if it has floor on both sides, as for a forecourt.
- A visitor steps north, east, south or west, and may stop anywhere. He reads whatever is in range, whichever way he's heading, and forgets nothing.
- Range and sight are measured from the middle of a panel's face to the middle of his cell. Doors don't block the view, even one-way ones, so a panel can be glimpsed from the next room.
- A one-way door is entered and left only along its arrow. A door that's several cells wide changes as one.
- A door that fills a gap in a wall can be made to point either way across it. Any other door cell changes alone, and can point all four ways.
- A trap is the one-way door that takes away his last way out, and not any door beyond it. A wide one is listed once, with a walk into the nearest of its cells that traps him. It's named after the room that it leads out of, if that has a name.
- The step into a trap raises one flag, which stays until that step is taken back or an edit gives him a way out. It names the door as the list does, whichever way he came to it.
- He may leave by an entrance as well as an exit.
- A wall cell holds one panel, which needs an open cell in front of it. To stand a panel in the middle of a room, draw a wall there.
- A panel can tag an idea only once, however it's spelled. An idea is shown as it was first spelled. A name that has nothing but spaces and ignored characters is refused as missing.
- "Safe" is only said of a panel that somebody can reach. "Already spoiled" is for one that he can reach with no introduction, but only after a give-away, and isn't counted as a problem.
- A panel that's out of reach isn't counted as a problem, since no walk shows it. The title bar counts those separately.
- After an edit, a reload or an undo, the visitor keeps as much of his walk as is still legal. If his entrance has gone, a new visitor stands at the first one.
- After a reload or an undo, the cursor stays in its cell, or goes to the visitor if that's off the map. The map is as wide as its longest row.
- A reload keeps the mode. It closes the cures, stops a walk that's being played, lets go of a carried panel and selects the list's top row.
- A reload that leaves the plan as it was adds nothing to undo. Any other is undone where edits are, in Problems and Arrange.
- With unsaved edits, `f` asks first and reads the file at `d`. If that fails, she still has them. A walk that's being played waits for the question, and for the message about a failure.
- Undoing a reload leaves the file alone, so the plan counts as unsaved. If the file differs in more than its comments, its layout, its doors' settings and its panels' places, saving would lose what she wrote, so it asks first. Overwriting then brings back the comments and layout that the file last had with the older words.
- A cure is one panel moved or turned, or one door in another setting. It mends the row, adds no problem and puts no panel out of reach. Only "Safe" mends a Baffled or Spoiled row. A problem is known by its kind, panel and idea, or by its door, and never by its walk.
- A cure may turn another row from "Safe" to "Already spoiled", since that isn't a problem. A problem that becomes "Already spoiled" isn't among those left, but the box doesn't name it as mended.
- There's a row for each door setting that cures, and for each panel with a place that does. Those that leave the fewest problems come first, a panel counting by its best place. Then doors come before panels: doors in reading order, with two-way before north, east, south and west, and panels in the file's order.
- A panel's places go by fewest left, shortest move (across plus down), reading order, and north, east, south, west. Its row goes back to the best place when another row is chosen.
- A cure gives its cell as (across, down), from (0, 0), and a wide door's is its first. It names the room that the panel would face into, or the rooms beside the door.
- While cures are shown or sought, `u` does nothing, and `s` saves the plan without the preview. A search goes on behind the help and the window, and shows no rows until it has them all.
- Nothing is saved until she asks. A signal or a closed terminal drops unsaved edits.
- The warning about another Ctrl-C stays until the next key, however long that takes. A key that the terminal library doesn't recognize, such as the keypad's middle one, isn't seen at all.
- If the file was changed elsewhere after it was last opened, reloaded or saved, saving asks before it overwrites that. If it was removed, saving makes it again.
- Any difference in the file's bytes is a change, even a comment. The file is only looked at when she presses `f`, `s`, `q` or Ctrl-C.
- The bottom line only shows `s save` while there are unsaved edits. With nothing to save, `s` says nothing, and doesn't count as a save when `q` decides whether to ask.
- A file that isn't UTF-8 "can't be read", so `q` asks about it, and `s` offers to overwrite it. For any other that can't be read, `s` says why it wasn't saved. One that only has a mistake can be read.
- A save that the disk fails may still have replaced the file. So until a save or a reload succeeds, the plan counts as unsaved even if she undoes everything.
- The box below the plan shows what fits in four lines, and only the titles if several panels are in range. `t` is always on offer, and its window has the rest, including the tags of a carried panel that can't hang at the cursor.
- The window fills the screen, and opens at the top. Until it's closed, no key but its own and Ctrl-C does anything.
- The sidebar goes back to its top whenever he gains a flag: by a step, in a played walk, by a reload, or as a new visitor at his entrance. Losing a flag, or a step that raises none, doesn't send it there.
- Every floor cell that he has left shows its footprint, so a room's name is left out while the walk on the plan touches it. The part of a name that covers shading takes its color, and is underlined.
- At the start, a mistake in the plan stops the program with exit code 1, and names the line. A range can be at most a million.
- An unusual line break is reported ahead of any other mistake, with its code point.
