# Reviews

## 2027-01-09, at 353c7af

I found one bug, which is about speed. I found no wrong verdict, no panic, and no save that dropped
her words without asking.

### What I tried

All of it was on the built program, in a real terminal.

- **The file:** replaced by a rename, cut short, removed, not UTF-8, turned into a pipe, behind a
  link that was then pointed elsewhere, in a folder that was replaced, and edited during Ctrl-Z.
- **Getting work back:** reload, undo, save and overwrite in several orders, and Ctrl-C with
  unsaved edits, over the window and twice running.
- **Odd text:** wide letters, emoji, tabs and escape codes in names, CR LF, ideas called `end` and
  `map`, a panel `f` titled "faces north", and a mistake 3,000 letters long.
- **Keys:** 240 random sessions on random plans, with keys typed ahead and the file rewritten
  meanwhile. Each ran once with arrows and once with `hjkl`, and the screens and files agreed. Also
  screens from 1 by 1 to 200 by 60.
- **Size:** up to 201 by 201 with 400 panels. Starting took under 1 s, and the keys kept up after
  the longest walks.

### Bugs

**1. A search for cures takes minutes on a large plan, if many panels introduce the idea.**

- *Input:* a map of 201 by 201, divided into 20 by 20 rooms of 9 by 9 cells, with a `+` in the
  middle of each inner wall and the entrance at (0, 5). Each room has one panel of range 3, at the
  west end of its north wall, facing south. Each panel introduces an idea of its own, and all but the
  first assume an earlier panel's. N of them, chosen at random, also have `introduces the ending`,
  and the last has `gives away the ending`. Press `p`, and `c` on the top row, which is that spoiler.
- *Right answer:* the cures within seconds. README.md says, with no condition, "On 201 by 201 with
  400 panels it takes 3 to 11 s".
- *What it did:* "Searching for cures…" for 3 s with N = 1, 38 to 46 s with N = 20, and 130 s with
  N = 60. It's only felt on very large plans: 101 by 101 with 100 panels and N = 20 took 2 s.

### For the owner to decide

I saw each of these. They look deliberate, or could fairly be wanted, but could hurt a user.

1. **`s` and `q` don't notice that the file has lost what's on the screen.** On the sample, press
   `p`, `c`, Enter and `s`. Then let an editor that still has the old text write it back. `s` now
   does nothing, `q` quits without asking, and the one-way door is gone. It's the same if the file is
   removed while there are no unsaved edits: `s` doesn't make it again, although NOTES.md says that
   saving does. Should `s` always be on offer?
2. **Taking back a reload can cost a change that was made by hand.** Change the door at (4, 12) to
   `<` in the file, and press `f`, `p`, `u` and `s`. It's overwritten without a question. For
   rewritten words it asks, but after `o` neither `u` nor anything else brings them back.
3. **A new flag can be out of sight.** If he knows 30 ideas and she has pressed PgDn to see them, the
   sidebar stays scrolled as he walks on. He can walk into a spoiler with no flag on the screen.
4. **Ideas that look alike can count as two.** With a no-break space in `introduces the wreck`, as
   pasted text may have, it says "B assumes the wreck, which no panel introduces". `Voss’s` and
   `Voss's` differ too, although case and repeated spaces are ignored.
5. **A give-away across a courtyard is called Safe.** With one cell of outside between him and a
   panel that's in range, it says "The story holds in any order". This is a rule in NOTES.md.
6. **An in door and an out door side by side, `^v`, are one door.** Enter never comes back round to
   `^v`. Only undo or the editor does.
