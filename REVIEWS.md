# Reviews

## 2027-01-09, at 353c7af

I found one bug, which is about speed. I found no wrong verdict, no panic, and no save that dropped
her words without asking.

### What I tried

All of it was on the built program, in a real terminal.

- **The file:** replaced by a rename, cut short, removed, not UTF-8, turned into a pipe, behind a
  link that was then pointed elsewhere, in a folder that was replaced, and edited during Ctrl-Z.
- **Getting work back:** reload, undo, save and overwrite in several orders, and Ctrl-C with
  unsaved edits, over the window and twice running.
- **Odd text:** wide letters, emoji, tabs and escape codes in names, CR LF, ideas called `end` and
  `map`, a panel `f` titled "faces north", and a mistake 3,000 letters long.
- **Keys:** 240 random sessions on random plans, with keys typed ahead and the file rewritten
  meanwhile. Each ran once with arrows and once with `hjkl`, and the screens and files agreed. Also
  screens from 1 by 1 to 200 by 60.
- **Size:** up to 201 by 201 with 400 panels. Starting took under 1 s, and the keys kept up after
  the longest walks.

### Bugs

**1. A search for cures takes minutes on a large plan, if many panels introduce the idea.**

- *Input:* a map of 201 by 201, divided into 20 by 20 rooms of 9 by 9 cells, with a `+` in the
  middle of each inner wall and the entrance at (0, 5). Each room has one panel of range 3, at the
  west end of its north wall, facing south. Each panel introduces an idea of its own, and all but the
  first assume an earlier panel's. N of them, chosen at random, also have `introduces the ending`,
  and the last has `gives away the ending`. Press `p`, and `c` on the top row, which is that spoiler.
- *Right answer:* the cures within seconds. README.md says, with no condition, "On 201 by 201 with
  400 panels it takes 3 to 11 s".
- *What it did:* "Searching for cures…" for 3 s with N = 1, 38 to 46 s with N = 20, and 130 s with
  N = 60. It's only felt on very large plans: 101 by 101 with 100 panels and N = 20 took 2 s.

### For the owner to decide

I saw each of these. They look deliberate, or could fairly be wanted, but could hurt a user.

1. **`s` and `q` don't notice that the file has lost what's on the screen.** On the sample, press
   `p`, `c`, Enter and `s`. Then let an editor that still has the old text write it back. `s` now
   does nothing, `q` quits without asking, and the one-way door is gone. It's the same if the file is
   removed while there are no unsaved edits: `s` doesn't make it again, although NOTES.md says that
   saving does. Should `s` always be on offer?
2. **Taking back a reload can cost a change that was made by hand.** Change the door at (4, 12) to
   `<` in the file, and press `f`, `p`, `u` and `s`. It's overwritten without a question. For
   rewritten words it asks, but after `o` neither `u` nor anything else brings them back.
3. **A new flag can be out of sight.** If he knows 30 ideas and she has pressed PgDn to see them, the
   sidebar stays scrolled as he walks on. He can walk into a spoiler with no flag on the screen.
4. **Ideas that look alike can count as two.** With a no-break space in `introduces the wreck`, as
   pasted text may have, it says "B assumes the wreck, which no panel introduces". `Voss’s` and
   `Voss's` differ too, although case and repeated spaces are ignored.
5. **A give-away across a courtyard is called Safe.** With one cell of outside between him and a
   panel that's in range, it says "The story holds in any order". This is a rule in NOTES.md.
6. **An in door and an out door side by side, `^v`, are one door.** Enter never comes back round to
   `^v`. Only undo or the editor does.

## 2027-01-09, a second look, at 51267f9

I found two small bugs: two more slow searches on very large plans, and a trap that lacks its room's
name. I found no panic, and no wrong verdict, walk or cure, except that an unusual line break can
hide a tag (see the second thing to decide). The program hasn't changed since the review above, so
its findings still stand.

### What I tried

All of it was on the built program, in a real terminal, and where the review above didn't look.

- **The answers:** I wrote a model from README.md and NOTES.md, and compared the screen with it on
  135 random plans, with wide and free-standing doors, pillars, holes and several entrances. They
  agreed on every list, on 209 played walks, on 268 lists of cures with their order and counts, and
  on 140 files that were saved after a cure.
- **Text that looks like something else:** a comment after a tag, a tag inside a text, a comma
  between ideas, the plan twice over, UTF-16, other line breaks, and very long words and ideas.
- **Saving and starting:** a name of 255 bytes, a newline in the name, a hard link, a limit on the
  file's size, a folder that was removed and put back, two copies on one file, and pipes in and out.
- **Keys:** pasted text, Ctrl and Alt keys, PgDn in Arrange, and a closed terminal.
- **Size, in other shapes:** open halls, one long winding route, long ranges, three ideas to a
  panel, a panel that gives away 90 ideas, cures for traps and for panels out of reach, and up to
  300 edits in a row.

### Bugs

**1. A search for cures is also slow with long ranges, or for a trap.** Unlike the bug above, these
need only one panel to introduce each idea.

- *Input:* the 201 by 201 plan above, without "the ending". Either (a) give every panel a range of
  200, and press `p` and `c`. Or (b) keep the range of 3, make the door at (190, 195) `>` and the one
  at (195, 190) `#`, and press `p`, End and `c`, on the Trapped row.
- *Right answer:* the cures in "3 to 11 s", as README.md says of this size.
- *What it did:* (a) took 23 to 48 s, and 32 to 80 s with a range of a million. (b) took 21 to 34 s.
  The machine's speed varied, but neither used under 21 s of processor time when I measured that.
  A Baffled row took 7 s with a range of 3, and 9 s with 30. At 101 by 101, (a) took 5 s and (b) 2 s.

**2. A trap isn't named after its room if the entrance is right in front of it,** as with stairs
that come up inside a room. It's only the name that's missing.

- *Input:* this plan, and `p`.

      map
      #########
      #.1.#.2.#
      #..*>...#
      #########
      end
      room 1: Hall
      room 2: Den

- *Right answer:* "Trapped: a one-way door out of Hall". NOTES.md says that a trap is "named after
  the room that it leads out of, if that has a name".
- *What it did:* "Trapped: a one-way door".

### For the owner to decide

I saw each of these. They look deliberate, or could fairly be wanted, but could hurt a user.

1. **One Ctrl-C at the question about quitting drops her edits.** On the sample, press `p`, `c`,
   Enter, `q` and Ctrl-C. It exits with 130, and the edit is lost. She may well have meant "cancel",
   and the question doesn't mention that key. NOTES.md says that it takes "a second Ctrl-C", and at
   `f`'s question, which has the same title, the first one doesn't quit.
2. **An unusual line break can hide a spoiler.** In the plan below, end the `panel A` line with
   U+2028, as pasted text may, or with a lone CR. The tag becomes part of A's title, and "Spoiled: A
   gives away the culprit" turns into "The story holds in any order". The only sign is the title
   itself, "A: Shop?  gives away the culprit". Should such a line be split, or refused?

       map
       ##A###B##
       *.......=
       #########
       end
       panel A faces south: Shop
         gives away the culprit
       panel B faces south: The verdict
         introduces the culprit

3. **The best cure can hang a panel inside a doorway.** In the plan below, `p` and `c` offer only
   "Move A to (0, 1) facing south" and the place opposite. Those are the two sides of the entrance
   itself, and the words don't say so. NOTES.md allows it, since a doorway is an open cell.

       range 1
       map
       ###A#####
       #.......#
       *.......#
       #.......#
       #######B#
       end
       panel A faces south: The crime
         introduces the culprit
       panel B faces north: Shop
         gives away the culprit

4. **Memory grows with every edit, without a limit.** On 201 by 201, with one winding route and 399
   problems, 60 changes of a door took it from 33 MB to 635 MB. On 101 by 101, with three `assumes`
   to a panel, 300 changes took it to 625 MB. Should undo go back only so far?
