# Notes

## Open questions about the spec
- **What does a panel spoil by giving an idea away?** We take the panel that introduces an idea to be where the writer means it to be found out. So a panel spoils the idea if it gives it away before the visitor has read an introduction.
- **Does a give-away teach?** We say that it does. A visitor who has had an idea spoiled knows it, so a panel that assumes it doesn't baffle him. It never counts as an introduction, though.
- **Unavoidable on the way to what?** A visitor can stop anywhere, so we judge it for each panel that assumes the idea or gives it away: no walk from an entrance gets within range of that panel without first getting within range of an introduction. Several panels that introduce one idea can cover the routes between them.
- **Which panel is read first, if one step brings two into range?** It could be either, so neither prepares him for the other. That can report too much, but never too little.

## Rules that always hold
1. A visitor learns an idea only by coming within reading range of a panel's front, and never from behind it or through a wall.
2. A walk starts at an entrance, and never goes through a wall or the wrong way through a one-way door.
3. Every reported problem comes with a legal walk that shows it.
4. An introduction is called unavoidable only if no route from an entrance bypasses it.
5. If the list has no problems, no walk can baffle a visitor or spoil a surprise.
6. The list is always about the plan as it stands now.
7. Rearranging and saving never lose anything that I wrote.
