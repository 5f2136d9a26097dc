# Notes

## Open questions
There are none.

## Rules that must always hold
1. A tile glints for me only when its tilt reflects a flame toward me.
2. While my picture is up, every dot of it glints from my spot at my moment. Whatever else is hung
   or taken down, my tiles aren't turned, my finds are kept, my blanks stay reserved, and no dark
   one is lit. A later picture may share a tile that already glints in a blank of mine, and keep
   that lit.
3. A drawing is hung whole or refused whole, and a refusal leaves the wall untouched.
4. No tile stays tilted, and no blank stays reserved, unless a picture that's up needs it.
5. What I was told survives a crash: a picture that's hung or found is still so until it's taken
   down, and one that's down stays down. But a file that's cut short after a crash may open without
   it.
6. Nobody is told my picture's spot and moment until they have found it. Being the keeper shows no
   spot, moment, drawing or time of a find.
   - A visitor who hasn't found it may learn its number, title, artist, number of dots and number of
     finders, and the names of the first ten in order. They're never told the time of a find, since
     its seconds can be the moment.
   - From a look, they learn how many of its tiles glint and which band its spot is in, if they're
     hunting it, and otherwise only whether it's a glimpse or a find. Each look gives the time.
   - From a whole `watch`, they learn whether the spot that they're hunting is one pace away. That
     advice is always true, and never says which way.
   - The tiles are no secret. Anyone may learn which cells glint from any spot by any flame, and,
     from a preview or a `hang`, which cells could take a dot. That shows reserved blanks too.
   - Whoever takes it down learns how many of its tiles were freed, and how many were kept.
   - The map shows where every visitor stands, including an artist at their own picture.
   - Nothing else that they're sent depends on the spot or the moment. But both can be worked out
     from those answers, by walking and trying, by previews, or by watching for another's find.
7. Only its artist or the keeper takes a picture down. After that, nobody glimpses or finds it, and
   its spot and moment aren't announced.
8. No picture is renumbered, and no number is given twice.
9. The finders that are shown are that picture's earliest, each once. With the "more", they add up
   to the count in its first line. Asking for them is no look: it finds nothing, and changes
   nothing.
10. Whatever its title, a picture is shown between just two double quotes, and what follows them is
    the server's own.
11. Only its own key lets anyone in under a name that's taken.
12. Asking for help or leaving at the door never signs a name.
13. A newcomer's name and key are in sight, on one unbroken line, at their first prompt in a window
    of 80 by 24.

## Other rules
These are the ones that neither SPEC.md nor README.md gives.

### The door and the connection
- A name is 1 to 16 of a-z, 0-9, - and _, in any case, even after `--keeper`. Names are never freed.
- A lost key can't be replaced, and keys travel in the clear. A crash or a shutdown as a name is
  signed can lose its key before it's sent.
- At the door, `help`, `?` and `quit` count only alone on a line, in any case, and cost no quota.
  With a second word, `help` or `quit` is a name, so whoever already holds one comes in by its key.
- Once a connection is told that a name is taken, a lone word of more than 16 characters (not bytes)
  is the key to the last such name, and is answered as that name and key on one line are.
- Once the book is full, a new name is told so and turned away, even if its address has spent its
  share or the disk is failing. "Just now" is only for a name whose save failed or is in doubt.
- An address may sign 500 names a day. Its quota of pictures refills through the day, and a restart
  resets both. A preview, a refusal and a removal cost no quota, and a removal gives none back.
- A bad name, a wrong key, a line over 256 bytes, a line left unfinished for a minute or 30 idle
  minutes ends a connection. A mistyped command doesn't. Any input ends a `watch` or a `wait`.
- When the server is busy, addresses take turns, and one address's connections wait for each other.
- The hall admits four connections for each MB of the server's memory, and tells the rest it's full.

### Looking and hunting
- Each visit starts at M13, with a lit candle and no drawing.
- The moment is the second hand of the server's clock.
- Of other visitors' candles, only those at the three nearest spots light the wall.
- A visitor finds a picture when one flame, anyone's, lights nine tenths of its tiles while they
  stand within a pace of its spot. From further off it's only a glimpse, and a preview is no find.
  Each name may find every picture.
- A look names only the three oldest pictures that it glimpses, and the map the ten nearest
  visitors.
- A hunter's clue gives the distance to the spot in six bands, and how many of the tiles glint.
  The bands end at 1, 3, 6, 11 and 18 paces. A hunt ends when its find is saved.
- The advice to take a step is decided as the `watch` ends, and the hunt goes on after it.
- Whoever hunts a picture that comes down is told so once, in place of their next clue, and their
  hunt ends. A `watch` tells them at its next moment, even if the wall looks the same, and goes on.
- A find's time is the server's clock as its save begins, and seeing the picture again doesn't move
  it. It's shown in UTC. If the clock is set back, finders go by the times that were saved.
- `list FROM` shows the first 20 pictures that are up from that number on. "You have found" counts
  only pictures that are up. A number too large for 64 bits is a bad number.

### Hanging and taking down
- A new wall's six pictures are by `the-founder`, a name that nobody can take. That name and those
  pictures count toward the hall's limits, and a picture that's down doesn't.
- A title is 1 to 40 printable ASCII characters. It's saved as it was typed, and each double quote
  in it is shown as a single one.
- A drawing's blanks include any margin that was typed, but spaces at the end of a row don't widen
  it. Two pictures have the same blank if it's in the same cell, for the same spot and moment.
- A drawing with earlier glints in its blanks is hung all the same, and the reply counts those
  strays.
- The server picks the place that lacks the fewest tiles, and then has the fewest strays. Ties go by
  how many pictures are up, and never by the spot or the moment, which the place would show.
- A refused drawing stays in hand. Hanging it, or typing `draw`, clears it.
- A `hang` or a removal whose save surely failed says that the wall is untouched.
- A drawing comes back only on the connection that took it down, and only once that's saved.
