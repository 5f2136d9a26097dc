# Notes

## Rules that must always hold
1. A tile glints for me only when its tilt reflects a flame toward me.
2. While my picture is up, every dot of it glints from my spot at my moment.
3. While my picture is up, nobody's later picture turns one of my tiles, or lights one of my dark
   blanks. It may share a tile that already glints in a blank of mine, and keep that lit.
4. A drawing is hung whole or refused whole, and a refusal leaves the wall untouched.
5. A picture that I was told is hung, or that I found, is still so after a crash, unless that
   picture has been taken down. But a file that's cut short after a crash may open without it.
6. Nobody is told my picture's spot and moment until they have found it.
   - A visitor who hasn't may learn its number, title, artist, number of dots and number of finders,
     and the names of the first ten in order. They're never told the time of a find, even if
     they're the keeper, since its seconds can be the moment.
   - From a look, they learn how many of its tiles glint and which band its spot is in, if they're
     hunting it, and otherwise only whether it's a glimpse or a find. Each look gives the time.
   - From a whole `watch`, they learn whether the spot that they're hunting is one pace away.
   - The tiles are no secret. Anyone may learn which cells glint from any spot by any flame, and,
     from a preview or a `hang`, which cells could take a dot. That shows reserved blanks too.
   - Whoever takes it down learns how many of its tiles were freed, and how many were kept.
   - The map shows where every visitor stands, including an artist at their own picture.
   - Nothing else that they're sent depends on the spot or the moment. But both can be worked out
     from those answers, by walking and trying, by previews, or by watching for another's find.
7. Asking for help or leaving at the door never signs a name.
8. Whatever its title, a picture is shown between just two double quotes, and what follows them is
   the server's own.
9. Taking a picture down leaves every other picture whole, with its tiles unturned, its blanks
   reserved and its finds kept.
10. No tile stays tilted, and no blank stays reserved, unless a picture that's up needs it.
11. Only its artist or the keeper takes a picture down. Once they're told that it's down, it stays
    down after a crash.
12. No picture is renumbered, and no number is given twice.
13. Once a picture is down, nobody glimpses or finds it, and its spot and moment aren't announced.
14. The finders that are shown are that picture's earliest, each once. With the "more", they add up
    to the count in its first line.
15. Asking for the finders changes nothing. It's no look, it finds nothing, and it doesn't end a hunt.
16. A newcomer's name and key are in sight, on one unbroken line, at their first prompt in a window
    of 80 by 24.
17. Only its own key lets anyone in under a name that's taken.
18. The advice to take a step is always true, and never says which way.

## Other rules
- The moment is the second hand of the server's clock.
- A visitor finds a picture when one flame, anyone's, lights nine tenths of its tiles while they
  stand within a pace of its spot. From further off it's only a glimpse. Artists don't find their
  own, though they may under a second name.
- A hunter's clue gives the distance to the spot in six bands, and how many of the tiles glint.
  The bands end at 1, 3, 6, 11 and 18 paces. A hunt ends when its find is saved.
- A `watch` that comes full circle advises a step if, as it ends, the visitor is burning on the hunt
  for a picture that's up, and that they've neither drawn nor found. The hunt goes on.
- Whoever hunts a picture that comes down is told so once, in place of their next clue, and their
  hunt ends. A `watch` tells them at its next moment, even if the wall looks the same, and goes on.
- A look names only the three oldest pictures that it glimpses, and the map the ten nearest visitors.
- A picture's dots and blanks are protected for the attendant's flame alone. Candles may add glints.
- Of other visitors' candles, only those at the three nearest spots light the wall.
- A drawing's blanks are all the other cells of its rectangle, including any margin that was typed.
  Spaces at the end of a row don't widen it.
- A picture needs its blanks, so a later one may not light a dark one. Earlier glints may show in a
  later picture's blanks. It's hung all the same, and the reply counts those strays.
- A few dozen pictures that are aimed to fill the wall can crowd out large drawings. The remedies
  are the quota and the keeper.
- The server picks the place that lacks the fewest tiles, and then has the fewest stray glints. Ties
  go by how many pictures are up, and never by the spot or the moment, which the place would show.
- A preview is no find, and costs no quota. It may show a hidden picture's tiles, and so may a
  refusal (see rule 6).
- A refused drawing stays in hand and costs no quota. Hanging it, or typing `draw`, clears it.
- A `hang` or a removal that may or may not have been saved says so, and that the list may not show
  which until the server restarts. One that surely failed says that the wall is untouched, which
  speaks only of the try that it answers.
- A name whose save is in doubt gets `The guest book can't be signed just now.` and no key, and may
  turn out to be taken after a restart.
- A picture uses one tile for each dot. A fresh dot takes its cell's first free tile, even a freed one.
- Two pictures have the same blank if it's in the same cell, for the same spot and moment.
- Taking a picture down costs no quota, and gives none back. Its finds go with it.
- A drawing comes back only to its artist's empty hand, on the connection that took it down, and
  only once that's saved.
- `list FROM` shows the first 20 pictures that are up from that number on. "You have found" counts
  only pictures that are up. A number too large for 64 bits is a bad number.
- A find's time is the server's clock as its save begins, and seeing the picture again doesn't move
  it. If the clock is set back, finders go by the times that were saved.
- The count in `And 1001 more.` has no commas.
- The keeper's name may be given in any case. Being the keeper shows no spot, moment, drawing or time
  of a find.
- A new wall begins with six pictures by `the-founder`, a name that nobody can take. An emptied wall
  stays empty.
- A name is 1 to 16 of a-z, 0-9, - and _, in any case. A lost key can't be replaced, and keys travel
  in the clear. A crash or a shutdown as a name is signed can lose its key before it's sent.
- At the door, `help`, `?` and `quit` count only alone on a line, in any case, and cost no quota.
  With a second word, `help` or `quit` is a name, so whoever already holds one comes in by its key.
- Any other command that's typed or pasted at the door, such as `list`, is a name like any other.
- Once a connection is told that a name is taken, a lone word of more than 16 characters (not bytes)
  is the key to the last such name, and is answered as that name and key on one line are.
- Names are never freed.
- A title is 1 to 40 printable ASCII characters. It's saved as it was typed, and each double quote
  in it is shown as a single one.
- Each visit starts at M13, with a lit candle and no drawing.
- A bad name, a wrong key, a line over 256 bytes, a line left unfinished for a minute or 30 idle
  minutes ends a connection. A mistyped command doesn't. Any input ends a `watch` or a `wait`.
- When the server is busy, addresses take turns, and one address's connections wait for each other.
- The hall admits four connections for each MB of the server's memory, and tells the rest it's full.
- The hall holds 1,000 pictures at a time and 100,000 names, counting the founder's, and each name
  may find every picture.
- Once the book is full, a new name is told so and turned away, even if its address has spent its
  share or the disk is failing. "Just now" is only for a name whose save failed or is in doubt.
- An address may sign 500 names a day. Its quota of pictures refills through the day, and a restart
  resets both.
