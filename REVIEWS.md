# Reviews

## 2027-01-07, at f420827
**No bug found.** The gaps below were each seen on the built server, and are for the owner to decide.

### For the owner to decide
1. **Should a later picture be able to keep my blank lit?** `ann` hangs `#` by `hang D4 17 61 16`
   (picture 7). `bo` hangs `#.#` by `hang D4 17 60 16` (8), and is told of one stray. `cy` hangs `#`
   by `hang D4 17 61 16` (9), which shares that stray tile. After `ann`'s `remove 7 yes`, `bo` still
   sees `###` from D4 at moment 17, and only the later picture 9 uses the middle tile. Without
   picture 7, the same `hang` of `cy`'s is refused. NOTES.md says that a later picture never lights
   my blanks (rule 3) and "may not glint in them", but README.md says that a dot shares a tile that
   already glints. `bo`'s picture never looks worse than when he hung it, so this isn't counted as a
   bug. Either rule 3 needs the exception, or such a dot should be refused.
2. **Is it all right that a bystander learns the spot and moment from someone else's find?** With all
   candles out, `cy` waits at H7 for a heart that's hung at `H7 10`. `eve` stays at the entrance and
   repeats `finders 7`. She only gets `Found by cy at a hidden time.`, but it first appears at
   10:28:10.02, and her `map` then says `cy at H7`. So hiding the times (the open question in
   NOTES.md) only keeps the moment from those who ask later.
3. **Is it all right that previews show a hidden picture?** With that heart at column 30, row 8,
   `eve` previews a solid 24 by 12 drawing by `preview H7 M 25 4`, for each moment M. At moment 10
   it has 17 shared tiles, as many as the heart has dots. It costs nothing, and is no find.
   README.md warns of this.
4. **May an artist win the race for their own picture?** `ann` hangs the heart, signs again as `ann2`
   from the same address, and types `go M2`, `drop` and `go H7`. `ann2` is its first finder for good.
5. **Should a wall whose file was cut short after a crash open?** Hang 20 pictures, kill the server,
   and cut `state.1` to half of its used bytes, as a bad copy might. The server starts without those
   20, and only logs that it removed 445 bytes that "weren't complete lines". After a clean stop, the
   same cut is refused. This is the store's way of starting, but README.md said that a damaged file
   is refused.

### What was tried
- **Input:** odd white space and bytes, the edges of numbers, spots, drawings and the 256-byte line,
  a title with a quote and a forged artist, and a last line with no newline.
- **Races and restarts:** 16 players on four addresses made about 8,000 random hangs, removals,
  looks and `finders`, through eight kills and shutdowns. After each restart, every confirmed
  picture, removal and find was there, with no dot dark and no blank newly lit. No number came
  twice, and the finders were in order and added up.
- **Strangers and repeats:** removing another's picture, one name on two connections, a hunted
  picture that comes down during a `watch`, and a spent quota.
- **Floods:** up to 5,000 connections from one address sent blank lines at the door, and 800 sent `?`
  or a drawing's rows. Another address's looks took under 50 ms, and its moments came on time. One
  address's 50 solid pictures didn't keep another's drawing off the wall.
- **The largest walls:** with 994 pictures of 287 blanks on one rectangle, the slowest `hang` took
  93 ms and a restart 0.4 s. slow/full_book.py passed. An owl-sized drawing was first refused at
  about 160 pictures, as README.md says.
- **Saved data:** a flipped bit, an empty or missing file and a second server were all refused. With
  the folder replaced while in use, a `hang` said that it wasn't saved. A folder behind a link
  opened. A wall from before `remove` opened with its finds' times, and after a removal the old
  build refused it.
