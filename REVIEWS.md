# Reviews
The owner has since decided all ten gaps in the two reviews of 2027-01-07. NOTES.md has the rules.

## 2027-01-07, at f420827
**No bug found.** The gaps below were each seen on the built server, and are for the owner to decide.

### For the owner to decide
1. **Should a later picture be able to keep my blank lit?** `ann` hangs `#` by `hang D4 17 61 16`
   (picture 7). `bo` hangs `#.#` by `hang D4 17 60 16` (8), and is told of one stray. `cy` hangs `#`
   by `hang D4 17 61 16` (9), which shares that stray tile. After `ann`'s `remove 7 yes`, `bo` still
   sees `###` from D4 at moment 17, and only the later picture 9 uses the middle tile. Without
   picture 7, the same `hang` of `cy`'s is refused. NOTES.md says that a later picture never lights
   my blanks (rule 3) and "may not glint in them", but README.md says that a dot shares a tile that
   already glints. `bo`'s picture never looks worse than when he hung it, so this isn't counted as a
   bug. Either rule 3 needs the exception, or such a dot should be refused.
2. **Is it all right that a bystander learns the spot and moment from someone else's find?** With all
   candles out, `cy` waits at H7 for a heart that's hung at `H7 10`. `eve` stays at the entrance and
   repeats `finders 7`. She only gets `Found by cy at a hidden time.`, but it first appears at
   10:28:10.02, and her `map` then says `cy at H7`. So hiding the times (the open question in
   NOTES.md) only keeps the moment from those who ask later.
3. **Is it all right that previews show a hidden picture?** With that heart at column 30, row 8,
   `eve` previews a solid 24 by 12 drawing by `preview H7 M 25 4`, for each moment M. At moment 10
   it has 17 shared tiles, as many as the heart has dots. It costs nothing, and is no find.
   README.md warns of this.
4. **May an artist win the race for their own picture?** `ann` hangs the heart, signs again as `ann2`
   from the same address, and types `go M2`, `drop` and `go H7`. `ann2` is its first finder for good.
5. **Should a wall whose file was cut short after a crash open?** Hang 20 pictures, kill the server,
   and cut `state.1` to half of its used bytes, as a bad copy might. The server starts without those
   20, and only logs that it removed 445 bytes that "weren't complete lines". After a clean stop, the
   same cut is refused. This is the store's way of starting, but README.md said that a damaged file
   is refused.

### What was tried
- **Input:** odd white space and bytes, the edges of numbers, spots, drawings and the 256-byte line,
  a title with a quote and a forged artist, and a last line with no newline.
- **Races and restarts:** 16 players on four addresses made about 8,000 random hangs, removals,
  looks and `finders`, through eight kills and shutdowns. After each restart, every confirmed
  picture, removal and find was there, with no dot dark and no blank newly lit. No number came
  twice, and the finders were in order and added up.
- **Strangers and repeats:** removing another's picture, one name on two connections, a hunted
  picture that comes down during a `watch`, and a spent quota.
- **Floods:** up to 5,000 connections from one address sent blank lines at the door, and 800 sent `?`
  or a drawing's rows. Another address's looks took under 50 ms, and its moments came on time. One
  address's 50 solid pictures didn't keep another's drawing off the wall.
- **The largest walls:** with 994 pictures of 287 blanks on one rectangle, the slowest `hang` took
  93 ms and a restart 0.4 s. slow/full_book.py passed. An owl-sized drawing was first refused at
  about 160 pictures, as README.md says.
- **Saved data:** a flipped bit, an empty or missing file and a second server were all refused. With
  the folder replaced while in use, a `hang` said that it wasn't saved. A folder behind a link
  opened. A wall from before `remove` opened with its finds' times, and after a removal the old
  build refused it.

## 2027-01-07, a second review, at 308d0fd
**No bug found.** This looked where the review above didn't, and its five gaps still stand. The five
below are new, and were each seen on the built server.

### For the owner to decide
1. **Should a newcomer's key stay on the screen?** In a window of 80 by 24, which README.md allows,
   type `ann` at the door of a new wall. The reply is 25 lines with its prompt, and the key is on the
   first, so it scrolls off at once. Nothing on the screen or in `help` says that there was a key,
   and a lost one can't be replaced. Scrolling back shows it, so this isn't counted as a bug, but
   it's the nearest thing to one, and it happens to every newcomer in such a window.
2. **May one address crowd out large drawings with less than a day's quota?** `eve` previews a solid
   24 by 12 drawing at column 9, row 4, for random spots and moments. She takes the one with the most
   fresh dots, and hangs just those dots. She does that 18 times, and 18 more at column 41, which
   takes a script 3 seconds. With only 42 pictures up, `ann`'s preview of the founder's owl is then
   refused at 157 of 300 random spots and moments, and has strays at all but one of the rest. The
   small heart still fits. README.md expects refusals at 150 to 200. A keeper can take hers down.
3. **Should "burning" always be near enough?** `ann` hangs README's heart by `hang S2 23 57 11`. `bo`
   types `hunt 7`, `go R2` and `watch`, as README.md advises. He's told `burning. 0 of its 17 tiles
   glint.`, and the attendant comes full circle with no find. T2 is the same, while S1, S2 and S3
   find it. That follows NOTES.md's rule of nine tenths, but nothing tells him to take another step.
   In a model, 19 of 5,640 spots beside a randomly placed heart were like this. No founder's picture
   from 2 to 6 has one.
4. **Should the door be kinder after `That name is taken. Add its key, or type another.`?** Someone
   who then types just the key is told `A name is 1 to 16 of a-z, 0-9, - and _.` and cut off. Someone
   who pasted `ann` and `list` together signs the name `list` for good, and plays on under it.
5. **Is `Check the list before you try again.` good enough on a failing disk?** With both syncing and
   truncating made to fail, `remove 7 yes` says that, and `list` still shows picture 7. After a kill
   and a restart, it's down. Likewise a `hang` that the list didn't show is then up. Nothing that was
   confirmed was lost, and when only syncing failed, the list was right.

### What was tried
- **Replies against a model:** seven visitors with candles, on walls of over 300 pictures. About 2,600
  looks with their clues, glimpses and finds, 870 removals and the list's pages matched a Python
  model byte for byte. So did the marks and verdicts of 2,650 previews and hangs, and the server's
  place always had the fewest lacking tiles and then the fewest strays.
- **Piped and dropped clients:** input that ends, or has an overlong line, straight after a name or a
  `hang` still gets its key or its number. The end of input stops a `wait` with no look. One
  connection's 6,000 pasted previews were all answered. Clients that were dropped or reset in a
  `watch`, a `wait` or a drawing left the map at once.
- **Quotas:** with about 3,000 refusals among the hangs, quotas of 1, 3, 50 and 1,000 were exact.
  160 bad hangs at once didn't keep out 40 good ones from the same address.
- **A real disk:** a limit on file size, failing syncs, and syncs that took 3 seconds. No confirmed
  change was lost, and the server went on once the disk was well. A `watch` through an 8-second
  pause of the server still made its find.
- **Long use:** 36,000 hangs, and their removals, left memory at 9 MB and the folder at under 4 MB,
  and the list was the same after a kill. 150 copies of the folder, taken while it was busy, all
  opened with no confirmed number given again.
- **Starting:** a memory limit of 32 MB with 200 clients that never read, odd `--keeper`, `--data`
  and `--pictures-per-day` values, and a data path that's a file.
