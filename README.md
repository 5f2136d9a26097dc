# Mosaic by Candlelight
A shared wall of 23,328 gold tiles, served over TCP. An attendant carries a candle around the hall once a minute. Artists hide small drawings in the tiles' tilts, each for one spot and one moment, and visitors hunt for them by candlelight.

    stet build
    tmp/main --listen 127.0.0.1:7000

Connect with any line client, such as `nc 127.0.0.1 7000`, in a window of at least 80 by 24. The wall is saved in `./data`, or in `--data DIR`. One address may hang 50 pictures a day, or `--pictures-per-day N`. `--keeper NAME` lets that guest take down any picture, for that run of the server. They have to have signed the guest book first, or the server won't start.

## Playing
Type a name, and keep the key that you're given if you want to come back as the same person. It's shown again just above your first prompt, and never after that. To come back, type your name and key on one line, or your name and then, once you're told that it's taken, your key. (`help` and `quit` work at the door too, so they can't be signed. Any other command there, such as a pasted `list`, is a name like any other.) You then see the wall. A tile shows as `#` if it reflects the attendant's flame to you, `*` for your own and `.` for another visitor's. `help` lists the commands, and `map` shows the floor, from A1 to Y13.

**To hunt,** choose a picture, walk until you're *burning*, and watch the attendant go by. If the circuit ends with no find, you're told that the spot is one pace away, so take a step and watch again. Or `drop` your candle somewhere, walk away, and light the wall from there yourself.

    list
    hunt 2
    go F6
    watch

**To see who found a picture,** type `finders 7`. After its line from the list come its first ten finders, earliest first, and a count of any others, as in `And 1001 more.` Finds in the same second go by name.

    7. "A heart" by ann: H7 at moment 10 (2 finders)
    Found by cy on 2027-01-07 at 09:38:10 UTC.
    Found by bo on 2027-01-07 at 09:38:25 UTC.

The time of a find can give a picture's moment away, as `cy`'s does here. So only its artist and its finders see the times. Everyone else, even the keeper, gets the same names in the same order, as in `Found by cy at a hidden time.` An artist isn't a finder of their own picture, though they can find it under a second name.

**To hide a picture,** draw it, up to 24 wide and 12 tall, and choose a spot and a moment from 0 to 59. The server picks the part of the wall, unless you add a column and a row.

    draw A heart
    .##.##.
    #######
    .#####.
    ...#...
    end
    preview H7 10
    hang H7 10
    go H7
    wait 10

Each character of the wall is 18 tiles, so many pictures can pass through it. A dot shares a tile that already glints the right way, and otherwise tilts a free one. The wall begins to refuse ordinary drawings when it has about 150 to 200. A few dozen that are aimed to fill it can crowd out large drawings sooner. The remedies are the quota and the keeper.

**To take a picture down,** you have to be its artist or the keeper. `remove 7` shows which one you mean, and `remove 7 yes` takes it down for good, along with its finds. The tiles and blanks that no other picture needs are free again. An artist who has no drawing in hand gets that one back. Its number is never given again.

    remove 7
    remove 7 yes

If the disk fails so that the server can't tell whether a `hang` or a removal was saved, the reply says so. The list may not show which until the server restarts.

A wall that was saved before there was a `remove` opens as it is. Once a picture has been taken down, an older build won't open it.

## What's proved
A *dot* is a `#` in a drawing, and a *blank* is any other cell of its rectangle. Hanging a picture *reserves* its blanks: a dark one has to stay dark, as seen from the picture's spot by the attendant's flame at its moment. Candles may still light it.

The proofs are about the wall and the replies that are worked out from it. **The code around them is only tested:** reading a command or a drawing, reading the clock, keeping track of who is asking and where they and their candle are, and confirming a change only once it's saved. The proofs also take the store's tables on trust, and most say nothing of a call that panics.

**The door**
- The names `help` and `quit` are never signed. What the door replies to them, and that they cost none of an address's names, are only tested.
- The guest book takes a free name just when it has fewer than 100,000. Telling a newcomer that the book is full is only tested.
- Nobody gets past the door unless they've just signed a free name, or a key has matched the hash that's saved for that very name. That it's the key they typed, that the hash is of the key that the name's owner was given, and that the right key does let them in, are only tested.

**Glints**
- A look marks a cell just when one of its tiles reflects a flame to within 5 degrees of your eye. If several flames light a cell, the attendant's mark wins, then yours. Which other visitors' candles count is only tested.
- Any tile can be aimed for any eye and flame, and then glints for them. A free tile lies flat, and never glints.
- The attendant moves one pace each second, and the circuit closes.

**Hanging**
- A hung picture is stored under the next number, with its artist's name, title, drawing, spot and moment, and at their column and row if they gave those. Each dot has one tile, which glints from that spot at that moment, and each blank is reserved.
- A dot shares a tile that already glints for it, and otherwise takes its cell's first free one. No other tile is taken, so a picture adds no glint to its own blanks, and nothing changes outside its rectangle.
- Below 1,000 pictures, a drawing is only refused at its place if one of its dots can't get a tile. That means there's none to share, and either the cell is full or its first free tile would light an earlier blank. A refusal leaves the wall exactly as it was.
- That the server picks the best place, and that a preview's verdict agrees with `hang`, are only tested. So are the other reasons to turn a drawing away: the quota, the wall's edge and a failed save.

**Taking down**
- A picture comes down just when it's up, and its artist or the keeper asks. A refusal changes nothing.
- Its finds go, and so do the tilts and reserved blanks that no remaining picture needs. Just those tiles are counted as freed. Every other tile, blank, picture and find stays as it was.
- The replies' wording, the drawing coming back and the quota are only tested.

**Every change that the server saves**
- Taking a picture down gives back just what that one alone used. No other change turns a claimed tile, darkens a dot, gives up a reserved blank or lights a dark one.
- A blank isn't always dark, though. An earlier picture's tile may already glint in it. A later picture may then share that tile, and keep it lit after the earlier one is down.
- No change alters a picture, a find or a name's key. None removes a key, more than one picture, or a find of a picture that's still up. No number is given twice.
- Every picture that's up keeps all of its dots and reserved blanks. Every tilted tile, reserved blank and find belongs to a picture that's up.
- That last rule holds for a new wall, and each change keeps it so, but nothing checks it as a saved wall is loaded. The store refuses most damaged files. But **a file that was cut short after a crash may open without its latest pictures, finds and names.**

**Finding**
- Whoever looks from a picture's spot at its moment finds it, unless they drew it or have found it already. Nobody finds one from more than a pace away. Saving the find, with its time, is only tested.
- A look finds and glimpses only pictures that are up. Telling a hunter that theirs is down, and a picture that comes down while a find is being saved, are only tested.
- The end of a `watch` advises a step just when you're hunting a picture that's up, that you've neither drawn nor found, and whose spot is one pace away. One step then takes you there. That a hunter on the very spot never gets to the end, and that a stopped `watch` gives no advice, are only tested.

**Finders**
- `finders` picks that picture's ten earliest finders, or all of them if there are fewer. It picks each once, in order of second and then name, and the "more" counts the rest.
- Printing them is only tested: that each gets one line, in that order, with the right date and time. So is the count in the first line.
- Asking saves nothing, and leaves your spot, candle, drawing and hunt as they were.

**Titles**
- A title can't add double quotes to a line of the list, a find, a clue or a glimpse: each picture there gets just two. That the title is between them, and changes nothing else that's sent, is only tested.

**Secrets** (src/secrecy.stet)

Which tiles a picture uses is no secret. Beyond that, no single one of these replies gives away the spot or moment of a picture that you haven't found, apart from what's said here:
- The list, and the reply to `remove N`, even for the keeper.
- The counts in the reply to `remove N yes`, or its refusal.
- The reply to `finders N`. Of the finds, it tells only how many there are and the first ten names in order, and no time.
- A look, with its clue and glimpses. It tells which tiles glint, how warm you are if you're hunting, and whether a picture that's nine tenths lit is within a pace.
- The end of a `watch`. It tells whether the spot that you're hunting is one pace away, and never which way.
- A preview, and the reply to `hang`, including a refusal. They tell which cells glint and which could take a dot, from the spot and moment that you gave.

When the server picks a picture's place on the wall, the spot and moment matter only through which cells glint or could take a dot.

The proofs say nothing of timing, of the map, or of what many replies add up to. So **a spot and moment can still be worked out with no find:**
- Previewing each moment in turn can reveal a picture's moment.
- Someone who keeps asking for `finders N` sees the second in which another visitor finds it, and the map then shows where that visitor stands.

NOTES.md says just what a visitor can learn.

## What's checked at run time
No change is saved that turns a claimed tile, lights a reserved blank, alters a picture, a find or a name's key, removes a key or gives a number twice. Nor is one that loses a picture, a find, a tile or a blank, apart from one picture that's counted as taken down, and what it alone had. So these hold even in a build that wasn't proved.

## What's only tested
- The optics agree with a separate model in meters and degrees.
- Hanging and taking down, in any order, agree with a plain model that keeps only the pictures that are up.
- Confirmed pictures, finds and removals survive crashes, power failures and a bad disk. Names survive a power failure. A name, a picture, a find or a removal that can't be saved isn't confirmed, and a picture or a removal that's in doubt is said to be. An emptied wall stays empty.
- The running server sends a visitor the same bytes for two hiding places, in one script of commands. Other users of the machine can't read the saved wall.
- A newcomer's name and key are on one row of an 80 by 24 window at their first prompt.
- The edges of a clue's bands, of both quotas as they refill, and of the limits on a line's length and on idle time.
- Races between players, names and keys, placing, a preview's marks, the list's pages, the keeper's option, the map and the commands.
- The built server with 100,000 names, in slow/full_book.py, which is run by hand. For a picture that they've all found, `finders` takes about as long as a look. Taking it down holds up the server for about a quarter of a second.
- The built server with over a million finds. Each million takes about 25 MB of memory.
- The built server with 1,000 pictures and 200 visitors. A look then takes 5 to 20 ms, depending on the machine, so some 50 to 200 visitors can `watch` at once before the frames come late.
- The built server as a wall of 1,000 is emptied. A removal then takes about as long as a look.
- Clients that never read their replies don't use up the server's memory.
- Addresses take turns. With 800 connections from one address watching, a visitor from another still gets each moment on time.
