# Mosaic by Candlelight
Mosaic by Candlelight is a game of hide-and-seek with pictures, which you play over TCP with a plain line client. Everyone shares a dark hall, and a wall of 23,328 tilted gold tiles. An attendant carries a candle around the hall once a minute. Artists hide small drawings in the tiles' tilts, each to be seen from one *spot* on the floor at one *moment* of that circuit. Visitors hunt for them by candlelight.

## Running it
Build the server and start it:

    stet build
    tmp/main --listen 127.0.0.1:7000

- `--data DIR` says where the wall is saved, which is otherwise `./data`.
- `--pictures-per-day N` says how many pictures one address may hang in a day, which is otherwise 50.
- `--keeper NAME` lets that guest take down any picture, for that run of the server. They have to have signed the guest book first, or the server won't start.

## A first visit
Connect with `nc 127.0.0.1 7000`, in a window of at least 80 by 24. A new wall has six pictures, and these lines work on it as shown. First type a name:

    ann

You're given a key, and you then see the wall. **Write the key down** if you want to come back as the same person. It's shown again just above your first prompt, and never after that.

Next, draw a heart, try it on the wall, and hang it to be seen from the spot H7 at moment 10:

    draw A heart
    .##.##.
    #######
    .#####.
    ...#...
    end
    preview H7 10
    hang H7 10

The reply ends with `Hung as picture 7, to be seen from H7 at moment 10.` Now hunt for someone else's picture:

    list
    hunt 2
    go F6
    watch

At F6 your clue says *burning*. Type nothing more, since that would stop the `watch`. Within a minute the attendant's flame lights up the moon, and you get the line below. If the attendant happens to be passing as you reach F6, you get it at once, and needn't watch.

    You found 2. "The moon" by the-founder: F6 at moment 53!

To see your own heart, type `go H7` and then `wait 10`. `quit` ends your visit.

## Playing
`help` lists the commands, and `map` shows the floor, from A1 to Y13. On the wall, a tile shows as `#` if it reflects the attendant's flame to you, `*` for your own and `.` for another visitor's.

**To come back,** type your name and key on one line. Or type your name and then, once you're told that it's taken, your key. `help` and `quit` work at the door too, so they can't be signed. Any other command there, such as a pasted `list`, is a name like any other.

**To hunt,** choose a picture, walk until you're burning, and watch the attendant go by. If the circuit ends with no find, you're told that the spot is one pace away, so take a step and watch again. Or `drop` your candle somewhere, walk away, and light the wall from there yourself.

**To see who found a picture,** type `finders 2`. You get its line from the list, its first ten finders, earliest first, and a count of any others. Those read like `Found by ann on 2027-01-07 at 09:38:53 UTC.` and `And 1001 more.` Finds in the same second go by name. The time of a find can give the moment away, so only the picture's artist and finders see the times. Everyone else, even the keeper, gets lines like `Found by ann at a hidden time.` Artists don't find their own pictures, though they can under a second name.

**To hide a picture,** draw it, up to 24 wide and 12 tall, and choose a spot and a moment from 0 to 59. The server picks the part of the wall, unless you add a column and a row. Each `#` is a *dot*, and every other cell of the rectangle is a *blank*. A cell has 18 tiles, so many pictures can pass through it. A dot shares a tile that already glints the right way, and otherwise tilts a free one. The blanks are *reserved*: no later picture may light a dark one, as seen from your spot by the attendant's flame at your moment.

**To take a picture down,** you have to be its artist or the keeper. `remove 7` shows which one you mean, and `remove 7 yes` takes it down for good, along with its finds. The tiles and blanks that no other picture needs are free again. An artist who has no drawing in hand gets that one back. Its number is never given again.

## Limits and warnings
- **The hall holds 1,000 pictures and 100,000 names,** but the wall begins to refuse ordinary drawings when it has about 150 to 200 pictures. A few dozen that are aimed to fill it can crowd out large drawings sooner. The remedies are the quota and the keeper.
- **A blank isn't always dark.** Candles may light it, or an earlier picture's tile may already glint there. A later picture may share that tile, and keep it lit after the earlier one is down.
- **A spot and moment can be worked out with no find.** Previewing each moment in turn can reveal the moment. Someone who keeps asking for `finders` sees the second of another's find, and the map shows where that visitor stands. Rule 6 in NOTES.md says just what a visitor can learn.
- **A failing disk can leave a save in doubt.** The reply to a `hang` or a removal then says so, and the list may not show whether it was saved until the server restarts. "The wall is untouched" speaks only of the try that it answers, so an earlier one that's in doubt may still take effect. A name whose save is in doubt gets `The guest book can't be signed just now.` and no key, and may turn out to be taken after a restart.
- **A file that was cut short after a crash may open without its latest pictures, finds and names.** The store refuses most other damage.
- **An older build won't open a wall once a picture has been taken down.** A wall that was saved before there was a `remove` opens as it is.
- **About 50 to 200 visitors can `watch` at once** on a wall of 1,000 pictures before the frames come late, since a look then takes 5 to 20 ms, depending on the machine. Each million finds takes about 25 MB of memory. `finders` and `remove` take about as long as a look, but taking down a picture with 100,000 finders holds up the server for about a quarter of a second.

## What's proved
`stet prove --thorough` checks these. The proofs are about the wall and the replies that are worked out from it. They take the store's tables on trust, and most say nothing of a call that panics.

**The door**
- `help` and `quit` are never signed. The guest book takes a free name just when it has fewer than 100,000.
- Nobody comes in unless they've just signed a free name, or a key has matched that very name's saved hash.

**Glints**
- A look marks a cell just when one of its tiles reflects a flame to within 5 degrees of your eye. The attendant's mark wins, and then yours.
- Any tile can be aimed to glint for any eye and flame. A free tile never glints.
- The attendant moves one pace each second, and the circuit closes.

**Hanging and taking down**
- A hung picture is stored under the next number, just as its artist asked. Each dot has one tile, which glints from its spot at its moment, and each blank is reserved.
- A dot shares a tile that glints for it, or else takes its cell's first free one. No other tile is taken, and nothing changes outside the rectangle.
- Below 1,000 pictures, a drawing is only refused at its place if a dot has no tile to share, and its cell is full or the first free tile would light an earlier blank.
- A picture comes down just when it's up, and its artist or the keeper asks. Just its finds go with it, and the tiles and blanks that no other picture needs. Just those tiles are counted as freed.
- A refusal of either changes nothing.

**Every saved change**
- Apart from what a removal gives back, no change turns a claimed tile, darkens a dot, gives up a reserved blank or lights a dark one.
- None alters a picture, a find or a key, or gives a number twice. None removes a key, more than one picture, or a find of a picture that's still up.
- Each picture that's up has all of its dots and reserved blanks, and each tilted tile, reserved blank and find belongs to one that's up. That holds for a new wall and each change keeps it so, but nothing checks it as a saved wall is loaded.

The server also checks the first two before each save, so they hold even in a build that wasn't proved.

**Finding**
- Whoever looks from a picture's spot at its moment finds it, unless they drew it or have found it already. Nobody finds one from more than a pace away, or finds or glimpses one that's down.
- A full `watch` advises a step just when you're hunting a picture that's up, that you've neither drawn nor found, and whose spot is one step away.
- `finders` picks the ten earliest, or all if there are fewer, each once and in order. The "more" counts the rest. Asking saves nothing, and leaves your visit as it was.

**Titles**
- Each picture in the list, a find, a clue or a glimpse gets just two double quotes, whatever its title.

**Secrets**

Which tiles a picture uses is no secret. Beyond that, no single one of these replies tells more than this about the spot or moment of a picture that you haven't found. The proofs say nothing of timing, of the map, or of what many replies add up to.

| The reply to | What it tells |
|-|-|
| `list` or `remove N` | Nothing, even to the keeper. |
| `remove N yes` | Nothing in its counts, or in its refusal. |
| `finders` | How many there are, and the first ten names in order, but no time. |
| A look | Which tiles glint, how warm a hunter is, and whether a picture that's nine tenths lit is within a pace. |
| A full `watch`, at its end | Whether the hunted spot is one pace away. |
| `preview` or `hang` | Which cells glint or could take a dot, from the spot and moment that you gave. |

The place that the server picks for a picture depends on its spot and moment only through those same cells.

## What's only tested
`stet test --thorough --scripts` checks these.

- **Around the proofs:** reading commands, drawings and the clock, and keeping track of who is asking and where they and their candle are. Also the map, the list's pages, the keeper's option, races between players, and the edges of the quotas, line length and idle time.
- **Saving:** nothing is confirmed until it's saved, and a picture or a removal that's in doubt is said to be. Confirmed pictures, finds and removals survive crashes, power failures and a bad disk, and names survive a power failure. An emptied wall stays empty.
- **The door:** its replies, and that `help` and `quit` cost no quota. The key that's checked is the one typed, the hash is of the owner's key, and the right key gets in. A newcomer's name and key are on one row of their screen.
- **Glints:** which other visitors' candles count, and that the optics agree with a separate model.
- **Hanging and taking down:** the best place is picked, a preview agrees with `hang`, and any order of changes agrees with a plain model. Also the replies' wording, the drawing coming back, and refusals for the quota, the wall's edge or a failed save.
- **Finding:** saving a find with its time, the edges of a clue's bands, and a picture that comes down while it's hunted or its find is being saved. A stopped `watch` gives no advice, and a hunter on the very spot never gets to the end of one. Also the lines and the count that `finders` prints.
- **Titles:** a title is between its quotes, and changes nothing else that's sent.
- **Secrets:** one script of commands gets the same bytes for two hiding places. Other users of the machine can't read the saved wall.
- **Load, on the built server:** 1,000 pictures with 200 visitors, a million finds, and emptying a full wall. Clients that never read don't use up its memory, and 800 watchers from one address don't make another's moments late. slow/full_book.py, which is run by hand, tries 100,000 names.
