# Mosaic by Candlelight
A shared wall of 23,328 gold tiles, served over TCP. An attendant carries a candle around the hall once a minute. Artists hide small drawings in the tiles' tilts, each for one spot and one moment, and visitors hunt for them by candlelight.

    stet build
    tmp/main --listen 127.0.0.1:7000

Connect with any line client, such as `nc 127.0.0.1 7000`, in a window of at least 80 by 24. The wall is saved in `./data`, or in `--data DIR`. One address may hang 50 pictures a day, or `--pictures-per-day N`.

## Playing
Type a name, and keep the key that you're given if you want to come back as the same person. You then see the wall. A tile shows as `#` if it reflects the attendant's flame to you, `*` for your own and `.` for another visitor's. `help` lists the commands, and `map` shows the floor, from A1 to Y13.

**To hunt,** choose a picture, walk until you're *burning*, and watch the attendant go by. Or `drop` your candle somewhere, walk away, and light the wall from there yourself.

    list
    hunt 2
    go F6
    watch

**To hide a picture,** draw it, up to 24 wide and 12 tall, and choose a spot and a moment from 0 to 59. The server picks the part of the wall, unless you add a column and a row. Hanging is for good.

    draw A heart
    .##.##.
    #######
    .#####.
    ...#...
    end
    preview H7 10
    hang H7 10
    go H7
    wait 10

Each character of the wall is 18 tiles, so many pictures can pass through it. A dot shares a tile that already glints the right way, and otherwise tilts a free one. The wall begins to refuse ordinary drawings when it has about 150 to 200.

## What's proved
- The tiles that are worked out to glint for an eye and a flame are just those whose tilt reflects that flame to within 5 degrees of the eye, by the law of reflection. Choosing the flames and printing the wall are only tested.
- When a drawing is hung, each of its dots has a tile that glints for its vantage. That holds because each tile's aim is checked on every call. That aiming succeeds, and that a drawing which fits is accepted, are only tested.
- Hanging never turns a claimed tile, darkens an earlier picture's dot or lights one of its blanks.
- A refused drawing leaves the wall exactly as it was.
- A dot always shares a tile that already glints for it.
- The attendant moves one pace each second, and the circuit closes.
- The caption of a hidden picture doesn't depend on its spot or its moment. Who gets that caption is only tested.

The proofs take the store's tables on trust.

## What's checked at run time
No change is saved that turns a claimed tile, or alters or removes a picture.

## What's only tested
- The optics agree with a separate model in meters and degrees, and a flat tile stays dark.
- A vantage stands for its spot, and for where the attendant is at its moment.
- Confirmed pictures survive crashes, power failures and a bad disk. Names and finds survive a power failure.
- Races between players, names and keys, quotas, placing, previews, finds, clues and the commands.
- The built server with 1,000 pictures and 200 visitors. A look then takes about 7 ms, so some 140 visitors can `watch` at once before the frames come late.
