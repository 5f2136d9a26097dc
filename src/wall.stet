// The mosaic, and the pictures that are hidden in it. Only `hang` and `take_down` change it.
part wall_removal

import server/store
import ./drawing { Frame }
import ./guests { Name }
import ./hall { Second, Spot }
import ./optics { Cell, Sight, Tile, Tilt, flat }
import ./patch { Patch }

// A picture that shares all of its tiles takes no room on the wall, so they need a limit too.
pub const max_pictures = 1_000

pub type Title = Text where 1 <= it.size <= 40 and it.bytes.all(byte => ' ' <= byte <= '~')

// Where to stand, and when.
pub data Vantage { spot: Spot, second: Second }

pub fn Vantage.sight(self) -> Sight { Sight { eye: @spot, flame: hall.attendant(@second) } }

pub fn Vantage.describe(self) -> Text { "{@spot} at moment {@second}" }

pub data Design { title: Title, artist: Name, vantage: Vantage, frame: Frame }
pub data Picture { design: Design, tiles: List<Tile> }

pub type Wall {
  pub readonly patches: store.Table<Int, Patch> = store.Table(),
  pub readonly pictures: store.Table<Int, Picture> = store.Table(),  // Those that are up.
  pub readonly taken_down: Size = 0,
}

pub Wall is store.Tables

pub fn Wall.new() -> Wall { Wall {} }

pub fn Wall.patch(self, cell: Cell) -> Patch { @patches.get(cell) else Patch() }

pub fn Wall.picture(self, number: Int) -> Picture {
  @pictures.get(number) else panic("the caller has seen that it's up")
}

// Of the pictures that are up, from the oldest.
pub fn Wall.numbers(self) -> List<Int> {
  claim every at in 1..result.size { result[at - 1] < result[at] }
  claim every number: Int { result.has(number) == (@pictures.row(number) is not none) }

  @pictures.keys_in(:all)
}

// Pictures are numbered from 1, and each that was ever hung is either up or has been taken down.
pub fn Wall.last_number(self) -> Int { @pictures.size() + @taken_down }

pub fn Wall.is_full(self) -> Bool { @pictures.size() >= max_pictures }

pub type Refusal = too_few_tiles | too_many_pictures

// Returns the picture's number.
pub fn Wall.hang(edit self, design: Design) -> Int fails Refusal {
  spec frame = design.frame
  spec sight_of_design = design.vantage.sight()

  // A refusal leaves the wall untouched.
  claim if fails { identical(self, old self) }

  // A drawing is accepted if there's room for each of its dots, up to the thousandth picture.
  claim (fails :too_many_pictures) == (old @pictures.size() >= 1_000)
  claim fails
    == (old @pictures.size() >= 1_000 or not (old self).has_offers(frame, sight_of_design))
  claim if fails :too_few_tiles {
    any cell: Cell {
      frame.has_dot(cell) and not @patch(cell).has_room(cell, sight_of_design)
    }
  }

  // Every dot glints from the artist's spot at the artist's moment, and every blank is reserved.
  claim if succeeds {
    every at in 0..frame.drawing.ink.size { @shows(frame, at, sight_of_design) }
  }

  // No earlier picture has a tile turned, or a blank lit.
  claim @respects(old self)

  // The picture is stored under the next number, as it was designed and with its own tiles. No
  // other picture is touched.
  claim if succeeds {
    result == (old self).last_number() + 1
      and result == @last_number()
      and @pictures.differs_only_at(old @pictures, result)
      and @pictures.row(result) is some(picture)
      and picture.design == design
      and @holds(picture)
  }

  // The wall goes on holding every earlier picture too, and has nothing that no picture needs.
  claim @taken_down == old @taken_down
  claim if (old self).is_sound() { @is_sound() }
  claim if (old self).is_tidy() { @is_tidy() }

  // Each dot takes one tile at most, a blank takes none, and nothing changes outside the frame.
  claim if succeeds {
    every cell: Cell {
      is_marked(@patch(cell), (old self).patch(cell), cell, frame, sight_of_design)
    }
  }

  // So a picture never glints in its own blanks, or anywhere else but its dots, from any sight.
  claim every cell: Cell {
    every any_sight: Sight {
      frame.has_dot(cell)
        or @patch(cell).shines(cell, any_sight) == (old self).patch(cell).shines(cell, any_sight)
    }
  }

  if @is_full() { fail Refusal.too_many_pictures }

  sight = design.vantage.sight()
  if not @has_tiles_for(design.frame, sight) { fail Refusal.too_few_tiles }
  tiles = @set_tiles(design.frame, sight)
  number = @last_number() + 1
  @pictures.insert(number, Picture { design, tiles })
  proof hanging_keeps_order(old self, self, number)
  number
}

fn Wall.has_tiles_for(self, frame: Frame, sight: Sight) -> Bool {
  claim result == @has_offers(frame, sight)

  for at, is_dot in frame.drawing.ink {
    cell = frame.cell(at)
    if is_dot and @patch(cell).offer(cell, sight) is none { return false }
  }

  true
}

fn Wall.set_tiles(edit self, frame: Frame, sight: Sight) -> List<Tile> {
  proved require @has_offers(frame, sight)
  claim every at in 0..frame.drawing.ink.size { @shows(frame, at, sight) }
  claim @respects(old self) and identical(@pictures, old @pictures)
  claim @taken_down == old @taken_down
  claim every cell: Cell {
    is_marked(@patch(cell), (old self).patch(cell), cell, frame, sight)
  }

  claim every cell: Cell {
    result.count(tile => tile.cell == cell) == Int(frame.has_dot(cell))
  }

  claim every tile in result { @patch(tile.cell).glints_at(tile.cell, tile.slot, sight) }
  claim every tile: Tile { @tilt(tile) == (old self).tilt(tile) or result.has(tile) }

  var tiles = List<Tile>()
  for at, is_dot in frame.drawing.ink {
    // The marks that are done stay so, since each step respects all that came before it.
    invariant every done in 0..at { @shows(frame, done, sight) }
    invariant @respects(old self)  // And so do all of the steps together.

    // Each cell is visited once, so it's either finished or as it was.
    invariant every cell: Cell {
      if frame.place_of(cell) < at {
        is_marked(@patch(cell), (old self).patch(cell), cell, frame, sight)
      } else {
        @patch(cell) == (old self).patch(cell)
      }
    }

    invariant every cell: Cell {
      tiles.count(tile => tile.cell == cell)
        == Int(frame.has_dot(cell) and frame.place_of(cell) < at)
    }

    // A listed tile goes on glinting, since its cell is finished.
    invariant every tile in tiles {
      frame.place_of(tile.cell) < at and @patch(tile.cell).glints_at(tile.cell, tile.slot, sight)
    }

    cell = frame.cell(at)
    var changed = @patch(cell)
    if is_dot {
      // The cell is as it was when it made its offer, so the panic is never reached.
      prove changed.offer(cell, sight) is not none
      slot = changed.add_dot(cell, sight) else panic("each dot had an offer, in a cell of its own")
      tiles.push(Tile { cell, slot })
    } else {
      changed.add_blank(sight)
    }

    @patches.put(cell, changed)
  }

  tiles
}

pub spec fn Wall.has_offers(self, frame: Frame, sight: Sight) -> Bool {
  every cell: Cell {
    if frame.has_dot(cell) { @patch(cell).offer(cell, sight) is not none }
  }
}

pub spec fn Wall.respects(self, was: Wall) -> Bool {
  every cell: Cell { @patch(cell).respects(was.patch(cell), cell) }
}

pub proof fn respect_carries_over(first: Wall, second: Wall, third: Wall) {
  require second.respects(first), third.respects(second)
  claim third.respects(first)

  prove every cell: Cell { third.patch(cell).respects(first.patch(cell), cell) } by {
    patch.respect_carries_over(first.patch(cell), second.patch(cell), third.patch(cell), cell)
  }
}

// A picture stays whole while its tiles keep their tilts, and its blanks stay reserved.
proof fn still_holds(was: Wall, now: Wall, picture: Picture) {
  require was.holds(picture)
  require every tile in picture.tiles { was.tilt(tile) == flat or now.tilt(tile) == was.tilt(tile) }
  require every cell: Cell {
    sight = picture.design.vantage.sight()
    if picture.has_blank(cell, sight) and was.patch(cell).blanks.has(sight) {
      now.patch(cell).blanks.has(sight)
    }
  }

  claim now.holds(picture)

  sight = picture.design.vantage.sight()
  prove every tile in picture.tiles {
    now.patch(tile.cell).glints_at(tile.cell, tile.slot, sight)
  } by {
    patch.glint_stays(was.patch(tile.cell), now.patch(tile.cell), tile.cell, tile.slot, sight)
  }
}

// The new picture leaves the others whole, and needs each tile and blank that it adds.
proof fn hanging_keeps_order(was: Wall, now: Wall, number: Int) {
  require now.respects(was), now.pictures.differs_only_at(was.pictures, number)
  require was.pictures.row(number) is none,
    number == was.last_number() + 1,
    number == now.last_number()
  require now.pictures.row(number) is some(picture)
    and now.holds(picture)
    and (every tile: Tile { now.tilt(tile) == was.tilt(tile) or picture.tiles.has(tile) })
    and every cell: Cell {
      is_marked(
        now.patch(cell),
        was.patch(cell),
        cell,
        picture.design.frame,
        picture.design.vantage.sight(),
      )
    }

  claim if was.is_sound() { now.is_sound() }
  claim if was.is_tidy() { now.is_tidy() }

  prove every other: Int {
    if was.pictures.row(other) is some(earlier) and was.holds(earlier) { now.holds(earlier) }
  } by {
    if was.pictures.row(other) is some(earlier) and was.holds(earlier) {
      still_holds(was, now, earlier)
    }
  }

  prove every other: Int {
    other == number or now.pictures.row(other) == was.pictures.row(other)
  }

  prove every cell: Cell {
    every sight: Sight {
      if was.needs_blank(cell, sight) { now.needs_blank(cell, sight) }
    }
  }

  prove every cell: Cell {
    every sight in now.patch(cell).blanks {
      was.patch(cell).blanks.has(sight) or now.needs_blank(cell, sight)
    }
  }
}

spec fn Wall.shows(self, frame: Frame, at: Int, sight: Sight) -> Bool {
  cell = frame.cell(at)
  if frame.drawing.ink[at] {
    @patch(cell).shines(cell, sight)
  } else {
    @patch(cell).blanks.has(sight)
  }
}

// Whether `now` is what the patch `was` should become when a drawing is hung.
spec fn is_marked(now: Patch, was: Patch, cell: Cell, frame: Frame, sight: Sight) -> Bool {
  if frame.has_dot(cell) {
    now.gained_dot(was, cell, sight)
  } else if frame.has_blank(cell) {
    now.gained_blank(was, sight)
  } else {
    now == was
  }
}

// Whether a picture lists one tile for each of its dots and no others, they all glint from its
// vantage, and its blanks are reserved.
pub spec fn Wall.holds(self, picture: Picture) -> Bool {
  (frame, vantage) = (picture.design.frame, picture.design.vantage)
  sight = Sight { eye: vantage.spot, flame: hall.attendant(vantage.second) }
  (every cell: Cell {
    picture.tiles.count(tile => tile.cell == cell) == Int(frame.has_dot(cell))
  })
    and (every tile in picture.tiles { @patch(tile.cell).glints_at(tile.cell, tile.slot, sight) })
    and every cell: Cell {
      if frame.has_blank(cell) { @patch(cell).blanks.has(sight) }
    }
}

// Whether the wall holds every picture that's up, and each has a number that's been given out.
pub spec fn Wall.is_sound(self) -> Bool {
  every number: Int {
    if @pictures.row(number) is some(picture) { 1 <= number <= @last_number() and @holds(picture) }
  }
}

// Whether each tile that's tilted, and each blank that's reserved, is needed by a picture.
pub spec fn Wall.is_tidy(self) -> Bool {
  (every tile: Tile { @tilt(tile) == flat or @uses(tile) }) and every cell: Cell {
    every sight in @patch(cell).blanks { @needs_blank(cell, sight) }
  }
}

pub spec fn Wall.tilt(self, tile: Tile) -> Tilt { @patch(tile.cell).tilt(tile.slot) }

spec fn Picture.has_blank(self, cell: Cell, sight: Sight) -> Bool {
  @design.frame.has_blank(cell) and @design.vantage.sight() == sight
}

pub spec fn Wall.uses(self, tile: Tile) -> Bool {
  any number: Int {
    @pictures.row(number) is some(picture) and picture.tiles.has(tile)
  }
}

pub spec fn Wall.needs_blank(self, cell: Cell, sight: Sight) -> Bool {
  any number: Int {
    @pictures.row(number) is some(picture) and picture.has_blank(cell, sight)
  }
}
