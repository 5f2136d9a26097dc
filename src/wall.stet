// The mosaic, and the pictures that are hidden in it. Only `Wall.hang` changes it.
import server/store
import ./drawing { Frame }
import ./guests { Name }
import ./hall { Second, Spot }
import ./optics { Cell, Sight, Tile }
import ./patch { Patch }

// A picture that shares all of its tiles takes no room on the wall, so they need a limit too.
pub const max_pictures = 1_000

pub type Title = Text where 1 <= it.size <= 40 and it.bytes.all(byte => ' ' <= byte <= '~')

// Where to stand, and when.
pub data Vantage { spot: Spot, second: Second }

pub fn Vantage.sight(self) -> Sight { Sight { eye: @spot, flame: hall.attendant(@second) } }

pub fn Vantage.describe(self) -> Text { "{@spot} at moment {@second}" }

pub data Design { title: Title, artist: Name, vantage: Vantage, frame: Frame }
pub data Picture { design: Design, tiles: List<Tile> }

pub type Wall {
  pub readonly patches: store.Table<Int, Patch> = store.Table(),
  pub readonly pictures: store.Table<Int, Picture> = store.Table(),  // Numbered from 1.
}

pub Wall is store.Tables

pub fn Wall.new() -> Wall { Wall {} }

pub fn Wall.patch(self, cell: Cell) -> Patch { @patches.get(cell) else Patch() }

pub fn Wall.picture(self, number: Int) -> Picture {
  @pictures.get(number) else panic("a picture is never taken down")
}

pub type Refusal = too_few_tiles | too_many_pictures

// Returns the picture's number.
pub fn Wall.hang(edit self, design: Design) -> Int fails Refusal {
  spec frame = design.frame
  spec sight_of_design = design.vantage.sight()

  // A refusal leaves the wall untouched.
  claim if fails { identical(self, old self) }

  // Every dot glints from the artist's spot at the artist's moment, and every blank is reserved.
  claim if succeeds {
    every at in 0..frame.drawing.ink.size { @shows(frame, at, sight_of_design) }
  }

  // No earlier picture has a tile turned, or a blank lit.
  claim @respects(old self)

  if @pictures.size() >= max_pictures { fail Refusal.too_many_pictures }

  sight = design.vantage.sight()
  if not @has_tiles_for(design.frame, sight) { fail Refusal.too_few_tiles }
  tiles = @set_tiles(design.frame, sight)
  number = @pictures.size() + 1
  @pictures.insert(number, Picture { design, tiles })
  number
}

fn Wall.has_tiles_for(self, frame: Frame, sight: Sight) -> Bool {
  for at, is_dot in frame.drawing.ink {
    cell = frame.cell(at)
    if is_dot and @patch(cell).offer(cell, sight) is none { return false }
  }

  true
}

fn Wall.set_tiles(edit self, frame: Frame, sight: Sight) -> List<Tile> {
  claim every at in 0..frame.drawing.ink.size { @shows(frame, at, sight) }
  claim @respects(old self)

  var tiles = List<Tile>()
  for at, is_dot in frame.drawing.ink {
    // The marks that are done stay so, since each step respects all that came before it.
    invariant every done in 0..at { @shows(frame, done, sight) }
    invariant @respects(old self)

    cell = frame.cell(at)
    var changed = @patch(cell)
    if is_dot {
      slot = changed.add_dot(cell, sight) else panic("each dot had an offer, in a cell of its own")
      tiles.push(Tile { cell, slot })
    } else {
      changed.add_blank(sight)
    }

    proof patch.respect_carries_over((old self).patch(cell), @patch(cell), changed, cell)
    @patches.put(cell, changed)
  }

  tiles
}

spec fn Wall.respects(self, was: Wall) -> Bool {
  every cell: Cell { @patch(cell).respects(was.patch(cell), cell) }
}

spec fn Wall.shows(self, frame: Frame, at: Int, sight: Sight) -> Bool {
  cell = frame.cell(at)
  if frame.drawing.ink[at] {
    @patch(cell).shines(cell, sight)
  } else {
    @patch(cell).blanks.has(sight)
  }
}
