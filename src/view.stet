// What a visitor sees on the wall.
import ./hall { Spot }
import ./optics { Cell, Sight, Slot, Tile }
import ./wall { Wall }

// Where two flames light one cell, the first of these shows.
pub table Bearer | mark: Str {
  attendant      | "#"
  you            | "*"
  other          | "."
}

pub data Flame { bearer: Bearer, spot: Spot }

// For each cell, the tiles that glint by one flame.
data Gleam { flame: Flame, slots: List<List<Slot>> } where slots.size == optics.cell_count

pub type View { pub readonly eye: Spot, gleams: List<Gleam> }

pub fn View.new(mosaic: Wall, eye: Spot, flames: [Flame]) -> View {
  spec in_order = flames.sorted_by(flame => Int(flame.bearer))
  claim result.eye == eye and result.is_of(mosaic, flames)
  claim result.gleams.size == in_order.size and every at, flame in in_order {
    result.gleams[at].flame == flame
      and result.gleams[at].slots == glinting(mosaic, Sight { eye, flame: flame.spot })
  }

  gleams = flames.sorted_by(flame => Int(flame.bearer)).map(flame => {
    Gleam { flame, slots: glinting(mosaic, Sight { eye, flame: flame.spot }) }
  })

  View { eye, gleams }
}

fn glinting(mosaic: Wall, sight: Sight) -> List<List<Slot>> {
  claim result.size == optics.cell_count
  claim every cell: Cell {
    result[cell] == mosaic.patch(cell).glinting_slots(cell, sight)
  }

  claim every cell: Cell {
    every slot: Slot {
      result[cell].has(slot) == mosaic.patch(cell).glints_at(cell, slot, sight)
    }
  }

  List.filled_by(optics.cell_count, cell => {
    mosaic.patches.read(cell, found => found.glinting_slots(cell, sight)) else []
  })
}

fn Gleam.lit(self, tiles: [Tile]) -> Size { tiles.count(tile => @slots[tile.cell].has(tile.slot)) }

// The most of these tiles that any one flame lights.
pub fn View.most_lit(self, tiles: [Tile]) -> Size {
  claim never panics
  claim result <= tiles.size and every gleam in @gleams { result >= gleam.lit(tiles) }
  claim result == 0 or any gleam in @gleams { result == gleam.lit(tiles) }

  @gleams.map(gleam => gleam.lit(tiles)).max() else 0
}

pub fn View.mark(self, cell: Cell) -> Str {
  claim result.size == 1
  claim never panics

  gleam = @gleams.first_where(each => not each.slots[cell].is_empty()) else return " "
  gleam.flame.bearer.mark
}

pub fn View.draw(self) -> Text {
  claim result.size == 20 * 75
  claim every cell: Cell { result.bytes[place_on_screen(cell)] == @mark(cell).bytes[0] }

  edge = "+{"-".repeat(optics.columns)}+\n"
  var text = copy edge
  for row in 0..optics.rows {
    invariant text.size == (row + 1) * 75

    text.add("|")
    for column in 0..optics.columns {
      invariant text.size == (row + 1) * 75 + 1 + column
      invariant every cell in 0..row * 72 + column {
        text.bytes[place_on_screen(cell)] == @mark(cell).bytes[0]
      }

      text.add(@mark(row * optics.columns + column))
    }

    text.add("|\n")
  }

  text + edge
}

// ## What a view shows, for claims

// There's a border all round, and a newline after each row.
pub spec fn place_on_screen(cell: Int) -> Int { (cell / 72 + 1) * 75 + 1 + cell % 72 }

// Whether this has the true glints of just these flames, in the order of their bearers.
pub spec fn View.is_of(self, mosaic: Wall, flames: [Flame]) -> Bool {
  (every flame in flames {
    any gleam in @gleams { gleam.flame == flame }
  })
    and (every gleam in @gleams { flames.has(gleam.flame) and gleam.is_true(mosaic, @eye) })
    and every j in 0..@gleams.size {
      every i in 0..j { Int(@gleams[i].flame.bearer) <= Int(@gleams[j].flame.bearer) }
    }
}

spec fn Gleam.is_true(self, mosaic: Wall, eye: Spot) -> Bool {
  every cell: Cell {
    every slot: Slot {
      @slots[cell].has(slot)
        == mosaic.patch(cell).glints_at(cell, slot, Sight { eye, flame: @flame.spot })
    }
  }
}

pub spec fn is_lit_by(
  bearer: Bearer,
  mosaic: Wall,
  eye: Spot,
  flames: [Flame],
  cell: Cell,
) -> Bool {
  any flame in flames {
    flame.bearer == bearer and mosaic.patch(cell).shines(cell, Sight { eye, flame: flame.spot })
  }
}

pub proof fn marks_are_true(view: View, mosaic: Wall, flames: [Flame], cell: Cell) {
  require view.is_of(mosaic, flames)
  claim view.mark(cell).bytes[0]
    == if is_lit_by(:attendant, mosaic, view.eye, flames, cell) {
      '#'
    } else if is_lit_by(:you, mosaic, view.eye, flames, cell) {
      '*'
    } else if is_lit_by(:other, mosaic, view.eye, flames, cell) {
      '.'
    } else {
      ' '
    }

  prove every gleam in view.gleams {
    gleam.slots[cell].is_empty()
      != mosaic.patch(cell).shines(cell, Sight { eye: view.eye, flame: gleam.flame.spot })
  } by {
    if not gleam.slots[cell].is_empty() { prove gleam.slots[cell].has(gleam.slots[cell][0]) }
  }
}

// One flame that lights all of the tiles is enough.
pub proof fn all_count_as_lit(
  view: View,
  mosaic: Wall,
  flames: [Flame],
  flame: Flame,
  tiles: [Tile],
) {
  require view.is_of(mosaic, flames), flames.has(flame)
  require every tile in tiles {
    mosaic.patch(tile.cell)
      .glints_at(tile.cell, tile.slot, Sight { eye: view.eye, flame: flame.spot })
  }

  claim view.most_lit(tiles) == tiles.size

  prove every gleam in view.gleams {
    if gleam.flame == flame { gleam.lit(tiles) == tiles.size }
  }
}

// Whether each of these flames lights the same tiles on both walls.
pub spec fn glints_agree(one: Wall, other: Wall, eye: Spot, flames: [Flame]) -> Bool {
  every flame in flames {
    every cell: Cell {
      sight = Sight { eye, flame: flame.spot }
      one.patch(cell).glinting_slots(cell, sight) == other.patch(cell).glinting_slots(cell, sight)
    }
  }
}

pub proof fn views_agree(one: Wall, other: Wall, eye: Spot, flames: [Flame]) {
  require glints_agree(one, other, eye, flames)
  claim View(one, eye, flames) == View(other, eye, flames)
}
