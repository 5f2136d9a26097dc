// What a visitor sees on the wall.
import ./hall { Spot }
import ./optics { Cell, Sight, Slot, Tile }
import ./wall { Wall }

// Where two flames light one cell, the first of these shows.
pub table Bearer | mark: Str {
  attendant      | "#"
  you            | "*"
  other          | "."
}

pub data Flame { bearer: Bearer, spot: Spot }

// For each cell, the tiles that glint by one flame.
data Gleam { bearer: Bearer, slots: List<List<Slot>> }

pub type View { pub readonly eye: Spot, gleams: List<Gleam> }

pub fn View.new(mosaic: Wall, eye: Spot, flames: [Flame]) -> View {
  gleams = flames.sorted_by(flame => Int(flame.bearer)).map(flame => {
    Gleam { bearer: flame.bearer, slots: glinting(mosaic, Sight { eye, flame: flame.spot }) }
  })

  View { eye, gleams }
}

fn glinting(mosaic: Wall, sight: Sight) -> List<List<Slot>> {
  claim result.size == optics.cell_count
  claim every cell: Cell {
    every slot: Slot {
      result[cell].has(slot) == mosaic.patch(cell).glints_at(cell, slot, sight)
    }
  }

  List.filled_by(optics.cell_count, cell => {
    mosaic.patches.read(cell, found => found.glinting_slots(cell, sight)) else []
  })
}

// The most of these tiles that any one flame lights.
pub fn View.most_lit(self, tiles: [Tile]) -> Size {
  @gleams.map(gleam => tiles.count(tile => gleam.slots[tile.cell].has(tile.slot))).max() else 0
}

fn View.mark(self, cell: Cell) -> Str {
  gleam = @gleams.first_where(each => not each.slots[cell].is_empty()) else return " "
  gleam.bearer.mark
}

pub fn View.draw(self) -> Text {
  edge = "+{"-".repeat(optics.columns)}+\n"
  var text = copy edge
  for row in 0..optics.rows {
    text.add("|")
    for column in 0..optics.columns { text.add(@mark(row * optics.columns + column)) }
    text.add("|\n")
  }

  text + edge
}
