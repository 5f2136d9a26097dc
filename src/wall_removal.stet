// Takes a picture off the wall, and gives back what it alone used.
part of wall

// Who asks for a picture to come down, and the hall's keeper if it has one.
pub data Remover { name: Name, keeper: Name? }

pub type Denial = no_such_picture | no_right

// `freed` and `kept` count the picture's tiles.
pub data Removal { design: Design, freed: Int, kept: Int }

// Returns the picture, if it may be taken down.
pub fn Wall.removable(self, number: Int, by: Remover) -> Picture fails Denial {
  claim (fails :no_such_picture) == (@pictures.row(number) is none)
  claim succeeds == @lets_remove(number, by)
  claim if succeeds { @pictures.row(number) == some(result) }

  picture = @pictures.get(number) else fail Denial.no_such_picture
  if by.name != picture.design.artist and by.keeper != some(by.name) { fail Denial.no_right }
  picture
}

pub fn Wall.take_down(edit self, number: Int, by: Remover) -> Removal fails Denial {
  // Its artist and the keeper can take it down, and nobody else can change anything.
  claim succeeds == (old self).lets_remove(number, by)
  claim (fails :no_such_picture) == ((old @pictures).row(number) is none)
  claim if fails { identical(self, old self) }

  // Just what it alone used is given back.
  claim if succeeds { @is_without(old self, number) }
  claim if succeeds {
    (old @pictures).row(number) is some(gone)
      and result.design == gone.design
      and result.freed == gone.tiles.count(tile => not (old self).uses_besides(number, tile))
      and result.kept == gone.tiles.size - result.freed
  }

  // Every other picture is still whole, and nothing is left over that none of them needs.
  claim if (old self).is_sound() { @is_sound() }
  claim if (old self).is_tidy() { @is_tidy() }

  Picture { design, tiles } = @removable(number, by)
  @pictures.remove(number)
  @taken_down += 1

  sight = design.vantage.sight()
  (in_use, reserved) = (@tiles_in_use(), @cells_reserved_for(sight))
  prove every tile: Tile { in_use.has(tile) == (old self).uses_besides(number, tile) }
  freed = tiles.filter(tile => not in_use.has(tile))
  @free_tiles(freed)
  @release_blanks(design.frame.blank_cells().filter(cell => not reserved.has(cell)), sight)
  proof removal_keeps_order(old self, self, number)
  Removal { design, freed: freed.size, kept: tiles.size - freed.size }
}

fn Wall.tiles_in_use(self) -> Set<Tile> {
  claim every tile: Tile { result.has(tile) == @uses(tile) }

  var tiles = Set<Tile>()
  for number in @numbers() { tiles.extend(@picture(number).tiles) }
  tiles
}

fn Wall.cells_reserved_for(self, sight: Sight) -> Set<Cell> {
  claim every cell: Cell { result.has(cell) == @needs_blank(cell, sight) }

  var cells = Set<Cell>()
  numbers = @numbers()
  for done, number in numbers {
    invariant every cell: Cell {
      cells.has(cell) == any at in 0..done {
        @pictures.row(numbers[at]) is some(picture) and picture.has_blank(cell, sight)
      }
    }

    design = @picture(number).design
    if design.vantage.sight() == sight { cells.extend(design.frame.blank_cells()) }
  }

  cells
}

fn Wall.free_tiles(edit self, tiles: [Tile]) {
  claim identical(@pictures, old @pictures) and @taken_down == old @taken_down
  claim every cell: Cell { @patch(cell).blanks == (old self).patch(cell).blanks }
  claim every tile: Tile {
    @tilt(tile) == if tiles.has(tile) { flat } else { (old self).tilt(tile) }
  }

  for tile in tiles {
    var changed = @patch(tile.cell)
    changed.free_tile(tile.slot)
    @patches.put(tile.cell, changed)
  }
}

fn Wall.release_blanks(edit self, cells: [Cell], sight: Sight) {
  claim identical(@pictures, old @pictures) and @taken_down == old @taken_down
  claim every cell: Cell { @patch(cell).tilts == (old self).patch(cell).tilts }
  claim every cell: Cell {
    every blank: Sight {
      @patch(cell).blanks.has(blank)
        == ((old self).patch(cell).blanks.has(blank) and not (blank == sight and cells.has(cell)))
    }
  }

  for cell in cells {
    var changed = @patch(cell)
    changed.release_blank(sight)
    @patches.put(cell, changed)
  }
}

// ## For claims

pub spec fn Wall.lets_remove(self, number: Int, by: Remover) -> Bool {
  @pictures.row(number) is some(picture)
    and (picture.design.artist == by.name or (by.keeper is some(keeper) and keeper == by.name))
}

pub spec fn Wall.uses_besides(self, left_out: Int, tile: Tile) -> Bool {
  any number: Int {
    number != left_out and @pictures.row(number) is some(picture) and picture.tiles.has(tile)
  }
}

// Whether this is `was` without one picture, and without the tiles and blanks that it alone used.
pub spec fn Wall.is_without(self, was: Wall, number: Int) -> Bool {
  gone = was.pictures.row(number) else return false
  @pictures.row(number) is none
    and @pictures.differs_only_at(was.pictures, number)
    and @taken_down == was.taken_down + 1
    and (every tile: Tile {
      @tilt(tile) == if gone.tiles.has(tile) and not @uses(tile) { flat } else { was.tilt(tile) }
    })
    and every cell: Cell {
      every sight: Sight {
        @patch(cell).blanks.has(sight)
          == (was.patch(cell).blanks.has(sight)
            and (@needs_blank(cell, sight) or not gone.has_blank(cell, sight)))
      }
    }
}

// The other pictures still have all that they need, and all that's left is needed by one of them.
proof fn removal_keeps_order(was: Wall, now: Wall, number: Int) {
  require now.is_without(was, number)
  claim if was.is_sound() { now.is_sound() }
  claim if was.is_tidy() { now.is_tidy() }

  prove every other: Int {
    if now.pictures.row(other) is some(picture) and was.holds(picture) { now.holds(picture) }
  } by {
    if now.pictures.row(other) is some(picture) and was.holds(picture) {
      still_holds(was, now, picture)
    }
  }

  if was.pictures.row(number) is some(gone) {
    prove every cell: Cell {
      every sight: Sight {
        if was.needs_blank(cell, sight) {
          now.needs_blank(cell, sight) or gone.has_blank(cell, sight)
        }
      }
    }
  }
}
