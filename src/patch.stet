// The tiles in one cell of the wall. Only this module can tilt one.
import server/store
import ./optics { Cell, Sight, Slot, Tile, Tilt }

pub type Patch {
  // Tiles are claimed in the order of their slots. The rest lie flat, and throw all light upward.
  pub readonly tilts: List<Tilt> = [],
  // The sights of the pictures that have a blank here.
  pub readonly blanks: List<Sight> = [],
} where tilts.size <= optics.tiles_per_cell

pub Patch is store.Row
pub Patch is Equal

pub fn Patch.new() -> Patch { Patch {} }

// How a patch can give a picture a dot.
pub type Offer = share(Slot) | turn(Tilt)

// A tile that's aimed a little off still glints, and may then miss someone else's blank.
const nudges: List<(i8, i8)> = [
  (0, 0),
  (25, 0),
  (-25, 0),
  (0, 25),
  (0, -25),
  (25, 25),
  (25, -25),
  (-25, 25),
  (-25, -25),
]

pub spec fn Patch.glints_at(self, cell: Cell, slot: Int, sight: Sight) -> Bool {
  0 <= slot < @tilts.size and optics.reflects(cell, slot, @tilts[slot], sight)
}

pub spec fn Patch.shines(self, cell: Cell, sight: Sight) -> Bool {
  any slot in 0..@tilts.size { @glints_at(cell, slot, sight) }
}

// Whether a dot has to be accepted here: a tile glints already, or the next free one can be aimed
// straight without lighting a blank. A nudge may find room in other cases too.
pub spec fn Patch.has_room(self, cell: Cell, sight: Sight) -> Bool {
  @shines(cell, sight)
    or (@tilts.size < 18 and every blank in @blanks {
      not optics.reflects(
        cell,
        @tilts.size,
        optics.aim(Tile { cell, slot: @tilts.size }, sight),
        blank,
      )
    })
}

// Whether the pictures that were in `was` are unharmed: their tiles haven't turned, their dots
// still glint, and their blanks are still known and look as they did.
pub spec fn Patch.respects(self, was: Patch, cell: Cell) -> Bool {
  opaque
  was.tilts.size <= @tilts.size
    and (every slot in 0..was.tilts.size { @tilts[slot] == was.tilts[slot] })
    and (every sight: Sight {
      if was.shines(cell, sight) { @shines(cell, sight) }
    })
    and every blank in was.blanks {
      @blanks.has(blank) and @shines(cell, blank) == was.shines(cell, blank)
    }
}

// Whether this is `was` with a dot added, at the cost of one tile if none glinted, or else of none.
pub spec fn Patch.gained_dot(self, was: Patch, cell: Cell, sight: Sight) -> Bool {
  opaque
  @shines(cell, sight)
    and @blanks == was.blanks
    and @tilts.size == was.tilts.size + if was.shines(cell, sight) { 0 } else { 1 }
}

// Whether this is `was` with one blank reserved, and with just the same tiles.
pub spec fn Patch.gained_blank(self, was: Patch, sight: Sight) -> Bool {
  opaque
  @tilts == was.tilts and every other: Sight {
    @blanks.has(other) == (other == sight or was.blanks.has(other))
  }
}

pub proof fn respect_carries_over(first: Patch, second: Patch, third: Patch, cell: Cell) {
  require second.respects(first, cell), third.respects(second, cell)
  claim third.respects(first, cell)
}

pub fn Patch.glinting_slots(self, cell: Cell, sight: Sight) -> List<Slot> {
  claim every slot: Slot { result.has(slot) == @glints_at(cell, slot, sight) }

  var slots = List<Slot>()
  for slot, tilt in @tilts {
    if optics.glints(Tile { cell, slot }, tilt, sight) { slots.push(slot) }
  }

  slots
}

pub fn Patch.offer(self, cell: Cell, sight: Sight) -> Offer? {
  claim never panics
  claim if @has_room(cell, sight) { result is not none }
  claim (result is some(:share(_))) == @shines(cell, sight)
  claim if result is some(:share(slot)) { @glints_at(cell, slot, sight) }
  claim if result is some(:turn(tilt)) {
    @tilts.size < optics.tiles_per_cell
      and optics.reflects(cell, @tilts.size, tilt, sight)
      and every blank in @blanks { not optics.reflects(cell, @tilts.size, tilt, blank) }
  }

  if @glinting_slots(cell, sight).first() is some(slot) { return :share(slot) }

  tile = Tile { cell, slot: try Slot.of(@tilts.size) }
  best = optics.aim(tile, sight)
  for (right, up) in nudges {
    tilt = Tilt { right: best.right + right, up: best.up + up }
    if optics.glints(tile, tilt, sight)
        and @blanks.all(blank => not optics.glints(tile, tilt, blank)) {
      return :turn(tilt)
    }
  }

  none
}

// Returns the tile that makes the dot, or none if there's no offer.
pub fn Patch.add_dot(edit self, cell: Cell, sight: Sight) -> Slot? {
  claim never panics
  claim (result is none) == ((old self).offer(cell, sight) is none)
  claim @respects(old self, cell) and @blanks == old @blanks
  claim if result is some(slot) {
    @glints_at(cell, slot, sight) and @shines(cell, sight) and @gained_dot(old self, cell, sight)
  } else {
    self == old self
  }

  // A tile whose angle agrees is always shared, and no other is spent.
  claim if (old self).shines(cell, sight) { result is not none and self == old self }

  match try @offer(cell, sight) {
    :share(slot) => slot
    :turn(tilt) => {
      @tilts.push(tilt)
      @tilts.size - 1
    }
  }
}

pub fn Patch.add_blank(edit self, sight: Sight) {
  claim @tilts == old @tilts and @blanks.has(sight) and @gained_blank(old self, sight)
  claim every cell: Cell { @respects(old self, cell) }

  if not @blanks.has(sight) { @blanks.push(sight) }
}
