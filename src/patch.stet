// The tiles in one cell of the wall. Only this module can tilt one.
import server/store
import ./optics { Cell, Sight, Slot, Tile, Tilt, flat }

pub type Patch {
  // By slot, as far as the last that was ever claimed. A tile that's past the end, or has been
  // freed, lies flat and throws all light upward.
  pub readonly tilts: List<Tilt> = [],
  // The sights of the pictures that have a blank here, in the order that they were reserved.
  // `keeps_blanks` in state.stet refuses a change that reorders them.
  pub readonly blanks: List<Sight> = [],
} where tilts.size <= optics.tiles_per_cell

pub Patch is store.Row
pub Patch is Equal

pub fn Patch.new() -> Patch { Patch {} }

pub fn Patch.tilt(self, slot: Int) -> Tilt { @tilts.get(slot) else flat }

// Returns none if every tile is claimed.
fn Patch.first_free(self) -> Slot? {
  claim never panics
  claim every slot: Slot { (result == some(slot)) == @is_first_free(slot) }

  Slot.of(@tilts.find(flat) else @tilts.size)
}

// How a patch can give a picture a dot.
pub type Offer = share(Slot) | turn(Slot, Tilt)

// A tile that's aimed a little off still glints, and may then miss someone else's blank.
const nudges: List<(i8, i8)> = [
  (0, 0),
  (25, 0),
  (-25, 0),
  (0, 25),
  (0, -25),
  (25, 25),
  (25, -25),
  (-25, 25),
  (-25, -25),
]

pub spec fn Patch.is_first_free(self, slot: Slot) -> Bool {
  slot <= @tilts.size
    and @tilt(slot) == flat
    and every earlier in 0..slot { @tilts[earlier] != flat }
}

pub spec fn Patch.glints_at(self, cell: Cell, slot: Int, sight: Sight) -> Bool {
  0 <= slot < @tilts.size and optics.reflects(cell, slot, @tilts[slot], sight)
}

pub spec fn Patch.shines(self, cell: Cell, sight: Sight) -> Bool {
  any slot in 0..@tilts.size { @glints_at(cell, slot, sight) }
}

// Whether a dot has to be accepted here: a tile glints already, or the first free one can be aimed
// straight without lighting a blank. A nudge may find room in other cases too.
pub spec fn Patch.has_room(self, cell: Cell, sight: Sight) -> Bool {
  @shines(cell, sight) or any slot: Slot {
    @is_first_free(slot) and every blank in @blanks {
      not optics.reflects(cell, slot, optics.aim(Tile { cell, slot }, sight), blank)
    }
  }
}

// Whether the pictures that were in `was` are unharmed: their tiles haven't turned, their dots
// still glint, and their blanks are still known and look as they did.
pub spec fn Patch.respects(self, was: Patch, cell: Cell) -> Bool {
  opaque
  (every slot: Slot { was.tilt(slot) == flat or @tilt(slot) == was.tilt(slot) })
    and (every sight: Sight {
      if was.shines(cell, sight) { @shines(cell, sight) }
    })
    and every blank in was.blanks {
      @blanks.has(blank) and @shines(cell, blank) == was.shines(cell, blank)
    }
}

// Whether this is `was` with a dot added, at the cost of its first free tile if none glinted, or
// else of none.
pub spec fn Patch.gained_dot(self, was: Patch, cell: Cell, sight: Sight) -> Bool {
  opaque
  @shines(cell, sight) and @blanks == was.blanks and every slot: Slot {
    (@tilt(slot) != was.tilt(slot)) == (was.is_first_free(slot) and not was.shines(cell, sight))
  }
}

// Whether this is `was` with one blank reserved, and with just the same tiles.
pub spec fn Patch.gained_blank(self, was: Patch, sight: Sight) -> Bool {
  opaque
  @tilts == was.tilts and every other: Sight {
    @blanks.has(other) == (other == sight or was.blanks.has(other))
  }
}

pub proof fn respect_carries_over(first: Patch, second: Patch, third: Patch, cell: Cell) {
  require second.respects(first, cell), third.respects(second, cell)
  claim third.respects(first, cell)
}

// A tile that glints isn't free, and it goes on glinting while its tilt is the same.
pub proof fn glint_stays(was: Patch, now: Patch, cell: Cell, slot: Slot, sight: Sight) {
  claim if was.glints_at(cell, slot, sight) {
    was.tilt(slot) != flat
      and if now.tilt(slot) == was.tilt(slot) { now.glints_at(cell, slot, sight) }
  }

  optics.flat_tile_is_dark(cell, slot, sight)
}

// Claiming the first free tile harms nobody, if it misses every blank.
proof fn turn_is_harmless(was: Patch, now: Patch, cell: Cell, slot: Slot, sight: Sight) {
  require was.is_first_free(slot), now.glints_at(cell, slot, sight), not was.shines(cell, sight)
  require every other: Slot { other == slot or now.tilt(other) == was.tilt(other) }
  require now.blanks == was.blanks
  require every blank in was.blanks { not now.glints_at(cell, slot, blank) }
  claim now.respects(was, cell) and now.gained_dot(was, cell, sight)

  glint_stays(now, was, cell, slot, sight)
  prove every each: Sight {
    every other: Slot {
      was.glints_at(cell, other, each) == (other != slot and now.glints_at(cell, other, each))
    }
  } by {
    glint_stays(was, now, cell, other, each)
    glint_stays(now, was, cell, other, each)
  }
}

pub fn Patch.glinting_slots(self, cell: Cell, sight: Sight) -> List<Slot> {
  claim every slot: Slot { result.has(slot) == @glints_at(cell, slot, sight) }

  var slots = List<Slot>()
  for slot, tilt in @tilts {
    if optics.glints(Tile { cell, slot }, tilt, sight) { slots.push(slot) }
  }

  slots
}

pub fn Patch.offer(self, cell: Cell, sight: Sight) -> Offer? {
  claim never panics
  claim if @has_room(cell, sight) { result is not none }
  claim (result is some(:share(_))) == @shines(cell, sight)
  claim if result is some(:share(slot)) { @glints_at(cell, slot, sight) }
  claim if result is some(:turn(slot, tilt)) {
    @is_first_free(slot)
      and optics.reflects(cell, slot, tilt, sight)
      and every blank in @blanks { not optics.reflects(cell, slot, tilt, blank) }
  }

  if @glinting_slots(cell, sight).first() is some(slot) { return :share(slot) }

  tile = Tile { cell, slot: try @first_free() }
  best = optics.aim(tile, sight)
  for (right, up) in nudges {
    tilt = Tilt { right: best.right + right, up: best.up + up }
    if optics.glints(tile, tilt, sight)
        and @blanks.all(blank => not optics.glints(tile, tilt, blank)) {
      return :turn(tile.slot, tilt)
    }
  }

  none
}

// Returns the tile that makes the dot, or none if there's no offer.
pub fn Patch.add_dot(edit self, cell: Cell, sight: Sight) -> Slot? {
  claim never panics
  claim (result is none) == ((old self).offer(cell, sight) is none)
  claim @respects(old self, cell) and @blanks == old @blanks
  claim if result is some(slot) {
    @glints_at(cell, slot, sight) and @shines(cell, sight) and @gained_dot(old self, cell, sight)
  } else {
    self == old self
  }

  // A tile whose angle agrees is always shared, and no other is spent.
  claim if (old self).shines(cell, sight) { result is not none and self == old self }

  match try @offer(cell, sight) {
    :share(slot) => slot
    :turn(slot, tilt) => {
      if slot < @tilts.size { @tilts[slot] = tilt } else { @tilts.push(tilt) }
      proof turn_is_harmless(old self, self, cell, slot, sight)
      slot
    }
  }
}

pub fn Patch.add_blank(edit self, sight: Sight) {
  claim @tilts == old @tilts and @blanks.has(sight) and @gained_blank(old self, sight)
  claim every cell: Cell { @respects(old self, cell) }

  if not @blanks.has(sight) { @blanks.push(sight) }
}

pub fn Patch.free_tile(edit self, slot: Slot) {
  claim @blanks == old @blanks
  claim every each: Slot {
    @tilt(each) == if each == slot { flat } else { (old self).tilt(each) }
  }

  if slot < @tilts.size { @tilts[slot] = flat }
}

pub fn Patch.release_blank(edit self, sight: Sight) {
  claim @tilts == old @tilts
  claim every each: Sight {
    @blanks.has(each) == (each != sight and (old @blanks).has(each))
  }

  @blanks.retain(blank => blank != sight)
}
