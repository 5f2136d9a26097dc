// The stored data, and the rules that every change to it has to follow.
import server/saved_state
import server/store
import ./founders
import ./guests { GuestBook }
import ./hunt { Finds }
import ./optics { Cell, Sight, Tile, flat }
import ./patch { Patch }
import ./wall { Removal, Remover, Wall }

pub data State { guest_book: GuestBook = GuestBook(), wall: Wall = Wall(), finds: Finds = Finds() }
pub State is store.Tables

pub const database = saved_state.Database<State>.new()

pub State is saved_state.Stored {
  // This runs after every change, and nothing is saved if a rule is broken.
  fn rules(before: State, after: State, edit tx: saved_state.Tx) {
    spare = left_spare(before.wall, after.wall)
    tiles_stay = after.wall.patches.all_changes(before.wall.patches, (key, was, now) => {
      earlier = was else return true
      now is some(later) and Cell.of(key) is some(cell) and keeps_tiles(earlier, later, cell, spare)
    })

    tx.guard_rule("a claimed tile is never turned, or freed while it's used", tiles_stay)

    blanks_stay = after.wall.patches.all_changes(before.wall.patches, (key, was, now) => {
      earlier = was else return true
      now is some(later)
        and Cell.of(key) is some(cell)
        and keeps_blanks(earlier, later, cell, spare)
    })

    tx.guard_rule("a blank that a picture needs is never given up or lit", blanks_stay)

    is_removal = after.wall.taken_down == before.wall.taken_down + 1
    pictures_stay = after.wall.pictures.all_changes(before.wall.pictures, (_, was, now) => {
      was is none or (now is none and is_removal)
    })

    kept_pictures = tx.keeps_rule("a picture is never changed, or lost uncounted", pictures_stay)
    proved require kept_pictures

    (last_before, last_after) = (before.wall.last_number(), after.wall.last_number())
    numbers_are_new = last_before <= last_after
      and after.wall.pictures.all_changes(before.wall.pictures, (number, was, _) => {
        was is not none or last_before < number <= last_after
      })

    kept_numbers = tx.keeps_rule("a number is never given twice", numbers_are_new)
    proved require kept_numbers

    finds_stay = after.finds.keeps_all_of(before.finds, before.wall, after.wall)
    kept_finds =
      tx.keeps_rule("a find is never changed, or lost while its picture is up", finds_stay)
    proved require kept_finds

    keys_stay = after.guest_book.keeps_all_of(before.guest_book)
    kept_keys = tx.keeps_rule("a name never loses its key", keys_stay)
    proved require kept_keys

    // Only tests skip the proof, to break a rule on purpose.
    if not tx.skips_proof {
      proved require after.wall.respects(before.wall)
        or any number: Int { after.wall.is_without(before.wall, number) }
      proved require if before.wall.is_sound() { after.wall.is_sound() }
      proved require if before.wall.is_tidy() { after.wall.is_tidy() }
      proved require if before.finds.are_on(before.wall) { after.finds.are_on(after.wall) }
    }
  }
}

pub proof fn new_wall_is_sound() {
  claim State {}.wall.is_sound()
    and State {}.wall.is_tidy()
    and State {}.finds.are_on(State {}.wall)
}

// What a change may give back: the tiles and blanks that only the picture it took down had.
data Spare { tiles: Set<Tile> = Set(), blanks: Map<Cell, Sight> = Map() }

// This works it out afresh, so as not to share a slip with `Wall.take_down`.
fn left_spare(before: Wall, after: Wall) -> Spare {
  if after.taken_down == before.taken_down { return Spare {} }
  number = before.numbers().first_where(each => not after.pictures.has(each)) else return Spare {}
  gone = before.picture(number)
  sight = gone.design.vantage.sight()
  var tiles = Set.of(gone.tiles)
  var blanks = Map.of(gone.design.frame.blank_cells(), cell => (cell, sight))
  for row in after.pictures.all() {
    other = row.value()
    for tile in other.tiles { tiles.swap_remove(tile) }
    if other.design.vantage == gone.design.vantage {
      for cell in other.design.frame.blank_cells() { _ = blanks.swap_remove(cell) }
    }
  }

  Spare { tiles, blanks }
}

fn keeps_tiles(earlier: Patch, later: Patch, cell: Cell, spare: Spare) -> Bool {
  for slot, tilt in earlier.tilts {
    is_freed = later.tilt(slot) == flat and spare.tiles.has(Tile { cell, slot })
    if tilt != flat and later.tilt(slot) != tilt and not is_freed { return false }
  }

  true
}

// Only the newly claimed tiles are tried, since another rule says that the rest haven't turned.
fn keeps_blanks(earlier: Patch, later: Patch, cell: Cell, spare: Spare) -> Bool {
  released = spare.blanks.get(cell)
  needed = earlier.blanks.filter(blank => released != some(blank))
  if later.blanks.first_items(needed.size) != needed { return false }
  for slot, tilt in later.tilts {
    is_new = earlier.tilt(slot) == flat and tilt != flat
    if is_new and needed.any(blank => optics.glints(Tile { cell, slot }, tilt, blank)) {
      return false
    }
  }

  true
}

// A picture's finds go with it.
pub fn State.take_down(edit self, number: Int, by: Remover) -> Removal {
  claim succeeds == (old @wall).lets_remove(number, by)
  claim if succeeds {
    @wall.is_without(old @wall, number) and @finds.is_without(old @finds, number)
  }

  claim if fails { identical(self, old self) }

  removal = @wall.take_down(number, by)
  @finds.forget(number)
  removal
}

// Hangs the first pictures on an empty wall.
pub fn State.found_hall(edit self, founder_key: Str) {
  claim @wall.respects(old @wall)
  claim if (old @wall).is_sound() { @wall.is_sound() }
  claim if (old @wall).is_tidy() { @wall.is_tidy() }

  _ = @guest_book.sign(founders.artist, founder_key)
  for design in founders.designs() {
    // Each picture respects the ones before it, and so the wall that was there at first.
    invariant @wall.respects(old @wall)

    spec was = @wall
    _ = @wall.hang(design) catch refusal { panic("{design.title} was refused: {refusal}") }
    proof wall.respect_carries_over(old @wall, was, @wall)
  }
}
