// The stored data, and the rules that every change to it has to follow.
import server/saved_state
import server/store
import ./founders
import ./guests { GuestBook }
import ./hunt { Finds }
import ./optics { Cell, Sight, Tile, flat }
import ./patch { Patch }
import ./wall { Removal, Remover, Wall }

pub data State { guest_book: GuestBook = GuestBook(), wall: Wall = Wall(), finds: Finds = Finds() }
pub State is store.Tables

pub const database = saved_state.Database<State>.new()

pub State is saved_state.Stored {
  // This runs after every change, and nothing is saved if a rule is broken. Each `proved require`
  // has to be here and not in a helper, so that it's proved of the code that makes the change.
  fn rules(before: State, after: State, edit tx: saved_state.Tx) {
    guard_patches(before.wall, after.wall, edit tx)

    // These four are proved too, which is what `keeps_rule` adds to `guard_rule`.
    pictures_stay = keeps_pictures(before.wall, after.wall)
    kept_pictures = tx.keeps_rule("a picture is never changed, or lost uncounted", pictures_stay)
    proved require kept_pictures

    numbers_are_new = gives_new_numbers(before.wall, after.wall)
    kept_numbers = tx.keeps_rule("a number is never given twice", numbers_are_new)
    proved require kept_numbers

    finds_stay = after.finds.keeps_all_of(before.finds, before.wall, after.wall)
    kept_finds =
      tx.keeps_rule("a find is never changed, or lost while its picture is up", finds_stay)
    proved require kept_finds

    keys_stay = after.guest_book.keeps_all_of(before.guest_book)
    kept_keys = tx.keeps_rule("a name never loses its key", keys_stay)
    proved require kept_keys

    // Only tests skip the proof, to break a rule on purpose.
    if not tx.skips_proof {
      proved require keeps_order(before, after)
    }
  }
}

// ## What's proved of every change, and never run

spec fn keeps_order(before: State, after: State) -> Bool {
  (after.wall.respects(before.wall)
      or any number: Int { after.wall.is_without(before.wall, number) })
    and (if before.wall.is_sound() { after.wall.is_sound() })
    and (if before.wall.is_tidy() { after.wall.is_tidy() })
    and (if before.finds.are_on(before.wall) { after.finds.are_on(after.wall) })
}

pub proof fn new_wall_is_sound() {
  claim State {}.wall.is_sound()
    and State {}.wall.is_tidy()
    and State {}.finds.are_on(State {}.wall)
}

// ## The rules for pictures

fn keeps_pictures(before: Wall, after: Wall) -> Bool {
  is_removal = after.taken_down == before.taken_down + 1
  after.pictures.all_changes(before.pictures, (_, was, now) => {
    was is none or (now is none and is_removal)
  })
}

fn gives_new_numbers(before: Wall, after: Wall) -> Bool {
  (last_before, last_after) = (before.last_number(), after.last_number())
  last_before <= last_after and after.pictures.all_changes(before.pictures, (number, was, _) => {
    was is not none or last_before < number <= last_after
  })
}

// ## The rules for tiles and blanks

// These two are only checked as the server runs, so they use `guard_rule`. They go by `left_spare`
// and by the order of a patch's blanks, and no claim describes either. What's proved of the same
// tiles and blanks is in `keeps_order`.
fn guard_patches(before: Wall, after: Wall, edit tx: saved_state.Tx) {
  spare = left_spare(before, after)
  tiles_stay = all_changed_patches(before, after, spare, keeps_tiles)
  tx.guard_rule("a claimed tile is never turned, or freed while it's used", tiles_stay)

  blanks_stay = all_changed_patches(before, after, spare, keeps_blanks)
  tx.guard_rule("a blank that a picture needs is never given up or lit", blanks_stay)
}

// Whether each saved patch that the change touched is still there, and passes the test.
fn all_changed_patches(
  before: Wall,
  after: Wall,
  spare: Spare,
  passes: fn(Patch, Patch, Cell, Spare) -> Bool,
) -> Bool {
  after.patches.all_changes(before.patches, (key, was, now) => {
    earlier = was else return true
    now is some(later) and Cell.of(key) is some(cell) and passes(earlier, later, cell, spare)
  })
}

// What a change may give back: the tiles and blanks that only the picture it took down had.
data Spare { tiles: Set<Tile> = Set(), blanks: Map<Cell, Sight> = Map() }

// This works it out afresh, so as not to share a slip with `Wall.take_down`.
fn left_spare(before: Wall, after: Wall) -> Spare {
  if after.taken_down == before.taken_down { return Spare {} }
  number = before.numbers().first_where(each => not after.pictures.has(each)) else return Spare {}
  gone = before.picture(number)
  sight = gone.design.vantage.sight()
  var tiles = Set.of(gone.tiles)
  var blanks = Map.of(gone.design.frame.blank_cells(), cell => (cell, sight))
  for row in after.pictures.all() {
    other = row.value()
    for tile in other.tiles { tiles.swap_remove(tile) }
    if other.design.vantage == gone.design.vantage {
      for cell in other.design.frame.blank_cells() { _ = blanks.swap_remove(cell) }
    }
  }

  Spare { tiles, blanks }
}

fn keeps_tiles(earlier: Patch, later: Patch, cell: Cell, spare: Spare) -> Bool {
  for slot, tilt in earlier.tilts {
    is_freed = later.tilt(slot) == flat and spare.tiles.has(Tile { cell, slot })
    if tilt != flat and later.tilt(slot) != tilt and not is_freed { return false }
  }

  true
}

// A Patch adds a blank at the end of its list, and releases one without reordering the rest. So the
// blanks that are still needed come first, as they were, and needn't each be searched for.
//
// Only the newly claimed tiles are tried, since another rule says that the rest haven't turned.
fn keeps_blanks(earlier: Patch, later: Patch, cell: Cell, spare: Spare) -> Bool {
  released = spare.blanks.get(cell)
  needed = earlier.blanks.filter(blank => released != some(blank))
  if later.blanks.first_items(needed.size) != needed { return false }
  for slot, tilt in later.tilts {
    is_new = earlier.tilt(slot) == flat and tilt != flat
    if is_new and needed.any(blank => optics.glints(Tile { cell, slot }, tilt, blank)) {
      return false
    }
  }

  true
}

// ## Changes to several tables

// A picture's finds go with it.
pub fn State.take_down(edit self, number: Int, by: Remover) -> Removal {
  claim succeeds == (old @wall).lets_remove(number, by)
  claim if succeeds {
    @wall.is_without(old @wall, number) and @finds.is_without(old @finds, number)
  }

  claim if fails { identical(self, old self) }

  removal = @wall.take_down(number, by)
  @finds.forget(number)
  removal
}

// Hangs the first pictures on an empty wall.
pub fn State.found_hall(edit self, founder_key: Str) {
  claim @wall.respects(old @wall)
  claim if (old @wall).is_sound() { @wall.is_sound() }
  claim if (old @wall).is_tidy() { @wall.is_tidy() }

  _ = @guest_book.sign(founders.artist, founder_key)
  for design in founders.designs() {
    // Each picture respects the ones before it, and so the wall that was there at first.
    invariant @wall.respects(old @wall)

    spec was = @wall
    _ = @wall.hang(design) catch refusal { panic("{design.title} was refused: {refusal}") }
    proof wall.respect_carries_over(old @wall, was, @wall)
  }
}
