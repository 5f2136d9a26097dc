// The stored data, and the rules that every change to it has to follow.
import server/saved_state
import server/store
import ./founders
import ./guests { GuestBook }
import ./hunt { Finds }
import ./optics { Cell, Tile }
import ./patch { Patch }
import ./wall { Wall }

pub data State { guest_book: GuestBook = GuestBook(), wall: Wall = Wall(), finds: Finds = Finds() }
pub State is store.Tables

pub const database = saved_state.Database<State>.new()

pub State is saved_state.Stored {
  // This runs after every change, and nothing is saved if a rule is broken.
  fn rules(before: State, after: State, edit tx: saved_state.Tx) {
    tiles_stay = after.wall.patches.all_changes(before.wall.patches, (_, was, now) => {
      earlier = was else return true
      now is some(later) and later.tilts.first_items(earlier.tilts.size) == earlier.tilts
    })

    tx.guard_rule("a claimed tile is never turned", tiles_stay)

    blanks_stay = after.wall.patches.all_changes(before.wall.patches, (key, was, now) => {
      earlier = was else return true
      now is some(later) and Cell.of(key) is some(cell) and keeps_blanks(earlier, later, cell)
    })

    tx.guard_rule("a reserved blank is never given up or lit", blanks_stay)

    pictures_stay = after.wall.pictures.all_old_rows(before.wall.pictures, _ => false)
    kept_pictures = tx.keeps_rule("a picture is never changed or taken down", pictures_stay)
    proved require kept_pictures

    finds_stay = after.finds.keeps_all_of(before.finds)
    kept_finds = tx.keeps_rule("a find is never changed or lost", finds_stay)
    proved require kept_finds

    keys_stay = after.guest_book.keeps_all_of(before.guest_book)
    kept_keys = tx.keeps_rule("a name never loses its key", keys_stay)
    proved require kept_keys

    // Only tests skip the proof, to break a rule on purpose.
    if not tx.skips_proof {
      proved require after.wall.respects(before.wall)
      proved require if before.wall.is_sound() { after.wall.is_sound() }
    }
  }
}

pub proof fn new_wall_is_sound() { claim State {}.wall.is_sound() }

// Only the newly claimed tiles are tried, since another rule says that the rest haven't turned.
fn keeps_blanks(earlier: Patch, later: Patch, cell: Cell) -> Bool {
  if later.blanks.first_items(earlier.blanks.size) != earlier.blanks { return false }
  for slot in earlier.tilts.size..later.tilts.size {
    tile = Tile { cell, slot }
    if earlier.blanks.any(blank => optics.glints(tile, later.tilts[slot], blank)) { return false }
  }

  true
}

// Hangs the first pictures on an empty wall.
pub fn State.found_hall(edit self, founder_key: Str) {
  claim @wall.respects(old @wall)
  claim if (old @wall).is_sound() { @wall.is_sound() }

  _ = @guest_book.sign(founders.artist, founder_key)
  for design in founders.designs() {
    // Each picture respects the ones before it, and so the wall that was there at first.
    invariant @wall.respects(old @wall)

    spec was = @wall
    _ = @wall.hang(design) catch refusal { panic("{design.title} was refused: {refusal}") }
    proof wall.respect_carries_over(old @wall, was, @wall)
  }
}
