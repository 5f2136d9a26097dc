// The `remove` command: its replies, and saving the change that wall_removal.stet makes.
import error
import server/rules
import ./complaints { Complaint }
import ./hunt { Finds }
import ./state { database }
import ./wall { Denial, Removal, Remover, Wall }

pub fn complaint(denial: Denial) -> Complaint {
  Complaint {
    text: match denial {
      :no_such_picture => complaints.no_such_picture
      :no_right => "Only its artist or the keeper can take that picture down."
    },
  }
}

pub fn ask(mosaic: Wall, finds: Finds, number: Int, by: Remover) -> Text {
  _ = mosaic.removable(number, by) catch denial { fail complaint(denial) }
  entry = finds.entry(mosaic, by.name, number) else panic("it's up")
  "{entry}To take it down for good: remove {number} yes\n"
}

// Returns once the removal is on disk. A refusal is a Complaint.
pub fn take_down(number: Int, by: Remover) -> Removal {
  database.change(rules.no_caller(), (state, _) => state.take_down(number, by) catch denial {
    fail complaint(denial)
  }) catch error.Error(failure) {
    Log.line("can't save a removal: {failure}")
    fail complaints.unsaved("removal", failure)
  }
}

pub fn report(number: Int, removal: Removal) -> Text {
  "Picture {number} is down. Tiles freed: {removal.freed}. "
    + "Kept for other pictures: {removal.kept}.\n"
}
