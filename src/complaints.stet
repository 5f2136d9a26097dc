// How a command is turned down, and the words that several commands use for it.
import error

// Why a line wasn't carried out, in words for the player.
pub data Complaint { text: Text }

pub const no_such_picture = "There's no such picture. Type list."

// What to say when a change to the wall couldn't be saved.
pub fn unsaved(what: Str, failure: error.Error) -> Complaint {
  Complaint {
    text: if failure.had_no_effect() {
      "The {what} couldn't be saved, and the wall is untouched. Try again later."
    } else {
      "The {what} may or may not have been saved.\n"
        + "Until the server restarts, the list may not show whether it was."
    },
  }
}
