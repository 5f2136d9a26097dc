// A hang or a removal on a disk that fails so that the server can't tell whether it was saved.
import server/scenarios { kill, power_loss, send_sigterm, set_disk_fault, start }
import ../main { draw, hang_the_heart, send, with_server }

with scenarios

fn in_doubt(what: Str) -> Text {
  "The {what} may or may not have been saved.\n"
    + "Until the server restarts, the list may not show whether it was.\n> "
}

test "a removal or a picture that may have been saved says that the list can't tell yet" {
  with_server(() => {
    _ = hang_the_heart()
    draw("ann", "#")
    set_disk_fault(:error)
    (line, what) = each(("remove 7 yes", "removal"), ("hang A1 0", "picture"))
    expect send("ann", line) == in_doubt(what)
  })
}

test "a removal that's in doubt doesn't give the drawing back" {
  with_server(() => {
    _ = hang_the_heart()
    set_disk_fault(:error)
    expect send("ann", "remove 7 yes") == in_doubt("removal")
    expect send("ann", "preview H7 10") == "You have no drawing. Type: draw TITLE\n> "
  })
}

// Each change that the list shows, and the start of its line there.
table Change | line: Str      | what: Str | entry: Str     | done: Str {
  hanging    | "hang A1 0"    | "picture" | `8. "Work of`  | "Hung as picture 8,"
  removing   | "remove 7 yes" | "removal" | `7. "A heart"` | "Picture 7 is down."
}

type Syncs = Int where 0 <= it <= 2
type Trouble = full | fails_after(Syncs)
type Ending = killed | power_cut | shut_down

test "however the disk fails, a reply is true after a restart, or says not to trust the list" (
  changes: [Change; 2],
  trouble: Trouble,
  ending: Ending,
) {
  with_server(() => {
    pass = hang_the_heart()
    draw("ann", "#")
    set_disk_fault(
      if trouble is :fails_after(syncs) { :error_after(syncs) } else { :full },
      optional: true,
    )
    tried = Set.of(changes).keys().map(change => (change, send("ann", change.line)))
    listed_then = send("ann", "list")

    match ending {
      :killed => kill()
      :power_cut => power_loss()
      :shut_down => send_sigterm()
    }

    set_disk_fault(:ok)
    start([])
    _ = send("again", pass)
    lists = [listed_then, send("again", "list")]
    for (change, reply) in tried {
      is_shown = lists.map(list => list.contains(change.entry) == (change is :hanging))
      if reply.contains(change.done) {
        expect is_shown == [true, true]
      } else if reply.starts_with(
        "The {change.what} couldn't be saved, and the wall is untouched."
      ) {
        expect is_shown == [false, false]
      } else {
        expect reply == in_doubt(change.what) and trouble is not :full
      }
    }
  })
}
