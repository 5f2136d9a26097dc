// The example in README.md. If either changes, change the other.
import server/scenarios
import ../main { enter, send, send_and_wait, send_last, set_clock, with_server }

with scenarios

test "README's first visit runs as shown, wherever the attendant is" {
  with_server(() => {
    (time_of_day, is_passing) = each(("09:00:00", false), ("09:00:30", false), ("09:00:52", true))
    set_clock(time_of_day)
    _ = enter("ann")
    _ = send("ann", "draw A heart\n.##.##.\n#######\n.#####.\n...#...\nend\npreview H7 10")
    expect send("ann", "hang H7 10")
      .ends_with("\nHung as picture 7, to be seen from H7 at moment 10.\n> ")

    _ = send("ann", "list\nhunt 2")
    var reply = send("ann", "go F6")
    if not is_passing {
      expect reply.contains(`Hunting "The moon": burning.`)
      reply = send_and_wait("ann", "watch")
    }

    expect reply.ends_with("\nYou found 2. \"The moon\" by the-founder: F6 at moment 53!\n> ")

    _ = send("ann", "go H7")
    expect send_and_wait("ann", "wait 10").contains("#######")
    expect send_last("ann", "quit") == "Good night, ann.\n"
  })
}
