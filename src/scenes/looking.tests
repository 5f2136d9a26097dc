// Walking the hall, and looking at the wall by the attendant's flame and by candles.
import tasks
import server/scenarios { checkpoint, close, send_sigterm, write_bytes }
import ../main { draw, enter, light_moment_10, send, send_and_wait, set_clock, with_server }

with scenarios

// ## Walking

test "a visitor walks inside the hall, and a mistyped line changes nothing" {
  with_server(() => {
    _ = enter("ann")
    expect send("ann", "f 2").contains("at M11")
    expect send("ann", "back 3") == "The hall isn't that big.\n> "
    expect send("ann", "dance") == "I don't follow. Type help.\n> "
    expect send("ann", "l").contains("at L11")
    expect send("ann", "go a1").contains("at A1")
    expect send("ann", "map").contains("\n 1 @ . . .")
    expect write_bytes("ann", "quit\n", 1s).is_closed()
  })
}

test "a walk is 1 to 24 paces, and may end at the edge of the hall" {
  with_server(() => {
    _ = enter("ann")
    expect send("ann", "left 25") == "A number of paces is from 1 to 24.\n> "
    expect send("ann", "left 24") == "The hall isn't that big.\n> "
    expect send("ann", "left 12").contains("You are at A13,")
  })
}

// ## Looking

test "the first picture shows from the entrance, while the visitor's candle burns there" {
  with_server(() => {
    saucer = " *********** "
    expect send("ann", "ann").contains(saucer)
    expect not send("ann", "snuff").contains("*")
    expect send("ann", "drop").contains(saucer)
    expect not send("ann", "go A1").contains(saucer)
    expect send("ann", "go M13").contains(saucer)
    expect send("bo", "the-founder").contains("That name is taken.")
  })
}

test "a candle that was left or put out is lit again by carry, and moves with its owner" {
  with_server(() => {
    _ = enter("ann")
    _ = send("ann", "go A1\n{each("drop", "snuff")}")
    expect send("ann", "carry").contains("your candle is in hand")
    expect send("ann", "go M13").contains(" *********** ")
  })
}

// ## Standing still

test "the attendant's flame shows a picture at its moment, and not at another" {
  with_server(() => {
    _ = enter("ann")
    _ = send("ann", "snuff\ngo F6")
    early = send_and_wait("ann", "wait 40")
    expect early.contains("Moment 40.") and not early.contains("#")

    on_time = send_and_wait("ann", "wait 53")
    expect on_time.contains("|         ####       ###  ")
    expect on_time.contains(`You found 2. "The moon" by the-founder: F6 at moment 53!`)
  })
}

test "a wait for this very moment looks at once" {
  with_server(() => {
    _ = enter("bo")
    set_clock("09:00:56")
    reply = send("bo", "wait 56")
    expect reply.starts_with("It's moment 56. Waiting for 56. Press Enter to stop.\n+--")
    expect reply.contains("\nMoment 56. You are at M13,") and reply.ends_with("\n> ")
  })
}

test "a watch stops at a find, and otherwise goes once around" {
  with_server(() => {
    _ = enter("ann")
    _ = send("ann", "snuff\ngo F6")
    expect send_and_wait("ann", "watch").ends_with("F6 at moment 53!\n> ")

    since = checkpoint()
    again = send_and_wait("ann", "watch")
    expect again.ends_with("full circle.\n> ") and again.count("Watching.") < 20
    expect 59_000 <= checkpoint().at - since.at <= 61_000
  })
}

test "typing ends a watch, and a shutdown doesn't wait for one" {
  with_server(() => {
    _ = enter("ann")
    expect send("ann", "watch").ends_with("Press Enter to stop.\n")
    expect send("ann", "dance").ends_with("I don't follow. Type help.\n> ")

    _ = send("ann", "watch")
    since = checkpoint()
    send_sigterm()
    expect since.exit_codes() == [0] and checkpoint().at - since.at < 1_000
  })
}

test "typing ends a wait, whose look is then never sent" {
  with_server(() => {
    _ = enter("ann")
    _ = send_and_wait("ann", "wait 10")
    expect send("ann", "wait 9").ends_with("Waiting for 9. Press Enter to stop.\n")
    expect send("ann", "dance") == "> I don't follow. Type help.\n> "
    expect write_bytes("ann", "", 70s).bytes().is_empty()
  })
}

// ## Company

test "a friend's candle can show a picture, until the friend leaves" {
  with_server(() => {
    _ = enter("ann")
    draw("ann", "####")
    _ = send("ann", "hang H7 10 1 1\ngo M2")  // Her candle is where moment 10's flame would be.

    _ = enter("bo")
    seen = send("bo", "snuff\ngo H7")
    expect seen.contains("|.... ") and seen.contains("You found 7.")
    expect send("bo", "map").contains("Of 1, the nearest: ann at M2.")

    close("ann")
    _ = send("bo", "help")  // The server hears of the close in this time.
    expect not send("bo", "look").contains("|.... ")
    expect not send("bo", "map").contains("another visitor")
  })
}

test "where your candle and a friend's light one cell, it shows as yours" {
  with_server(() => {
    _ = enter("ann")
    draw("ann", "####")
    _ = send("ann", "hang H7 10 1 1\ngo M2")  // Her candle is where moment 10's flame would be.

    _ = enter("bo")
    _ = send("bo", "{light_moment_10}\ngo H7")
    expect send_and_wait("bo", "wait 40").contains("\n|**** ")
    expect send("bo", "snuff").contains("\n|.... ")
    expect send_and_wait("bo", "wait 10").contains("\n|#### ")
  })
}

test "one name in the hall twice at once finds a picture once" {
  with_server(() => {
    pass = enter("ann")
    _ = send("twin", pass)
    for connection in ["ann", "twin"] { _ = send(connection, "go C9\ndrop") }
    _ = simulate(
      only: [],
      () => tasks.map(["ann", "twin"], connection => send(connection, "go F6")),
    )
    expect send("ann", "list").contains("F6 at moment 53 (1 finder)")
  })
}
