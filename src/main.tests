// These tests run the real main on a simulated network, disk and clock.
import tasks
import server/scenarios { power_loss, start, write_bytes }

with scenarios

fn with_server(scenario: fn()) {
  scenarios.run(main, settings: ["--listen", "127.0.0.1:8090"], scenario)
}

// Sends a line on the named connection, which stays open, and returns the reply.
fn send(connection: Str, line: Str) -> Text {
  write_bytes(connection, "{line}\n", 10s).bytes().utf8_lossy()
}

// Signs the guest book on a connection of the same name, and returns the line that lets them back.
fn enter(name: Str) -> Text {
  (_, rest) = send(name, name).cut_text("another day, type: ")
  (rest else panic("{name} wasn't let in")).lines()[0]
}

// ## The door

test "a name needs its key, even after a power failure" {
  with_server(() => {
    pass = enter("ann")
    power_loss()
    start([])
    expect send("thief", "Ann").contains("That name is taken.")

    reply = write_bytes("thief", "ann 0123\n", 1s)
    expect reply.bytes().starts_with("That isn't the key") and reply.is_closed()
    expect send("again", pass).contains("Welcome back, ann.")
  })
}

test "a line that isn't a name closes the connection" {
  with_server(() => {
    line = each("a b c", "ann!", "seventeen-letters", "\u{1b}[2J")
    reply = write_bytes("stranger", "{line}\nann\n", 1s)
    expect reply.bytes().ends_with("A name is 1 to 16 of a-z, 0-9, - and _.\n")
      and reply.is_closed()
  })
}

test "when three ask for one name at once, one gets it" {
  with_server(() => {
    replies = simulate(only: [], () => tasks.map_index(3, i => send("client-{i}", "ann")))
    expect replies.count(reply => reply.contains("Welcome, ann.")) == 1
  })
}

// ## Walking

test "a visitor walks inside the hall, and a mistyped line changes nothing" {
  with_server(() => {
    _ = enter("ann")
    expect send("ann", "f 2").contains("at M11")
    expect send("ann", "back 3") == "The hall isn't that big.\n> "
    expect send("ann", "dance") == "I don't follow. Type help.\n> "
    expect send("ann", "l").contains("at L11")
    expect send("ann", "go a1").contains("at A1")
    expect send("ann", "map").contains("\n 1 @ . . .")
    expect write_bytes("ann", "quit\n", 1s).is_closed()
  })
}

// ## Looking

test "the first picture shows from the entrance, while the visitor's candle burns there" {
  with_server(() => {
    saucer = " *********** "
    expect send("ann", "ann").contains(saucer)
    expect not send("ann", "snuff").contains("*")
    expect send("ann", "drop").contains(saucer)
    expect not send("ann", "go A1").contains(saucer)
    expect send("ann", "go M13").contains(saucer)
    expect send("bo", "the-founder").contains("That name is taken.")
  })
}
