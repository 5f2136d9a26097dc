// What the scenes in scenes/ share. A scene is a test that runs the real main on a simulated
// network, disk and clock, and each topic has a file of them. A helper that only one topic needs
// stays in that file.
import time
import server/rules
import server/saved_state
import server/scenarios { move_clock, start, write_bytes, write_bytes_until }
import ./guests { Name }
import ./state { State }

// ## The server

const flags: [Str] = ["--listen", "127.0.0.1:8090", "--pictures-per-day", "3"]

pub fn with_server(scenario: fn()) { scenarios.run(main, settings: flags, scenario) }

// Saves a new wall with what `prepare` adds to it, and then starts the server on that.
pub fn with_saved_wall(prepare: pure fn(edit State), scenario: fn()) {
  scenarios.run(() => {
    with saved_state.Store = database.open_in("data") {
      database.change(rules.no_caller(), (saved, _) => {
        saved.found_hall("the founder's key")
        prepare(edit saved)
      })

      database.close()
    }

    main()
  }, settings: flags, scenario)
}

// The guest's key is their name after "key-of-".
pub fn add_guest(edit saved: State, name: Str) {
  _ = saved.guest_book.sign(Name.of(name) else panic("not a name"), "key-of-{name}")
}

// Starts the server again, with these options in place of the usual quota of three pictures.
pub fn restart(options: [Str]) {
  start((["--listen", "127.0.0.1:8090"][..] + options).map(word => "{word}"))
}

// Moves the clock to this time on 2027-01-07, in UTC. Its seconds are the moment.
pub fn set_clock(time_of_day: Str) {
  move_clock((time.parse("2027-01-07T{time_of_day}Z") else panic("not a time")) - Clock.now())
}

// ## A connection

// Sends a line on the named connection, which stays open, and returns the reply.
pub fn send(connection: Str, line: Str) -> Text {
  write_bytes(connection, "{line}\n", 10s).bytes().utf8_lossy()
}

// Sends a line, and reads on through pauses until the next prompt.
pub fn send_and_wait(connection: Str, line: Str) -> Text {
  reply = write_bytes_until(connection, "{line}\n", 70s, so_far => so_far.bytes().ends_with("> "))
  reply.bytes().utf8_lossy()
}

// Sends a line that should end the connection, and returns the reply.
pub fn send_last(connection: Str, line: Str) -> Text {
  reply = write_bytes(connection, "{line}\n", 10s)
  expect reply.is_closed()
  reply.bytes().utf8_lossy()
}

// Sends a line whose reply has to wait for the disk.
pub fn begin(connection: Str, line: Str) {
  expect write_bytes(connection, "{line}\n", 1s).bytes().is_empty()
}

// Reads what comes next, without sending anything.
pub fn reply_on(connection: Str) -> Text { write_bytes(connection, "", 20s).bytes().utf8_lossy() }

// Connects, and reads the greeting.
pub fn knock(connection: Str) {
  expect write_bytes(connection, "", 1s).bytes().ends_with("if you've been before.\n")
}

// Signs the guest book on a connection of the same name, and returns the line that lets them back.
pub fn enter(name: Str) -> Text {
  (_, rest) = send(name, name).cut_text("another day, type: ")
  (rest else panic("{name} wasn't let in")).lines()[0]
}

// ## Pictures

// The lines that leave a candle at M2, where the attendant is at moment 10. Most scenes hang their
// pictures for that moment, and by this candle they show at any time, with no need to wait.
pub const light_moment_10 = "go M2\ndrop"

// The drawing's rows are separated by slashes.
pub fn draw(name: Str, rows: Str) {
  expect send(name, "draw Work of {name}\n{rows.replace("/", "\n")}\nend").contains("Now choose")
}

pub fn hang(name: Str, rows: Str, place: Str) -> Text {
  draw(name, rows)
  send(name, "hang {place}")
}

const draw_heart = "draw A heart\n.##.##.\n#######\n.#####.\n...#...\nend"

// Ann comes in and hangs the heart, as picture 7. Returns the line that lets her back.
pub fn hang_the_heart(place: Str = "H7 10") -> Text {
  pass = enter("ann")
  expect send("ann", "{draw_heart}\nhang {place}").contains("Hung as picture 7,")
  pass
}

// Leaves Ann hunting the moon, with her candle where it will show once she goes to F6. Returns the
// line that lets her back.
pub fn stalk_the_moon() -> Text {
  pass = enter("ann")
  _ = send("ann", "go C9\ndrop\nhunt 2")
  pass
}

// What glints in the wall's top left corner at moment 10.
pub fn corner_from(name: Str, spot: Str) -> Text {
  _ = send(name, light_moment_10)
  rows =
    send(name, "go {spot}").lines()[1..3].map(row => row[1..5].replace("#", "*").replace(".", " "))
  rows.join("/")
}

// ## Replies

pub const no_such_picture = "There's no such picture. Type list.\n> "

// What a hunter of picture 7 is told once it has come down.
pub const down_notice = "Picture 7 has been taken down.\n"
