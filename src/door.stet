// The start of a connection, where a player takes a new name or shows the key to an old one.
import server/listener
import server/rate
import server/rules
import ./guests { GuestBook, Name }
import ./protocol
import ./state { database }

const new_names = rate.Rate { name: "new names", n: 500, per: 24h }

const greeting = """
  MOSAIC BY CANDLELIGHT
  Type a name to sign the guest book, or your name and key if you've been before.

  """

const max_name_size = 16
const name_rule = "A name is 1 to {max_name_size} of a-z, 0-9, - and _."
const book_is_full = "The guest book is full."

// Only a guest who has just signed has a `new_key`.
pub data Arrival { name: Name, new_key: Text? }

// Returns none if the player left, or was turned away.
pub fn admit(edit connection: listener.Connection) -> Arrival? {
  // Whoever comes in has either shown that very name's key, or has just signed it.
  claim if succeeds and result is some(arrival) {
    match arrival.new_key {
      none => GuestBook.admits(name: arrival.name) returned true
      some(key) => GuestBook.sign(name: arrival.name, key: key) returned :signed
    }
  }

  connection.send(greeting)
  var last_taken: Name? = none
  loop {
    connection.mark_idle()
    line = connection.read_line(protocol.max_line_size).utf8_lossy().lower_ascii()
    match line.words().list() {
      [] => {}
      ["help" | "?"] => connection.send("{name_rule} Type one to come in, or quit to leave.\n")
      ["quit"] => return turn_away(edit connection, "Good night.")
      [word] if Name.of(word) is some(name) => {
        if not database.state().guest_book.has(name) { return sign(edit connection, name) }
        connection.send("That name is taken. Add its key, or type another.\n")
        last_taken = name
      }
      [key] if key.char_count() > max_name_size and last_taken is some(name) => {
        return try_key(edit connection, name, key)
      }
      [word, key] if Name.of(word) is some(name) => return try_key(edit connection, name, key)
      else => return turn_away(edit connection, name_rule)
    }
  }
}

fn try_key(edit connection: listener.Connection, name: Name, key: Str) -> Arrival? {
  if not database.state().guest_book.admits(name, key) {
    return turn_away(edit connection, "That isn't the key to that name. A name is one word.")
  }

  connection.send("Welcome back, {name}.\n")
  Arrival { name, new_key: none }
}

fn sign(edit connection: listener.Connection, name: Name) -> Arrival? {
  proved require name != "help" and name != "quit"

  // This comes first, since it's for good, and the other refusals suggest trying later.
  if database.state().guest_book.is_full() { return turn_away(edit connection, book_is_full) }
  if not rate.spend(new_names, "{connection.source()}", 1) {
    return turn_away(edit connection, "Your address has signed too many names today.")
  }

  key = guests.new_key()
  signing = database.change(
    rules.no_caller(),
    (state, _) => state.guest_book.sign(name, key),
  ) catch e {
    Log.line("can't save a guest: {e}")
    return turn_away(edit connection, "The guest book can't be signed just now.")
  }

  match signing {
    :taken => turn_away(edit connection, "Someone has just taken that name.")
    :full => turn_away(edit connection, book_is_full)
    :signed => {
      connection.send("Welcome, {name}. To come back another day, type: {name} {key}\n")
      Arrival { name, new_key: key }
    }
  }
}

fn turn_away(edit connection: listener.Connection, reason: Str) -> Arrival? {
  connection.send("{reason}\n")
  none
}
