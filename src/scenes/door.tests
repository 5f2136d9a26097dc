// The door: signing a name, asking for help, coming back by a key, and the limits on names.
import tasks
import server/scenarios { close, power_loss, set_disk_fault, start, stored_rows, wait, write_bytes }
import ../main { add_guest, enter, knock, send, send_last, with_saved_wall, with_server }
import ../samples { design, hang_copies }
import ../wall { Design, Title }

with scenarios

const door_help = "A name is 1 to 16 of a-z, 0-9, - and _. Type one to come in, or quit to leave.\n"
const name_is_taken = "That name is taken. Add its key, or type another.\n"
const wrong_key = "That isn't the key to that name. A name is one word.\n"
const bad_name = "A name is 1 to 16 of a-z, 0-9, - and _.\n"
const not_just_now = "The guest book can't be signed just now.\n"
const book_is_full = "The guest book is full.\n"
const first_hint = "Pictures are hidden in the gold. Type help.\n"

// Each kind of line after which the door still waits, once the names here have been signed.
table Lead | typed: Str    | answer: Str {
  ann      | "Ann"         | name_is_taken
  bo       | "bo"          | name_is_taken
  founder  | "the-founder" | name_is_taken
  help     | "help"        | door_help
  question | "?"           | door_help
  blank    | ""            | ""
}

// Signs the guest book, and returns just the key.
fn key_for(name: Str) -> Text { enter(name).words().list()[1] }

// Connects, and is told of each of these names that it's taken.
fn try_taken(connection: Str, names: [Str]) {
  knock(connection)
  for name in names { expect send(connection, name) == name_is_taken }
}

test "a line that isn't a name closes the connection" {
  with_server(() => {
    line = each("a b c", "ann!", "seventeen-letters", "\u{1b}[2J")
    reply = write_bytes("stranger", "{line}\nann\n", 1s)
    expect reply.bytes().ends_with(bad_name) and reply.is_closed()
  })
}

test "when three ask for one name at once, one gets it" {
  with_server(() => {
    replies = simulate(only: [], () => tasks.map_index(3, i => send("client-{i}", "ann")))
    expect replies.count(reply => reply.contains("Welcome, ann.")) == 1
  })
}

test "a name that can't be saved gets no key, and stays free" {
  with_server(() => {
    set_disk_fault(:full)
    reply = write_bytes("first try", "ann\n", 10s)
    expect reply.bytes().ends_with(not_just_now) and reply.is_closed()
    set_disk_fault(:ok)
    expect send("second try", "ann").contains("Welcome, ann.")
  })
}

test "a name whose save is in doubt gets no key" {
  with_server(() => {
    knock("cy")
    set_disk_fault(:error)
    expect send_last("cy", "cy") == not_just_now
  })
}

test "a newcomer's key comes again just before their first prompt, and at no other time" {
  with_server(() => {
    (name, width) = each(("ann", 66), ("abcdefghijklmnop", 79))
    knock("new")
    reply = send("new", name)
    key = copy reply.lines()[0].last_bytes(32)
    reminder = "Write this down to come back: {name} {key}"
    expect reply.starts_with("Welcome, {name}. To come back another day, type: {name} {key}\n+--")
    expect reply.ends_with("{first_hint}{reminder}\n> ") and reminder.size == width
    expect not send("new", "look").contains(key)

    knock("back")
    again = send("back", "{name} {key}")
    expect again.starts_with("Welcome back, {name}.\n+--") and again.ends_with("{first_hint}> ")
    expect not again.contains(key)
  })
}

// The rows that a window of 80 by 24 still shows once it has been sent this. Long lines wrap.
fn on_screen(sent: Str) -> List<Text> {
  var rows = List<Text>()
  for line in sent.lines() {
    for at in 0..max(line.size, 1) by 80 { rows.push(line[at..].first_bytes(80)) }
  }

  copy rows.last_items(24)
}

// Each picture that's found on coming in adds a line to the first look.
type NameSize = Int where 1 <= it <= 16
type ExtraFinds = Int where 0 <= it <= 30

test "whatever the first look shows, what lets a newcomer back is on one row of their screen" (
  size: NameSize,
  extra_finds: ExtraFinds,
  title: Title,
  is_turned_back_first: Bool,
) {
  at_the_entrance = Design { ..design("###", "M13", 40, top: 0), title }
  with_saved_wall(
    saved => hang_copies(edit saved.wall, at_the_entrance, extra_finds),
    () => {
      name = "n".repeat(size)
      if is_turned_back_first { _ = send("new", "help\nthe-founder") }
      reply = send("new", name)
      expect reply.count("\nYou found ") == 1 + extra_finds and reply.ends_with("\n> ")

      row = on_screen(reply).first_where(row => row.contains(": {name} "))
        else panic("their name and key are out of sight")
      (_, key) = row.cut_text(": {name} ")
      expect send("back", "{name} {key else ""}").contains("Welcome back, {name}.")
    },
  )
}

test "help at the door says what a name is, and waits for one" {
  with_server(() => {
    knock("ann")
    for line in ["help", "?", " HELP "] { expect send("ann", line) == door_help }
    expect send("ann", "ann").starts_with("Welcome, ann. To come back another day, type: ann ")
  })
}

test "quit at the door says good night, to each who types it" {
  with_server(() => {
    for (connection, line) in [("first", "Quit"), ("second", "quit")] {
      knock(connection)
      expect send_last(connection, line) == "Good night.\n"
    }
  })
}

test "help and quit work after a name that's taken" {
  with_server(() => {
    knock("ann")
    expect send("ann", "the-founder") == name_is_taken
    expect send("ann", "help") == door_help
    expect send_last("ann", "quit") == "Good night.\n"
  })
}

test "a guest who is already named help or quit comes in by their key" {
  with_saved_wall(
    saved => {
      for name in ["help", "quit"] { add_guest(edit saved, name) }
    },
    () => {
      for name in ["help", "quit"] {
        knock(name)
        expect send(name, "{name} key-of-{name}").starts_with("Welcome back, {name}.\n")
      }

      for connection in ["asker", "leaver"] { knock(connection) }
      expect send("asker", "help") == door_help
      expect send("asker", "helper").starts_with("Welcome, helper.")
      expect send_last("leaver", "quit") == "Good night.\n"
    },
  )
}

// How a word is typed: which letters are capitals, and the spaces around it.
type Gap = Int where 0 <= it <= 2
data Typing { capitals: [Bool; 4], before: Gap, after: Gap, has_tab: Bool, has_return: Bool }

fn Typing.of(self, word: Str) -> Text {
  var line = (if @has_tab { "\t" } else { "" }) + " ".repeat(@before)
  for at, letter in word.bytes {
    line.push(if @capitals[at] { letter.upper_ascii() } else { letter })
  }

  line + " ".repeat(@after) + if @has_return { "\r" } else { "" }
}

// Only Bo signs in this test, and a Typing has capitals for just four letters.
type ShortLead = Lead where it is not :ann | :founder

test "however and whenever they're typed at the door, help and quit save nothing" (
  lines: [(ShortLead, Typing); 4],
  leaving: Typing,
) {
  with_server(() => {
    _ = enter("bo")
    book = stored_rows("guest_book.guests")
    expect book.size == 2

    knock("ann")
    for (lead, typing) in lines { expect send("ann", typing.of(lead.typed)) == lead.answer }
    expect send_last("ann", leaving.of("quit")) == "Good night.\n"
    expect stored_rows("guest_book.guests") == book
  })
}

test "help, ? or quit with another word is read as a name and a key" {
  with_server(() => {
    knock("ann")
    (line, reply) = each(("help me", wrong_key), ("quit now", wrong_key), ("? ?", bad_name))
    expect send_last("ann", line) == reply
  })
}

test "a name needs its key, even after a power failure" {
  with_server(() => {
    pass = enter("ann")
    power_loss()
    start([])
    expect send("thief", "Ann").contains(name_is_taken)

    reply = write_bytes("thief", "ann 0123\n", 1s)
    expect reply.bytes().starts_with(wrong_key) and reply.is_closed()
    expect send("again", pass).contains("Welcome back, ann.")
  })
}

test "a key is no use with another name, or with one that was never signed" {
  with_server(() => {
    key = key_for("ann")
    _ = enter("bo")
    reply = write_bytes("thief", "{each("bo", "cy", "the-founder")} {key}\n", 1s)
    expect reply.bytes().ends_with(wrong_key) and reply.is_closed()
  })
}

test "a guest who is told that their name is taken comes in by its key alone" {
  with_server(() => {
    key = key_for("ann")
    try_taken("back", ["ann"])
    reply = send("back", key)
    expect reply.starts_with("Welcome back, ann.\n+--") and reply.ends_with("{first_hint}> ")
    expect not reply.contains(key)
  })
}

test "a key alone is for the last name that was taken, whatever help or blank lines came since" {
  with_server(() => {
    key = key_for("ann")
    _ = enter("bo")
    try_taken("back", ["bo", "Ann"])
    expect send("back", "help") == door_help and send("back", "") == ""
    expect send("back", key.upper_ascii()).starts_with("Welcome back, ann.\n")
  })
}

test "a wrong key alone ends the connection, as it does with its name" {
  with_server(() => {
    key = key_for("ann")
    _ = enter("bo")
    (names, size) = each(("ann bo", 32), ("ann", 17), ("the-founder", 32))
    try_taken("thief", names.words().list())
    expect send_last("thief", key[..size]) == wrong_key
  })
}

test "a lone word is no key with no name taken on that connection, or with 16 characters or fewer" {
  with_server(() => {
    key = key_for("ann")
    try_taken("namesake", ["ann"])
    knock("hasty")
    expect send_last("hasty", key) == bad_name

    try_taken("stranger", ["ann"])
    expect send_last("stranger", each("an!", "é".repeat(16))) == bad_name
    expect send("namesake", "abcdefghijklmnop").starts_with("Welcome, abcdefghijklmnop. ")
  })
}

// What's typed as a key: a guest's own, or something else of more than 16 characters.
type KeySize = Int where 17 <= it < 32
type Offer = whole | capitals | padded | start(KeySize) | longer | junk(KeySize)

fn Offer.of(self, key: Str) -> Text {
  match self {
    :whole => key
    :capitals => key.upper_ascii()
    :padded => " \t{key} \r"
    :start(size) => key[..size]
    :longer => "{key}0"
    :junk(size) => "é".repeat(size)
  }
}

test "after any talk at the door, a key lets in just its owner, alone as it does with the name" (
  leads: List<Lead>,
  is_anns_key: Bool,
  offer: Offer,
) {
  with_server(() => {
    (anns_key, bos_key) = (key_for("ann"), key_for("bo"))
    (owner, key) = if is_anns_key { ("ann", anns_key) } else { ("bo", bos_key) }
    book = stored_rows("guest_book.guests")

    for connection in ["alone", "with name"] { knock(connection) }
    for lead in leads { expect send("alone", lead.typed) == lead.answer }
    if leads.last_where(lead => lead.answer == name_is_taken) is some(taken) {
      name = taken.typed.lower_ascii()
      lines = [("alone", offer.of(key)), ("with name", "{name} {offer.of(key)}")]
      for (connection, line) in lines {
        if name == owner and offer is :whole | :capitals | :padded {
          expect send(connection, line).starts_with("Welcome back, {owner}.\n")
        } else {
          expect send_last(connection, line) == wrong_key
        }
      }
    } else {
      expect send_last("alone", offer.of(key)) == bad_name
    }

    expect stored_rows("guest_book.guests") == book
  })
}

// Tries a new name on a connection of its own, and leaves.
fn can_sign(name: Str) -> Bool {
  reply = send(name, "{name}\nquit")
  close(name)
  if reply.contains("Welcome, {name}.") { return true }

  expect reply.ends_with("Your address has signed too many names today.\n")
  false
}

test "an address can sign 500 names a day, and its old names still work after that" {
  set_time_limit(120s)
  with_server(() => {
    pass = enter("ann")
    for number in 2..=500 { expect can_sign("guest-{number}") }
    expect not can_sign("late")
    expect send("ann again", pass).contains("Welcome back, ann.")

    wait(23h + 50m)
    expect not can_sign("late")
    wait(20m)
    expect can_sign("late")
  })
}

test "help and quit don't use an address's share of names, and work when it's spent" {
  set_time_limit(120s)
  with_server(() => {
    for number in 1..=500 {
      expect send_last("asker {number}", "help\n?\nquit").ends_with("{door_help}Good night.\n")
      expect can_sign("guest-{number}")
    }

    expect not can_sign("late")
    expect send_last("asker", "help\nquit").ends_with("{door_help}Good night.\n")
  })
}

// Starts the server with this many names in the book, counting the founder's.
fn with_names(count: Int, scenario: fn()) {
  with_saved_wall(saved => {
    for number in 2..=count { add_guest(edit saved, "old-{number}") }
  }, scenario)
}

test "the 100,000th name is signed, and the next is told that the book is full" {
  set_time_limit(120s)
  with_names(99_999, () => {
    pass = enter("last")
    knock("late")
    expect send_last("late", "late") == book_is_full

    for connection in ["last again", "namesake"] { knock(connection) }
    expect send("last again", pass).starts_with("Welcome back, last.\n")
    expect send("namesake", "last") == name_is_taken
  })
}

// Each of these would otherwise get a reply that suggests trying later.
type Hindrance = spent_quota | full_disk | failing_disk | many_tries

test "a full book never tells a newcomer anything else, whatever else is in their way" {
  set_time_limit(120s)
  hindrance = each(Hindrance.all)
  with_names(if hindrance is :spent_quota { 99_500 } else { 100_000 }, () => {
    match hindrance {
      :spent_quota => for number in 0..500 { expect can_sign("guest-{number}") }
      :full_disk => set_disk_fault(:full, optional: true)
      :failing_disk => set_disk_fault(:error, optional: true)
      :many_tries => for number in 0..500 { _ = send_last("try {number}", "late") }
    }

    knock("late")
    expect send_last("late", "late") == book_is_full
  })
}

test "when three ask for the last place at once, two are told that the book is full" {
  set_time_limit(120s)
  with_names(99_999, () => {
    names = ["ann", "bo", "cy"]
    for name in names { knock(name) }
    set_disk_fault(:slow(1s))  // So all three ask before the first is saved.
    replies = tasks.map(names, name => send(name, name))
    expect replies.count(reply => reply.starts_with("Welcome, ")) == 1
    expect replies.count(reply => reply == book_is_full) == 2
  })
}
