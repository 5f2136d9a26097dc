// Hunting a picture, saving its find, and the advice at the end of a watch.
import server/scenarios { power_loss, set_disk_fault, start, wait, write_bytes }
import ../hall { Heading, Second, Spot }
import ../main {
  down_notice, draw, enter, hang, hang_the_heart, light_moment_10, no_such_picture, reply_on, send,
  send_and_wait, set_clock, stalk_the_moon, with_server,
}

with scenarios

// ## Clues and finds

test "a hunter feels the way to a picture, and learns its vantage only by seeing it" {
  with_server(() => {
    _ = enter("ann")
    draw("ann", "####")
    _ = send("ann", "hang H7 10 1 1\nquit")

    pass = enter("bo")
    expect send("bo", "list").contains(`7. "Work of ann" by ann: hidden (0 finders)`)
    expect send("bo", "hunt 8").contains("no such picture")
    expect send("bo", "hunt 7")
      .ends_with("Hunting \"Work of ann\": cool. 0 of its 4 tiles glint.\n> ")
    expect send("bo", "{light_moment_10}\ngo H12").contains(": warm.")
    expect send("bo", "go H9").contains(`You glimpse "Work of ann" (hunt 7), meant to be seen from`)
    expect send("bo", "list").contains("by ann: hidden")
    expect send("bo", "go H7")
      .ends_with("You found 7. \"Work of ann\" by ann: H7 at moment 10!\n> ")
    again = send("bo", "look")
    expect not again.contains("You found") and not again.contains("Hunting")

    power_loss()
    start([])
    _ = send("bo again", pass)
    expect send("bo again", "list")
      .contains("by ann: H7 at moment 10 (1 finder)\nYou have found 2 of 7.")
  })
}

test "a hunt goes on after a number that isn't up, and ends with no number" {
  with_server(() => {
    _ = enter("bo")
    clue = "\nHunting \"The moon\": cold. 0 of its 41 tiles glint.\n"
    expect send("bo", "hunt 2").contains(clue)
    expect send("bo", "hunt 99") == no_such_picture
    expect send("bo", "look").contains(clue)
    for line in ["hunt", "look"] {
      reply = send("bo", line)
      expect reply.contains("You are at M13,") and not reply.contains("Hunting")
    }
  })
}

test "a find that can't be saved doesn't give the vantage, and the hunt goes on" {
  with_server(() => {
    _ = stalk_the_moon()
    set_disk_fault(:full)
    reply = send("ann", "go F6")
    expect reply.ends_with("your find may not have been saved. Look again later.\n> ")
    expect not reply.contains("You found") and not reply.contains("moment 53")
    expect send("ann", "list").contains(`2. "The moon" by the-founder: hidden (0 finders)`)
    expect send("ann", "go F9").contains(`Hunting "The moon": hot.`)

    set_disk_fault(:ok)
    expect send("ann", "go F6").ends_with("F6 at moment 53!\n> ")
    expect not send("ann", "go F9").contains("Hunting")
  })
}

test "a find isn't in the list until it's on the disk" {
  with_server(() => {
    _ = send("twin", stalk_the_moon())
    set_disk_fault(:slow(5s))
    expect write_bytes("ann", "go F6\n", 1s).bytes().is_empty()
    expect send("twin", "list").contains(`"The moon" by the-founder: hidden`)
    expect write_bytes("ann", "", 20s).bytes().ends_with("F6 at moment 53!\n> ")
    expect send("twin", "list").contains("F6 at moment 53 (1 finder)")
  })
}

test "whatever fails, a find that was announced is kept" {
  with_server(() => {
    pass = stalk_the_moon()
    reply = simulate(() => send("ann", "go F6"))

    power_loss()
    start([])
    _ = send("ann again", pass)
    list = send("ann again", "list")
    expect list.contains("F6 at moment 53 (1 finder)")
      or (list.contains(`"The moon" by the-founder: hidden (0`) and not reply.contains("moment 53"))
  })
}

// ## Burning, and not finding

const full_circle = "The attendant has come full circle.\n"
const take_a_step = "Its spot is one pace from here. Take a step, and watch again.\n"

// Hangs the heart where the attendant never shows it to R2 or T2, and puts out everyone's candles.
fn hang_the_shy_heart(hunters: [Str]) {
  _ = hang_the_heart("S2 23 57 11")
  _ = send("ann", "snuff")
  for name in hunters {
    _ = enter(name)
    _ = send(name, "snuff")
  }
}

fn watch_from(name: Str, spot: Str) -> Text {
  _ = send(name, "go {spot}")
  send_and_wait(name, "watch")
}

// All that's sent from now until a watch has had time to end.
fn rest_of_watch(name: Str) -> Text {
  wait(1m)
  reply_on(name)
}

test "a hunter who is burning and watches in vain is told to take a step, and the hunt goes on" {
  with_server(() => {
    hang_the_shy_heart(["bo", "cy"])
    for (name, spot) in [("bo", "R2"), ("cy", "T2")] {
      _ = send(name, "hunt 7")
      expect watch_from(name, spot).ends_with("\n{full_circle}{take_a_step}> ")
    }

    expect send("bo", "look").contains(`Hunting "A heart": burning.`)
    sent = send("bo", "go S2") + send_and_wait("bo", "watch")
    expect sent.contains(`You found 7. "A heart" by ann: S2 at moment 23!`)
    expect not sent.contains(take_a_step)
  })
}

test "its artist, a finder, a hunter who is only hot and a passer-by get no advice" {
  with_server(() => {
    hang_the_shy_heart(["gus", "di", "ed"])
    expect send("gus", "go W5\ndrop\ngo S2\nsnuff").contains("You found 7.")
    for name in ["ann", "gus", "di"] { _ = send(name, "hunt 7") }
    expect send("di", "go Q2").contains(`Hunting "A heart": hot.`)
    for (name, spot) in [("ann", "R2"), ("gus", "R2"), ("di", "Q2"), ("ed", "R2")] {
      expect watch_from(name, spot).ends_with("\n{full_circle}> ")
    }
  })
}

test "a watch that's stopped, or whose picture comes down, ends with no advice" {
  with_server(() => {
    hang_the_shy_heart(["bo"])
    _ = send("bo", "hunt 7\ngo R2")
    _ = send("bo", "watch")
    wait(10s)
    stopped = send("bo", "") + rest_of_watch("bo")
    expect not stopped.contains(full_circle) and not stopped.contains(take_a_step)

    _ = send("bo", "watch")
    wait(10s)
    _ = send("ann", "remove 7 yes")
    sent = rest_of_watch("bo")
    expect sent.count(down_notice) == 1 and sent.ends_with("\n{full_circle}> ")
  })
}

// A watch stops at any find, so this begins again after one of the founder's pictures.
fn watch_for_7(name: Str, spot: Spot) -> Text {
  var sent = send(name, "go {spot}")
  while not sent.contains("You found 7.") and not sent.contains(full_circle) {
    sent.add(send_and_wait(name, "watch"))
  }

  sent
}

// A pace changes the view most where the picture is low on the wall, and its spot is close to it.
// There, about one neighboring spot in 20 never sees it.
type Width = Int where 1 <= it <= 24
type Column = Int where 1 <= it <= 49
type LowRow = Int where 11 <= it <= 18
type NearSpot = Spot where it.back < 3

test "around any picture, a hunter who is burning finds it, or is truly told to take a step" (
  width: Width,
  column: Column,
  row: LowRow,
  spot: NearSpot,
  second: Second,
) {
  set_time_limit(120s)
  with_server(() => {
    _ = enter("ann")
    _ = send("ann", "snuff")
    expect hang("ann", "#".repeat(width), "{spot} {second} {column} {row}").contains("Hung")
    for heading in Heading.all {
      eye = spot.walk(heading, 1) else continue
      name = heading.name
      _ = enter(name)
      _ = send(name, "snuff\nhunt 7")
      if spot.walk(heading, 2) is some(further) {
        expect watch_for_7(name, further).ends_with("\n{full_circle}> ")
      }

      var sent = watch_for_7(name, eye)
      if not sent.contains("You found 7.") {
        expect sent.ends_with("\n{full_circle}{take_a_step}> ")
        sent = watch_for_7(name, spot)
      }

      expect sent.contains("You found 7.") and not sent.contains(take_a_step)
    }
  })
}

// The last look of a watch is a second before its end.
test "there's no advice if the picture comes down or is found in a watch's very last second" {
  with_server(() => {
    hang_the_shy_heart([])
    _ = send("twin", enter("bo"))
    _ = send("twin", "go W5\ndrop")
    _ = send("bo", "snuff\nhunt 7\ngo R2")
    set_clock("09:00:00")
    _ = send("bo", "watch")
    wait(59s)
    expect not write_bytes("bo", "", 100ms).bytes().contains(full_circle)

    (connection, line, advice) =
      each(("ann", "remove 7 yes", ""), ("twin", "go S2", ""), ("twin", "list", take_a_step))
    _ = send(connection, line)
    expect reply_on("bo") == "{full_circle}{advice}> "
  })
}
