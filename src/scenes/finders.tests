// The `finders` command: who found a picture first, and who may see when.
import tasks
import time
import server/scenarios { kill, set_disk_fault, start, stored_rows }
import ../guests { Name }
import ../main {
  add_guest, begin, enter, hang_the_heart, light_moment_10, no_such_picture, reply_on, restart,
  send, send_and_wait, set_clock, stalk_the_moon, with_saved_wall, with_server,
}

with scenarios

const nobody = "Nobody has found it yet.\n> "

fn found_by(name: Str, time_of_day: Str) -> Text {
  "Found by {name} on 2027-01-07 at {time_of_day} UTC.\n"
}

fn candle_line(finders: Str) -> Text {
  "1. \"A candle\" by the-founder: M13 at moment 40 ({finders})\n"
}

test "a new picture has no finders, and its line is as each visitor's list has it" {
  with_server(() => {
    _ = hang_the_heart()
    _ = enter("bo")
    expect send("ann", "finders 7")
      == "7. \"A heart\" by ann: H7 at moment 10 (0 finders)\n{nobody}"
    expect send("bo", "finders 7") == "7. \"A heart\" by ann: hidden (0 finders)\n{nobody}"
  })
}

test "finders come with the times of their finds, which no second sight or restart changes" {
  with_server(() => {
    passes = [hang_the_heart(), enter("bo"), enter("cy")]
    set_clock("09:37:40")
    _ = send("cy", "snuff\ngo H7")
    expect send_and_wait("cy", "wait 10").contains("You found 7.")
    set_clock("09:38:25")
    expect send("bo", "{light_moment_10}\ngo H7").contains("You found 7.")

    reply = "7. \"A heart\" by ann: H7 at moment 10 (2 finders)\n"
      + "Found by cy on 2027-01-07 at 09:38:10 UTC.\n"
      + "Found by bo on 2027-01-07 at 09:38:25 UTC.\n> "
    for name in ["ann", "bo", "cy"] { expect send(name, "finders 7") == reply }

    expect send_and_wait("cy", "wait 10").contains("#######")
    for name in ["ann", "bo", "cy"] { expect send(name, "finders 7") == reply }

    kill()
    start([])
    for pass in passes {
      _ = send(pass, pass)
      expect send(pass, "finders 7") == reply
    }
  })
}

test "the first ten finders are shown, and the rest are counted" {
  with_server(() => {
    var first_ten = ""
    for order, name in "l k j i h g f e d c".words().list() {
      time_of_day = "09:00:{(order * 2).zero_pad(2)}"
      set_clock(time_of_day)
      _ = enter(name)
      first_ten.add(found_by(name, time_of_day))
    }

    expect send("l", "finders 1") == "{candle_line("10 finders")}{first_ten}> "
    set_clock("09:00:20")
    _ = enter("b")
    expect send("l", "finders 1") == "{candle_line("11 finders")}{first_ten}And 1 more.\n> "
    set_clock("09:00:22")
    _ = enter("a")
    expect send("l", "finders 1") == "{candle_line("12 finders")}{first_ten}And 2 more.\n> "
  })
}

test "a find's fraction of a second is dropped, and finds in one second go by name" {
  with_server(() => {
    for (name, at) in [("zed", "09:00:05.1"), ("amy", "09:00:05.7"), ("abe", "09:00:06.2")] {
      set_clock(at)
      _ = enter(name)
    }

    lines = found_by("amy", "09:00:05") + found_by("zed", "09:00:05") + found_by("abe", "09:00:06")
    expect send("zed", "finders 1") == "{candle_line("3 finders")}{lines}> "
  })
}

test "a picture that's down has no finders to show, and starts afresh if it's hung again" {
  with_server(() => {
    _ = hang_the_heart()
    _ = enter("bo")
    expect send("bo", "{light_moment_10}\ngo H7").contains("You found 7.")
    expect send("ann", "remove 7 yes").starts_with("Picture 7 is down.")
    for name in ["ann", "bo"] { expect send(name, "finders 7") == no_such_picture }
    expect send("ann", "hang H7 10").contains("Hung as picture 8,")
    expect send("ann", "finders 8")
      == "8. \"A heart\" by ann: H7 at moment 10 (0 finders)\n{nobody}"
  })
}

test "finders takes just one number, of a picture that's up, and help lists it" {
  with_server(() => {
    _ = enter("ann")
    for line in ["finders 0", "finders x"] {
      expect send("ann", line) == "A picture's number is 1 or more.\n> "
    }

    for line in ["finders 1001", "finders {Int.max_value()}"] {
      expect send("ann", line) == no_such_picture
    }

    for line in ["finders", "finders 1 2"] {
      expect send("ann", line) == "I don't follow. Type help.\n> "
    }

    expect send("ann", "help").contains("\nfinders NUMBER ")
  })
}

test "asking for the finders is no look, and doesn't end a hunt" {
  with_server(() => {
    set_clock("09:00:00")
    _ = enter("bo")
    _ = send("bo", "hunt 2")
    expect send("bo", "FINDERS 1") == "{candle_line("1 finder")}{found_by("bo", "09:00:00")}> "
    expect send("bo", "finders 2").ends_with(nobody)
    expect send("bo", "look").contains(`Hunting "The moon"`)
  })
}

test "a visitor who hasn't found a picture is told who has, but no time, until he finds it" {
  with_server(() => {
    (ann, bo) = (hang_the_heart(), enter("bo"))
    restart(each(List<Str>(), ["--keeper", "bo"]))
    for (connection, pass) in [("artist", ann), ("hunter", bo)] { _ = send(connection, pass) }
    _ = enter("cy")
    set_clock("09:37:40")
    _ = send("cy", "snuff\ngo H7")
    _ = send_and_wait("cy", "wait 10")
    expect send("hunter", "finders 7")
      == "7. \"A heart\" by ann: hidden (1 finder)\nFound by cy at a hidden time.\n> "
    expect send("artist", "finders 7").ends_with("{found_by("cy", "09:38:10")}> ")

    _ = send("hunter", "{light_moment_10}\ngo H7")
    expect send("hunter", "finders 7").contains(found_by("cy", "09:38:10"))
  })
}

// What Bo is told of picture 7 once Cy has waited for its moment.
fn finders_for_bo(second: Int) -> Text {
  var reply = ""
  with_server(() => {
    _ = hang_the_heart("H7 {second}")
    for name in ["bo", "cy"] { _ = enter(name) }
    set_clock("23:59:40")
    _ = send("cy", "snuff\ngo H7")
    expect send_and_wait("cy", "wait {second}").contains("You found 7.")
    reply = send("bo", "finders 7")
  })

  reply
}

test "the finders read the same for two hidden moments, even on either side of midnight" {
  expect finders_for_bo(10) == finders_for_bo(50)
}

test "asking for the finders finds nothing and saves nothing, even where a look would" {
  with_server(() => {
    _ = enter("bo")
    _ = send("bo", "{light_moment_10}\ngo H7")
    _ = hang_the_heart()
    finds = stored_rows("finds.finds")
    set_clock("09:38:10")
    expect send("bo", "finders 7") == "7. \"A heart\" by ann: hidden (0 finders)\n{nobody}"
    expect stored_rows("finds.finds") == finds
    expect send("bo", "look").contains("You found 7.")
  })
}

test "finds that were already saved are shown with their own dates and times" {
  with_saved_wall(
    saved => {
      for (name, at) in [("al", "2026-12-31T23:59:59.999Z"), ("zo", "2024-02-29T00:00:00Z")] {
        add_guest(edit saved, name)
        finder = Name.of(name) else panic("not a name")
        saved.finds.record(1, finder, time.parse(at) else panic("not a time"))
      }
    },
    () => {
      _ = send("al", "al key-of-al")
      expect send("al", "finders 1")
        == candle_line("2 finders")
          + "Found by zo on 2024-02-29 at 00:00:00 UTC.\n"
          + "Found by al on 2026-12-31 at 23:59:59 UTC.\n> "
    },
  )
}

test "a finder isn't shown until the find is on the disk" {
  with_server(() => {
    _ = send("twin", stalk_the_moon())
    set_disk_fault(:slow(5s))
    begin("ann", "go F6")
    expect send("twin", "finders 2").ends_with("hidden (0 finders)\n{nobody}")
    expect reply_on("ann").contains("You found 2.")
    expect send("twin", "finders 2").contains("(1 finder)\nFound by ann on ")
  })
}

test "while hunters race and the picture comes down, the finders add up to the count" {
  with_server(() => {
    _ = send("twin", hang_the_heart())
    for name in ["bo", "cy"] {
      _ = enter(name)
      _ = send(name, light_moment_10)
    }

    asking = "finders 7\n".repeat(6).trim()
    lines = [("bo", "go H7"), ("cy", "go H7"), ("twin", asking), ("ann", "list\nremove 7 yes")]
    replies = simulate(only: [], () => tasks.map(lines, ((name, line)) => send(name, line)))
    answers = replies[2].split_text("> ").list()
    expect answers.size == 7
    for answer in answers[..6] {
      shown = answer.count("Found by bo ") + answer.count("Found by cy ")
      expect "{answer}> " == no_such_picture
        or answer.contains("({shown.with_noun("finder", "finders")})\n")
    }
  })
}
