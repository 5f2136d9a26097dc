// Taking a picture down.
import tasks
import server/scenarios {
  checkpoint, power_loss, send_sigterm, set_disk_fault, start, stored_rows, wait, write_bytes,
}
import ../founders
import ../main {
  begin, corner_from, down_notice, draw, enter, hang, hang_the_heart, light_moment_10,
  no_such_picture, reply_on, restart, send, send_and_wait, with_saved_wall, with_server,
}
import ../samples { design, hang_copies }

with scenarios

const no_right = "Only its artist or the keeper can take that picture down.\n> "
const in_hand = "Its drawing is in your hand.\n> "

fn is_down(number: Int, freed: Int, kept: Int) -> Text {
  "Picture {number} is down. Tiles freed: {freed}. Kept for other pictures: {kept}.\n"
}

// The wall's rows as they glint by the attendant's flame alone.
fn attendant_shows(name: Str, spot: Str, second: Int) -> List<Text> {
  _ = send(name, "snuff\ngo {spot}")
  rows = send_and_wait(name, "wait {second}").lines().filter(line => line.starts_with("|"))
  rows.map(row => row[1..73].replace(".", " ").trim_end().replace(" ", "_"))
}

// The numbers that begin a page's lines.
fn numbers_in(page: Str) -> List<Int> { page.lines().filter_map(line => line.cut('.').0.to_int()) }

// ## By its artist

test "remove asks first, and then gives the artist the drawing back" {
  with_server(() => {
    _ = hang_the_heart()
    line = `7. "A heart" by ann: H7 at moment 10 (0 finders)`
    expect send("ann", "remove 7") == "{line}\nTo take it down for good: remove 7 yes\n> "
    expect send("ann", "list").lines().has(line)
    expect send("ann", "remove 7 yes") == is_down(7, 17, 0) + in_hand
    expect send("ann", "remove 7{each("", " yes")}") == no_such_picture

    preview = send("ann", "preview H7 10")
    expect preview.contains("\n17 fresh") and preview.ends_with("\nTo hang it: hang H7 10 38 5\n> ")
    expect send("ann", "hang H7 10").contains("Hung as picture 8,")
    expect send("ann", "list 7").starts_with(`8. "A heart" by ann: H7 at moment 10`)

    help = send("ann", "help")
    expect help.contains("\nremove NUMBER") and not help.contains("for good")
  })
}

test "a shared tile stays until its last picture is down, and a drawing in hand is kept" {
  with_server(() => {
    _ = hang_the_heart("H7 10 1 1")
    _ = enter("bo")
    reply = hang("bo", "#########", "H7 10 1 2")
    expect reply.contains("2 fresh (#), 7 shared (=)") and reply.contains("Hung as picture 8,")
    expect send("ann", "remove 7 yes") == is_down(7, 10, 7) + in_hand
    expect attendant_shows("ann", "H7", 10)[..4].join("/") == "/#########//"
    expect send("ann", "list 8").starts_with(`8. "Work of bo" by bo: H7 at moment 10 (1 finder)`)

    draw("bo", "#.#")
    expect send("bo", "remove 8 yes") == is_down(8, 9, 0) + "> "
    expect send("bo", "preview H7 10 1 1").starts_with("#.#\n2 fresh")
  })
}

test "a shared blank stays reserved until its last picture is down" {
  with_server(() => {
    for name in ["ann", "bo", "cy"] { _ = enter(name) }
    for name in ["ann", "bo"] { expect hang(name, "#.#", "H7 10 1 1").contains("Hung") }
    draw("cy", "#")
    expect send("cy", "preview H7 10 2 1").starts_with("X\n")
    expect send("ann", "remove 7 yes") == is_down(7, 0, 2) + in_hand
    expect send("cy", "preview H7 10 2 1").starts_with("X\n")
    expect send("bo", "remove 8 yes") == is_down(8, 2, 0) + in_hand
    expect send("cy", "preview H7 10 2 1").starts_with("#\n")
  })
}

test "a full cell takes another dot once one of its tiles is freed" {
  with_server(() => {
    restart([])
    _ = enter("ann")
    tens = [0, 10, 20, 30, 40, 50]
    var vantages = ["A1", "C1"].flat_map(spot => tens.map(second => (spot, second)))
    vantages.extend([("E1", 0), ("E1", 20), ("E1", 30), ("E1", 50), ("F1", 40), ("G1", 0)])
    for at, (spot, second) in vantages {
      reply = hang("ann", "#", "{spot} {second} 1 1")
      expect reply.contains("1 fresh") and reply.contains("Hung as picture {7 + at},")
    }

    expect hang("ann", "#", "Y13 0 1 1").contains("Refused: too few tiles.")
    expect send("ann", "remove 9 yes") == is_down(9, 1, 0) + "> "
    reply = send("ann", "hang Y13 0 1 1")
    expect reply.contains("1 fresh") and reply.contains("Hung as picture 25,")

    vantages[2] = ("Y13", 0)
    for (spot, second) in vantages {
      expect attendant_shows("ann", spot, second)[0].starts_with("#")
    }
  })
}

test "nobody takes down another's picture, or one that isn't up" {
  with_server(() => {
    _ = hang_the_heart()
    _ = enter("bo")
    before = stored_rows()
    for ending in ["", " yes"] {
      expect send("bo", "remove 7{ending}") == no_right
        and send("ann", "remove 2{ending}") == no_right
      expect send("bo", "remove 8{ending}") == no_such_picture
      expect send("ann", "remove 0{ending}") == "A picture's number is 1 or more.\n> "
    }

    expect stored_rows() == before
  })
}

test "numbers go past 1,000, and the limit counts only the pictures that are up" {
  dot = design("#", "H7", 10, left: 0, top: 0)
  with_saved_wall(
    saved => hang_copies(edit saved.wall, dot, 993),
    () => {
      _ = enter("ann")
      expect hang("ann", "#", "H7 10 1 1").contains("Hung as picture 1000,")
      expect hang("ann", "#", "H7 10 1 1").contains("Refused: the wall holds 1000 pictures")
      expect send("ann", "remove 7 yes") == is_down(7, 0, 1) + "> "
      expect send("ann", "hang H7 10 1 1").contains("Hung as picture 1001,")
      expect send("ann", "hunt 1001").contains(`Hunting "Work of ann": cool.`)

      first = send("ann", "list")
      expect numbers_in(first) == List.filled_by(21, at => at + 1).filter(number => number != 7)
      expect first.ends_with(
        " of 1000. For clues to one, type: hunt NUMBER\nFor more, type: list 22\n> "
      )
      last = send("ann", "list 982")
      expect numbers_in(last) == List.filled_by(20, at => at + 982)
        and not last.contains("For more")
      expect send("ann", "remove 1001 yes") == is_down(1_001, 0, 1) + in_hand
    },
  )
}

test "a removal that can't be saved says so, and leaves the picture up and the hand empty" {
  with_server(() => {
    _ = hang_the_heart()
    set_disk_fault(:full)
    expect send("ann", "remove 7 yes")
      == "The removal couldn't be saved, and the wall is untouched. Try again later.\n> "
    expect send("ann", "list").contains("A heart")
    expect send("ann", "preview H7 10").starts_with("You have no drawing.")
    set_disk_fault(:ok)
    expect send("ann", "remove 7 yes") == is_down(7, 17, 0) + in_hand
  })
}

test "whatever fails, a picture is up or down whole, and one that was said to be down stays so" {
  with_server(() => {
    pass = enter("ann")
    _ = hang("ann", "#.##/.##.", "H7 10 1 1")
    _ = enter("bo")
    _ = corner_from("bo", "H7")
    reply = simulate(() => send("ann", "remove 7 yes"))

    power_loss()
    start([])
    _ = send("ann again", pass)
    is_up = send("ann again", "list").contains(`"Work of ann" by ann: H7 at moment 10 (1 finder)`)
    if reply.contains("is down") { expect not is_up }
    if reply.contains("untouched") { expect is_up }
    expect corner_from("ann again", "H7") == if is_up { "* **/ ** " } else { "    /    " }
    expect hang("ann again", "#", "A1 0").contains("Hung as picture 8,")
  })
}

test "when one artist takes a picture down twice at once, it comes down once" {
  with_server(() => {
    _ = send("twin", hang_the_heart())
    replies = simulate(only: [], () => tasks.map(["ann", "twin"], who => send(who, "remove 7 yes")))
    expect replies.sorted() == [is_down(7, 17, 0) + in_hand, no_such_picture]
  })
}

test "a picture that's hung on another's tiles as that one comes down is whole" {
  with_server(() => {
    for name in ["ann", "bo"] { _ = enter(name) }
    _ = hang("ann", "###", "H7 10 1 1")
    draw("bo", "##")
    lines = [("ann", "remove 7 yes"), ("bo", "hang H7 10 1 1")]
    replies = simulate(only: [], () => tasks.map(lines, ((name, line)) => send(name, line)))
    kept = if replies[1].contains("2 shared") { 2 } else { 0 }
    expect replies[0] == is_down(7, 3 - kept, kept) + in_hand
    expect replies[1].contains("Hung as picture 8,") and corner_from("bo", "H7") == "**  /    "
  })
}

// ## By the keeper

test "the server won't start with a keeper who hasn't signed" {
  with_server(() => {
    _ = enter("ann")
    send_sigterm()
    since = checkpoint()
    restart(["--keeper", each("zed", "ann!", "")])
    expect since.exit_codes() == [1] and not since.output().contains("listening")
    expect since.was_logged("The keeper has to sign the guest book first.")
  })
}

test "the keeper takes down any picture, and learns no vantage or drawing by it" {
  with_server(() => {
    (ann, bo) = (hang_the_heart(), enter("bo"))
    restart(["--keeper", each("bo", "Bo")])
    for (connection, pass) in [("artist", ann), ("keeper", bo)] { _ = send(connection, pass) }
    expect send("artist", "remove 2 yes") == no_right

    line = `7. "A heart" by ann: hidden (0 finders)`
    expect send("keeper", "remove 7") == "{line}\nTo take it down for good: remove 7 yes\n> "
    expect send("keeper", "list").lines().has(line)
    expect send("keeper", "remove 7 yes") == is_down(7, 17, 0) + "> "
    expect send("keeper", "preview H7 10").starts_with("You have no drawing.")
    expect send("keeper", "remove 2 yes") == is_down(2, 41, 0) + "> "

    restart([])
    _ = send("former keeper", bo)
    expect send("former keeper", "remove 3 yes") == no_right
  })
}

test "an emptied wall stays empty, and taking down neither costs quota nor gives it back" {
  with_server(() => {
    pass = enter("ann")
    restart(["--keeper", "ann", "--pictures-per-day", "1"])
    _ = send("keeper", pass)
    first_after_hanging = each(1, 4)
    for number in 1..first_after_hanging {
      expect send("keeper", "remove {number} yes").contains("is down.")
    }

    expect hang("keeper", "#", "H7 10").contains("Hung as picture 7,")
    for number in first_after_hanging..=7 {
      expect send("keeper", "remove {number} yes").contains("is down.")
    }

    expect send("keeper", "hang H7 10")
      == "Your address has hung its share of pictures for now.\n> "

    power_loss()
    start([])
    _ = send("again", pass)
    expect send("again", "list") == "You have found 0 of 0. For clues to one, type: hunt NUMBER\n> "
    for next in founders.designs() + [design("#", "H7", 10)] {
      rows = attendant_shows("again", "{next.vantage.spot}", next.vantage.second)
      expect rows.size == 18 and rows.all(row => row.is_empty())
    }

    expect hang("again", "#", "H7 10").contains("Hung as picture 8,")
  })
}

// ## While it's being hunted

test "a picture's finds go with it, and its hunter is told once" {
  with_server(() => {
    _ = hang_the_heart()
    for name in ["bo", "cy"] { _ = enter(name) }
    expect send("bo", "{light_moment_10}\ngo H7").contains("You found 7.")
    expect send("bo", "list").contains("You have found 2 of 7.")
    expect send("cy", "hunt 7").contains(`Hunting "A heart"`)
    expect send("ann", "remove 7 yes") == is_down(7, 17, 0) + in_hand

    told = send("cy", "look")
    expect told.lines()[21] == down_notice.trim() and not told.contains("Hunting")
    after = send("cy", "look")
    expect not after.contains("taken down") and not after.contains("Hunting")
    expect send("cy", "hunt 7") == no_such_picture

    list = send("bo", "list")
    expect numbers_in(list) == [1, 2, 3, 4, 5, 6] and list.contains("You have found 1 of 6.")
    expect stored_rows("finds.finds").size == 3  // Each of them found the candle on coming in.
  })
}

test "a hunter who is watching or waiting is told once, even if the wall looks the same" {
  with_server(() => {
    _ = hang_the_heart()
    _ = enter("cy")
    _ = send("cy", "snuff\ngo Y1\nhunt 7")
    _ = send_and_wait("cy", "wait 0")
    (line, ending) = each(("watch", "full circle.\n> "), ("wait 5", "{down_notice}> "))
    _ = send("cy", line)
    _ = send("ann", "remove 7 yes")

    soon = write_bytes("cy", "", if line == "watch" { 1s } else { 5s }).bytes().utf8_lossy()
    expect soon.contains(down_notice)
    wait(1m)
    sent = soon + write_bytes("cy", "", 1s).bytes().utf8_lossy()
    expect sent.count(down_notice) == 1 and not sent.contains("Hunting") and sent.ends_with(ending)
    expect not send("cy", "look").contains("taken down")
  })
}

test "a picture that comes down while its find is being saved isn't announced" {
  with_server(() => {
    _ = hang_the_heart()
    _ = hang("ann", "#", "H7 10 1 1")
    _ = enter("bo")
    _ = send("bo", "{light_moment_10}\nhunt 7")
    set_disk_fault(:slow(3s))
    begin("ann", "remove 7 yes")
    begin("bo", "go H7")

    expect reply_on("ann").starts_with("Picture 7 is down.")
    reply = reply_on("bo")
    expect reply.lines()[21..] == [
      down_notice.trim(),
      `You glimpse "A ship" (hunt 6), meant to be seen from elsewhere.`,
      `You found 8. "Work of ann" by ann: H7 at moment 10!`,
      "> ",
    ]
    expect not reply.contains("A heart") and not send("bo", "look").contains("taken down")
    expect stored_rows("finds.finds").size == 3  // Two of the candle, and one of picture 8.
  })
}

test "a look that waits to save one find doesn't glimpse a picture that comes down meanwhile" {
  with_server(() => {
    _ = hang_the_heart()
    expect hang("ann", "#", "H9 10 1 1").contains("Hung")
    _ = enter("bo")
    _ = send("bo", light_moment_10)
    is_removed = each(false, true)
    set_disk_fault(:slow(3s))
    if is_removed { begin("ann", "remove 7 yes") }
    begin("bo", "go H9")
    reply = reply_on("bo")
    expect reply.contains("You found 8.") and reply.contains(`"A heart" (hunt 7)`) != is_removed
  })
}

test "a watch goes on if the picture that it would have found comes down first" {
  with_server(() => {
    _ = hang_the_heart()
    _ = enter("bo")
    _ = send("bo", "snuff\ngo H7\nhunt 7")
    _ = send_and_wait("bo", "wait 8")
    _ = send("bo", "watch")
    set_disk_fault(:slow(5s))
    expect send("ann", "remove 7 yes").starts_with("Picture 7 is down.")
    wait(1m)
    sent = reply_on("bo")
    expect sent.count(down_notice) == 1 and not sent.contains("You found")
    expect sent.ends_with("full circle.\n> ")
  })
}

test "when a picture is found and taken down at once, its hunter hears of one or the other" {
  with_server(() => {
    _ = hang_the_heart()
    _ = enter("bo")
    _ = send("bo", "{light_moment_10}\nhunt 7")
    lines = [("bo", "go H7"), ("ann", "remove 7 yes")]
    replies = simulate(only: [], () => tasks.map(lines, ((name, line)) => send(name, line)))
    expect replies[0].contains("You found 7.") != replies[0].contains(down_notice)
    expect replies[1] == is_down(7, 17, 0) + in_hand and stored_rows("finds.finds").size == 2
    expect not send("bo", "look").contains("taken down")
  })
}
