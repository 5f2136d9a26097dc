// Drawing, previewing and hanging a picture, and the quota of pictures.
import tasks
import server/scenarios { close, send_sigterm, set_disk_fault, start, wait }
import ../main { corner_from, draw, enter, send, with_server }

with scenarios

test "a preview changes nothing, and the command that it offers hangs the drawing" {
  with_server(() => {
    _ = enter("ann")
    draw("ann", "#.#/.#")
    expect send("ann", "preview a1 10").ends_with("To hang it: hang A1 10 41 6\n> ")
    expect send("ann", "preview a1 10 1 1").ends_with("To hang it: hang A1 10 1 1\n> ")
    expect corner_from("ann", "A1") == "    /    "
    expect send("ann", "hang A1 10 71 1").contains("stick out")
    expect send("ann", "hang A1 10 1 1")
      .contains("Hung as picture 7, to be seen from A1 at moment 10.")
    expect corner_from("ann", "A1") == "* * / *  "
    expect send("ann", "hang A1 10").contains("You have no drawing.")
  })
}

test "a bad drawing is read to its end, and isn't replaced by an earlier one" {
  with_server(() => {
    _ = enter("ann")
    draw("ann", "#")
    bad = each("draw Bad\nquit", "draw\n#", "draw Tall{"\n#".repeat(500)}")
    expect send("ann", "{bad}\nend\nhang A1 0")
      .ends_with("You have no drawing. Type: draw TITLE\n> ")
  })
}

test "a drawing that's turned away is told just one of its flaws" {
  with_server(() => {
    _ = enter("ann")
    (wide, long_title) = ("#".repeat(25), "A".repeat(41))
    cases: List<(Text, List<Text>, Text)> = [
      ("A", [wide], "That drawing is over 24 wide."),
      ("A", List.filled(13, "#"), "That drawing is over 12 tall."),
      ("A", List.filled(13, wide), "That drawing is over 12 tall."),
      ("A", ["#x"], "That drawing has marks other than #, . and space."),
      ("A", ["..."], "That drawing has no dots."),
      ("A", [".".repeat(25)], "That drawing has no dots."),
      (long_title, ["#x"], "A title is 1 to 40 plain ASCII characters."),
    ]
    for (title, rows, complaint) in cases {
      _ = send("ann", "draw {title}")
      expect send("ann", "{rows.join("\n")}\nend") == "{complaint}\n> "
    }
  })
}

test "a hang says what's wrong with its place, even with no drawing in hand" {
  with_server(() => {
    _ = enter("ann")
    expect send("ann", "hang") == "Give a spot and a moment, such as M7 15.\n> "
    expect send("ann", "hang Z1 10") == "A spot is from A1 to Y13. Type map.\n> "
    expect send("ann", "hang H7 60") == "A moment is from 0 to 59.\n> "
    expect send("ann", "hang H7 10 73 1") == "A column is from 1 to 72.\n> "
    expect send("ann", "hang H7 10 1 19") == "A row is from 1 to 18.\n> "
  })
}

test "a refused drawing leaves the wall alone, costs no quota and can be tried again" {
  with_server(() => {
    _ = enter("ann")
    draw("ann", "#.#")
    _ = send("ann", "hang H7 10 1 1")
    draw("ann", "####/####")
    for _ in 0..4 {
      expect send("ann", "hang H7 10 1 1")
        .starts_with("=X=#\n####\n5 fresh (#), 2 shared (=), 1 without")
    }

    expect corner_from("ann", "H7") == "* * /    "
    expect send("ann", "hang H7 10").contains("Hung as picture 8")
  })
}

test "when two artists want the same cells at once, one is hung whole and the other not at all" {
  with_server(() => {
    for (name, rows) in [("ann", "##../##.."), ("bo", ".###/.###")] {
      _ = enter(name)
      draw(name, rows)
    }

    replies =
      simulate(only: [], () => tasks.map(["ann", "bo"], name => send(name, "hang H7 10 1 1")))
    winner = replies.find_where(reply => reply.contains("Hung")) else panic("neither was hung")
    expect replies[1 - winner].contains("Refused: too few tiles.")
    expect corner_from("ann", "H7") == ["**  /**  ", " ***/ ***"][winner]
  })
}

test "a picture that can't be saved isn't shown" {
  with_server(() => {
    _ = enter("ann")
    draw("ann", "####")
    set_disk_fault(:full)
    expect send("ann", "hang H7 10 1 1").contains("couldn't be saved")
    expect corner_from("ann", "H7") == "    /    "
    set_disk_fault(:ok)
    expect send("ann", "hang H7 10 1 1").contains("Hung")
  })
}

test "whatever fails, a picture is there whole or not at all, and a confirmed one is kept" {
  with_server(() => {
    _ = enter("ann")
    draw("ann", "#.##/.##.")
    reply = simulate(() => send("ann", "hang H7 10 1 1"))

    _ = enter("bo")
    seen = corner_from("bo", "H7")
    if reply.contains("untouched") { expect seen == "    /    " }
    expect seen == "* **/ ** " or (seen == "    /    " and not reply.contains("Hung"))
  })
}

test "an address can only hang its share of pictures, under any name" {
  with_server(() => {
    for name in ["a", "b", "c", "d"] {
      _ = enter(name)
      draw(name, "#")
      expect send(name, "hang A1 0").contains(if name == "d" { "its share" } else { "Hung" })
    }
  })
}

// Hangs single dots on a new connection until the quota stops it, and returns how many were hung.
fn use_up_quota(pass: Str) -> Int {
  _ = send("artist", pass)
  for hung in 0..10 {
    draw("artist", "#")
    reply = send("artist", "hang A1 0 1 1")
    if reply == "Your address has hung its share of pictures for now.\n> " {
      close("artist")
      return hung
    }

    expect reply.contains("Hung")
  }

  panic("the quota never ran out")
}

test "a quota of three pictures regains one in eight hours, and never holds more than three" {
  with_server(() => {
    pass = enter("ann")
    expect use_up_quota(pass) == 3
    wait(7h + 55m, jumps: 10)
    expect use_up_quota(pass) == 0
    wait(10m, jumps: 10)
    expect use_up_quota(pass) == 1
    wait(72h, jumps: 10)
    expect use_up_quota(pass) == 3

    send_sigterm()
    start([])
    expect use_up_quota(pass) == 3
  })
}
