// What the running server gives away of a hidden spot and moment, and what it doesn't.
import server/scenarios
import ../main { draw, enter, send, send_and_wait, with_server }

with scenarios

// Ann hides picture 8 on the tiles of picture 7, so that the tiles are the same whichever vantage
// she picks. Returns all that Bo is sent for each of his lines.
fn replies_to_bo(secret_vantage: Str, lines: [Str]) -> List<Text> {
  var replies = List<Text>()
  with_server(() => {
    _ = enter("ann")
    for (rows, vantage) in [("####.", "K7 12"), ("####", secret_vantage)] {
      draw("ann", rows)
      expect send("ann", "hang {vantage} 31 1").contains("Hung")
    }

    _ = enter("bo")
    _ = send_and_wait("bo", "wait 30")
    for line in lines { replies.push(send_and_wait("bo", line)) }
  })

  replies
}

test "the server sends a visitor the same bytes for two hiding places, until he finds it" {
  // Bo keeps to column K, which is as far from one spot as from the other.
  hunting = ["list", "list 8", "map", "hunt 9", "hunt 8", "go O2", "drop", "go K13", "go K9"]
  trying = ["draw Probe\n#.###\nend", "preview L7 11 31 1", "preview J7 13", "hang K7 12 31 1"]
  lines = hunting[..] + trying + ["wait 11", "hang A1 0", "go K7"]
  (one, other) = (replies_to_bo("L7 11", lines), replies_to_bo("J7 13", lines))
  last = lines.size - 1
  for at in 0..last { expect one[at] == other[at] }
  sent = one[..last].join("")
  for kind in ["hidden", "hot. 4 of its 4", "(hunt 8)", "=?=", "Hung", "Refused"] {
    expect sent.contains(kind)
  }

  expect one[last].contains("L7 at moment 11!") and other[last].contains("J7 at moment 13!")
}

// The column and row that the server picks for a drawing that's to be seen from this spot.
fn place_picked(name: Str, spot: Str) -> Text {
  (_, place) = send(name, "preview {spot} 10").cut_text("To hang it: hang {spot} 10 ")
  place else panic("it would be refused")
}

test "where the server puts a picture doesn't tell a hunter its spot" {
  with_server(() => {
    _ = enter("ann")
    draw("ann", "#")
    expect place_picked("ann", each("A1", "Y1", "A13")) == place_picked("ann", "Y13")
  })
}

// The moments at which Bo's drawing would be refused from H7, in the place where Ann's heart goes.
fn refused_moments() -> List<Int> {
  moments = List.filled_by(60, second => second)
  moments.filter(second => send("bo", "preview H7 {second} 19 8").contains("It would be refused"))
}

// This records a way to work a moment out, which rule 6 in NOTES.md allows.
test "a preview, a refusal and a glimpse show a hidden picture's tiles, but none is a find" {
  with_server(() => {
    for name in ["ann", "bo"] { _ = enter(name) }
    draw("bo", List.filled(4, "#######").join("/"))
    expect refused_moments() == [18, 19]  // The founder's blanks are in the way.

    draw("ann", ".##.##./#######/.#####./...#...")
    _ = send("ann", "hang H7 10 19 8\nquit")
    heart = "X==X==X\n=======\nX=====X\nXXX=XXX\n"
    expect send("bo", "preview H7 10 19 8").starts_with(heart)
    expect send("bo", "hang H7 10 19 8").starts_with(heart)
    expect not send("bo", "preview H7 11 19 8").starts_with(heart)

    // Even without its marks, a preview would point to the moment. So does an honest look.
    expect refused_moments() == [10, 18, 19]
    _ = send("bo", "snuff\ngo H9")
    expect send_and_wait("bo", "wait 10").contains(`You glimpse "Work of ann"`)
    expect send("bo", "list").contains(`7. "Work of ann" by ann: hidden (0 finders)`)
  })
}
