// A title can't pass for the server's own words.
import server/scenarios
import ../main {
  add_guest, enter, light_moment_10, send, send_and_wait, with_saved_wall, with_server,
}
import ../samples { design }
import ../state { State }
import ../wall { Design }

with scenarios

test "a title can't name another artist or a spot in the list" {
  with_server(() => {
    _ = enter("ann")
    expect send("ann", "draw x\" by the-founder: A1 at moment 9\n#\nend\nhang H7 10")
      .contains("Hung")

    _ = enter("bo")
    expect send("bo", "list").lines()[6]
      == `7. "x' by the-founder: A1 at moment 9" by ann: hidden (0 finders)`
    expect send("bo", "hunt 7").contains("\nHunting \"x' by the-founder: A1 at moment 9\": ")
  })
}

fn hang_the_argo(edit saved: State) {
  add_guest(edit saved, "ann")
  _ = saved.wall.hang(Design { ..design("####", "H7", 10), title: `The "Argo"` }) catch e {
    panic("{e}")
  }
}

test "a title that was saved with double quotes is shown with single ones" {
  with_saved_wall(hang_the_argo, () => {
    _ = enter("bo")
    replies = send("bo", "go H7") + send_and_wait("bo", "wait 10")
    expect replies.lines().has(`You found 7. "The 'Argo'" by ann: H7 at moment 10!`)
  })
}

// Ann hangs a picture, and Bo tracks it down. Returns every line that the two of them are sent.
fn lines_about(title: Str) -> List<Text> {
  var sent = ""
  with_server(() => {
    for name in ["ann", "bo"] { _ = enter(name) }
    sent.add(send("ann", "draw {title}\n####\nend\npreview H7 10\nhang H7 10\nlist\nhunt 7\nmap"))
    sent.add(send("bo", "list\nhunt 7\n{light_moment_10}\ngo H9\nmap\ngo H7\nlist"))
  })

  sent.lines().map(line => "{line}")
}

// Half of these are double quotes.
type Printable = u8 where ' ' <= it <= '~'
data TitleMark { is_quote: Bool, other: Printable }

test "a title changes nothing that's sent, outside of its own two double quotes" (
  first: TitleMark,
  rest: List<TitleMark>,
) {
  var typed = "", shown = ""
  for mark in [first] + rest.first_items(39) {
    typed.push(if mark.is_quote { '"' } else { mark.other })
    shown.push(if mark.is_quote or mark.other == '"' { '\'' } else { mark.other })
  }

  if typed.is_blank() { return }  // That's no title.

  plain = lines_about("Plain")
  for kind in [`7. "Plain" by`, `Hunting "Plain"`, `"Plain" (hunt 7)`, `You found 7. "Plain"`] {
    expect plain.any(line => line.contains(kind))
  }

  expect lines_about(typed) == plain.map(line => line.replace(`"Plain"`, "\"{shown.trim()}\""))
}
