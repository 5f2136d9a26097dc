// What ends a connection: a long line, silence, `quit` and a shutdown.
import server/scenarios { close, send_sigterm, wait, write_bytes }
import ../main { enter, knock, send, send_last, with_server }

with scenarios

// Each place where a line is read: what to type to get there, a line that's welcome there, and the
// end of the reply to that line.
table Place | lead_in: Str         | line: Str | answer: Str {
  door      | ""                   | "ann"     | "Type help.\nWrite this down to come back: ann KEY\n> "
  prompt    | "ann\n"              | "dance"   | "I don't follow. Type help.\n> "
  drawing   | "ann\ndraw Dot\n#\n" | "end"     | "preview M13 15\n> "
}

// Puts KEY in place of the key, if this reply gives Ann one.
fn with_key_hidden(reply: Str) -> Text {
  rest = reply.cut_text("another day, type: ann ").1 else return reply
  reply.replace(rest.lines()[0], "KEY")
}

test "a line may have 256 bytes, and one more ends the connection" {
  with_server(() => {
    place = each(Place.all)
    size = each(256, 257)
    reply = write_bytes("ann", "{place.lead_in}{place.line.pad_end(size)}{each("\n", "\r\n")}", 10s)
    expect reply.is_closed() == (size == 257)
    expect with_key_hidden(reply.bytes().utf8_lossy())
      .ends_with(if size == 256 { place.answer } else { "That line is too long. Goodbye.\n" })
  })
}

test "a player may be silent for just under 30 minutes, and no longer" {
  with_server(() => {
    place = each(Place.all)
    _ = write_bytes("ann", place.lead_in, 1s)
    wait(29m + 50s, jumps: 10)
    expect with_key_hidden(send("ann", place.line)).ends_with(place.answer)

    close("ann")
    _ = write_bytes("bo", place.lead_in.replace("ann", "bo"), 1s)
    wait(29m + 50s, jumps: 10)
    reply = write_bytes("bo", "", 20s)
    expect reply.bytes() == "Your candle has burned down. Goodbye.\n".bytes and reply.is_closed()
  })
}

test "each line starts the 30 minutes again, even a row of a drawing, which gets no reply" {
  with_server(() => {
    _ = enter("ann")
    for line in ["draw Slow", "#.", ".#"] {
      _ = send("ann", line)
      wait(20m, jumps: 10)
    }

    expect send("ann", "end\npreview A1 0").contains("#.\n.#\n")
  })
}

test "a line that's begun has to be finished within a minute" {
  with_server(() => {
    _ = enter("ann")
    expect write_bytes("ann", "dan", 55s).bytes().is_empty()
    expect send("ann", "ce") == "I don't follow. Type help.\n> "

    reply = write_bytes("ann", "dan", 65s)
    expect reply.bytes() == "Your candle has burned down. Goodbye.\n".bytes and reply.is_closed()
  })
}

test "quit says good night, and a shutdown tells everyone else that the hall is closing" {
  with_server(() => {
    for name in ["ann", "bo"] { _ = enter(name) }
    expect send_last("bo", "quit") == "Good night, bo.\n"

    knock("stranger")
    expect send("ann", "watch").ends_with("Press Enter to stop.\n")
    send_sigterm()
    for connection in ["ann", "stranger"] {
      reply = write_bytes(connection, "", 1s)
      expect reply.bytes().utf8_lossy() == "The hall is closing.\n" and reply.is_closed()
    }
  })
}
