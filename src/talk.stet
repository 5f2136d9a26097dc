// Handles one connection: it reads each line, and sends the reply.
import net
import server/listener
import ./complaints { Complaint }
import ./door { Arrival }
import ./guests { Name }
import ./protocol
import ./studio { Quota }
import ./turns
import ./visit { Visit }

pub const options: listener.Options = listener.Options {
  idle_timeout: 30m,
  request_read_timeout: 60s,
  shutdown_timeout: 4s,
  files_per_connection: 0,
  memory_per_connection: 128 << 10,  // A client that stops reading leaves 64 KB of replies unsent.
}

pub fn handle_connection(
  edit connection: listener.Connection,
  pictures_per_day: Int,
  keeper: Name?,
) {
  Arrival { name, new_key } = door.admit(edit connection) else return
  var visit = Visit(name, Quota { address: "{connection.source()}", pictures_per_day }, keeper)
  turns.wait_for_turn(connection)
  connection.send(visit.look_now_and_save())
  connection.send("Pictures are hidden in the gold. Type help.\n")

  // The wall has pushed the welcome off a small screen. With the longest name, this is 79 wide.
  if new_key is some(key) {
    connection.send("Write this down to come back: {name} {key}\n")
  }

  loop {
    connection.send("> ")
    connection.mark_idle()
    line = connection.read_line(protocol.max_line_size).utf8_lossy()
    turns.wait_for_turn(connection)

    // A slip of the fingers doesn't end a visit. The door has kept other protocols out.
    {
      command = protocol.parse(line)
      reply = visit.run(edit connection, command)
      connection.send(reply)
      if command is :quit { return }
    } catch Complaint(complaint) {
      connection.send("{complaint.text}\n")
    }
  }
}

pub fn send_goodbye(socket: net.Conn, reason: listener.EndReason) {
  goodbye = match reason {
    :full => "The hall is full. Come back later.\n"
    :draining => "The hall is closing.\n"
    :idle => "Your candle has burned down. Goodbye.\n"
    :too_long => "That line is too long. Goodbye.\n"
    :stopped(_) | :closed | :aborted => return
  }

  _ = Net.write(socket, goodbye)
}
