// Handles one connection: it reads each line, and sends the reply.
import net
import server/listener
import ./door

pub const options: listener.Options = listener.Options {
  idle_timeout: 30m,
  request_read_timeout: 60s,
  shutdown_timeout: 4s,
  files_per_connection: 0,
}

pub fn handle_connection(edit connection: listener.Connection) { _ = door.admit(edit connection) }

pub fn send_goodbye(socket: net.Conn, reason: listener.EndReason) {
  goodbye = match reason {
    :full => "The hall is full. Come back later.\n"
    :draining => "The hall is closing.\n"
    :idle => "Your candle has burned down. Goodbye.\n"
    :too_long => "That line is too long. Goodbye.\n"
    :stopped(_) | :closed | :aborted => return
  }

  _ = Net.write(socket, goodbye)
}
