// Shares the server's time among addresses. A look or a preview takes milliseconds, and one address
// can open thousands of connections, so they line up behind each other and not in front of others.
import tasks
import server/listener
import server/slots

// Call this before each piece of work for a connection. It only fails if a shutdown cancels it.
pub fn wait_for_turn(connection: listener.Connection) {
  // An address lets one connection through, and the next once the other tasks have had a turn.
  _ = slots.run_when_free("{connection.source()}", () => 1, forever, () => tasks.sleep(0s))
    else fail listener.EndReason.draining
}
