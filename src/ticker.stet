// Counts off the moments of the circuit for a visitor who is standing still.
import tasks
import server/listener
import ./hall { Second }
import ./turns

const never_woken = tasks.Notify.new()

// It keeps its own count, so a busy server may show a moment late but never skips one.
pub type Ticker { pub readonly second: Second, next_at: MonotonicTime }

pub fn Ticker.new() -> Ticker {
  now = Clock.now()
  rest_of_second = Duration.from_ms(1_000 - now.ms().floor_mod(1_000))
  Ticker { second: hall.second_at(now), next_at: Clock.monotonic() + rest_of_second }
}

// Waits for the next moment. Returns false if the player types something first.
pub fn Ticker.tick(edit self, edit connection: listener.Connection) -> Bool {
  connection.mark_idle()
  delay = max(@next_at - Clock.monotonic(), 0s)
  if connection.wait_for_input_or(never_woken, delay, () => false) is :input { return false }

  turns.wait_for_turn(connection)
  @second = (@second + 1) % hall.circuit_seconds
  @next_at += 1s
  true
}
