// The clock that drives every game.
import shared_state
import tasks
import ./hub { RoomId, Shared }

// A timer may be this late in a server that hasn't stalled.
const max_jitter = 5ms

// Ticks once for each `turn_length` until it's canceled. A server that stalls doesn't make up the
// time that it lost, since a burst of turns would give players no time to act.
pub fn run(turn_length: Duration) {
  var due = Clock.monotonic() + turn_length
  while tasks.sleep(due - Clock.monotonic()) is :woke {
    began = Clock.monotonic()
    for room in shared_state.read(Shared, state => state.room_ids()) { tick(room) }
    _ = tasks.sleep(0s)  // The turns go out meanwhile.
    ended = Clock.monotonic()

    if began - due > max_jitter { due = began }
    if ended - began > turn_length + max_jitter { due = ended }
    due = max(due + turn_length, ended)
  }
}

// A panic ends just the one game.
fn tick(room: RoomId) {
  tasks.isolated(() => {
    shared_state.change(Shared, (state, tx) => state.tick(edit tx, room, Clock.monotonic()))
  }) catch stop {
    if tasks.is_canceled() { return }
    Log.line("game {room} was ended: {stop}")
    shared_state.change(Shared, (state, tx) => state.abort(edit tx, room))
  }
}
