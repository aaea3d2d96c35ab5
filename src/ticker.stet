// The clock that drives every game.
import shared_state
import tasks
import ./hub { RoomId, Shared }

// Ticks once for each `turn_length` until it's canceled. A server that falls behind doesn't make up
// the ticks that it missed, since a burst of turns would give players no time to act.
pub fn run(turn_length: Duration) {
  var due = Clock.monotonic() + turn_length
  while tasks.sleep(due - Clock.monotonic()) is :woke {
    for room in shared_state.read(Shared, state => state.room_ids()) { tick(room) }
    due = max(due + turn_length, Clock.monotonic())
  }
}

// A panic ends just the one game.
fn tick(room: RoomId) {
  tasks.isolated(() => {
    shared_state.change(Shared, (state, tx) => state.tick(edit tx, room, Clock.monotonic()))
  }) catch stop {
    if tasks.is_canceled() { return }
    Log.line("game {room} was ended: {stop}")
    shared_state.change(Shared, (state, tx) => state.abort(edit tx, room))
  }
}
