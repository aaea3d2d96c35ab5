// Lets a client in by its first line, or turns it away.
import shared_state
import server/listener
import ../hub { ClientId, Shared }
import ../message { Farewell, Message }
import ../request
import ./budget { is_full }

// Fails with the reason to give a client who can't come in. There's always room for a rejoin.
pub fn admit(first_line: [u8]) -> ClientId {
  if request.parse_rejoin(first_line) is some(key) {
    return shared_state.change(Shared, (state, tx) => state.rejoin(edit tx, key))
      else fail Farewell.no_seat
  }

  join = request.parse_join(first_line) else fail Farewell.bad_request
  if is_full() { fail Farewell.full }
  shared_state.change(Shared, (state, tx) => state.join(edit tx, join))
    else fail Farewell.wrong_size
}

pub fn turn_away(edit connection: listener.Connection, farewell: Farewell) {
  connection.send(Message.bye(farewell).heading())
  connection.flush()

  // Otherwise the listener would keep the connection for as long as 8 s, if the client went on
  // sending.
  if is_full() { Net.close(connection.socket) }
}
