// Handles one connection. One task passes the client's requests to the hub while another sends the
// client's mail, so that no answer is held up by what the client has yet to read.
import shared_state
import tasks
import server/listener
import ./hub { ClientId, Shared }
import ./request { max_line_size }
import ./talk/admission { admit, turn_away }
import ./talk/reader { read_until_end }
import ./talk/writer { send_mail }

const max_join_time = 60s

// However the connection ends, even in a panic, its place is given up.
unique type Member { id: ClientId } cleanup disconnect(id)

fn disconnect(id: ClientId) {
  shared_state.change(Shared, (state, tx) => state.disconnect(edit tx, id))
}

pub fn handle_connection(edit connection: listener.Connection) {
  connection.mark_idle()
  first_line = tasks.limit_waits(max_join_time, () => connection.read_line(max_line_size))
  id = admit(first_line) catch farewell { return turn_away(edit connection, farewell) }

  member = Member { id }
  connection.idle_timeout = forever  // A player has nothing to say until the lobby fills.
  socket = connection.socket
  (reason, has_said_bye) =
    tasks.all(() => read_until_end(edit connection, member.id), () => send_mail(socket, id))
  if not has_said_bye { fail reason }
}
