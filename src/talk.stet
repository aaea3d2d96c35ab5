// Handles one connection: it passes the client's requests to the hub, and sends the client's mail.
import net
import shared_state
import tasks
import server/config
import server/listener
import ./hub { ClientId, Shared }
import ./message { Farewell, Message }
import ./output { Output }
import ./request { Upload, max_line_size, max_snapshot_size }
import ./snapshot { Snapshot }

// How long a client may be silent in the middle of a message, and how long it may take in all.
const max_silence = 60s
const max_message_time = 10m

const memory_per_connection = 128 << 10  // mostly buffers, which grow in a burst of commands

pub const options: listener.Options = listener.Options {
  shutdown_timeout: 4s,
  read_timeout: max_silence,
  request_read_timeout: max_message_time,
  files_per_connection: 0,
  memory_per_connection,
  limits: tasks.Limits { cpu: :per_slice(10s), memory: 6 * max_snapshot_size },
}

// The client has been sent `bye`.
data Dismissed {}

// However the connection ends, even in a panic, its place is given up.
unique type Member { id: ClientId } cleanup disconnect(id)

fn disconnect(id: ClientId) {
  shared_state.change(Shared, (state, tx) => state.disconnect(edit tx, id))
}

pub fn handle_connection(edit connection: listener.Connection) {
  connection.mark_idle()
  join = request.parse_join(connection.read_line(max_line_size))
    else return say_bye(edit connection, :bad_request)
  if not has_memory() { return say_bye(edit connection, :full) }
  id = shared_state.change(Shared, (state, tx) => state.join(edit tx, join))
    else return say_bye(edit connection, :wrong_size)

  member = Member { id }
  connection.idle_timeout = forever  // A player has nothing to say until the lobby fills.
  serve(edit connection, member.id) catch Dismissed(_) {}
}

fn serve(edit connection: listener.Connection, id: ClientId) {
  loop {
    send_mail(edit connection, id)
    connection.mark_idle()
    line =
      connection.read_line_or(max_line_size, hub.mail_signal(id), () => has_mail(id)) else continue
    if request.parse_upload(line) is some(upload) {
      receive_snapshot(edit connection, id, upload)
      continue
    }

    parsed = request.parse(line) else return say_bye(edit connection, :bad_request)
    if parsed is :command(_, _) and not has_memory() {
      send(edit connection, :refused)
      continue
    }

    shared_state.change(Shared, (state, tx) => state.handle(edit tx, id, parsed, Clock.monotonic()))
  }
}

// The runtime leaves a connection's buffers out of its count, but here they last as long as a game.
fn has_memory() -> Bool {
  clients = shared_state.read(Shared, state => state.client_count())
  config.has_memory_for_growth(clients * memory_per_connection)
}

fn has_mail(id: ClientId) -> Bool { shared_state.read(Shared, state => state.has_mail(id)) }

fn send_mail(edit connection: listener.Connection, id: ClientId) {
  for mail in shared_state.change(Shared, (state, _) => state.take_mail(id)) {
    send(edit connection, mail)
    if mail is :bye(_) { fail Dismissed {} }
  }
}

// Only a snapshot that the game is waiting for is held in memory.
fn receive_snapshot(edit connection: listener.Connection, id: ClientId, upload: Upload) {
  is_wanted = shared_state.read(Shared, state => state.wants_snapshot(id, upload.turn))
  var bytes = List<u8>()
  if is_wanted {
    connection.reserve_memory(upload.size)
    bytes.reserve(upload.size)
  }

  read_pieces(edit connection, id, upload.size, piece => if is_wanted { bytes.extend(piece) })
  snapshot: Snapshot? = if is_wanted { Snapshot.new(bytes) } else { none }
  shared_state.change(
    Shared,
    (state, tx) => state.finish_upload(edit tx, id, upload.turn, snapshot),
  )
}

// Reads `size` bytes. That may take many turns, so it goes on sending the client's mail, as
// `read_exact` wouldn't.
fn read_pieces(edit connection: listener.Connection, id: ClientId, size: Size, keep: fn([u8])) {
  began = Clock.monotonic()
  var left = size, last_heard = began
  while left > 0 {
    send_mail(edit connection, id)
    time_left = min(last_heard + max_silence, began + max_message_time) - Clock.monotonic()
    if time_left <= 0s { fail listener.EndReason.idle }
    if connection.wait_for_input_or(hub.mail_signal(id), time_left, () => has_mail(id)) is :input {
      piece = connection.read_some(left)
      keep(piece)
      left -= piece.size
      last_heard = Clock.monotonic()
    }
  }
}

fn say_bye(edit connection: listener.Connection, farewell: Farewell) {
  send(edit connection, :bye(farewell))
}

fn send(edit connection: listener.Connection, message: Message) {
  var output = Output.new()
  message.write(edit output, bytes => connection.send(bytes))
  output.flush(bytes => connection.send(bytes))
}

// The listener calls this whenever a connection ends, unless handle_connection returned normally.
pub fn send_goodbye(socket: net.Conn, reason: listener.EndReason) {
  farewell: Farewell = match reason {
    :full => :full
    :draining => :shutdown
    :too_long => :bad_request
    :idle | :stopped(_) | :closed | :aborted => return
  }

  _ = Net.write(socket, Message.bye(farewell).heading())
}
