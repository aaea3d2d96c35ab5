// Handles one connection: it passes the client's requests to the hub, and sends the client's mail.
import net
import shared_state
import tasks
import server/config
import server/listener
import ./hub { ClientId, Shared }
import ./message { Farewell, Message }
import ./output { Output }
import ./request { Request, Upload, max_line_size, max_snapshot_size }
import ./snapshot { Snapshot }

// How long a client may be silent in the middle of a message, and how long it may take in all.
const max_silence = 60s
const max_message_time = 10m

const max_join_time = 60s

const memory_per_connection = 128 << 10  // mostly buffers, which grow in a burst of commands

// New players and commands leave this much free, so that they can't hold up a repair. The extra is
// for the turns and reports that go on once commands are refused.
const memory_for_repairs = memory_to_receive(max_snapshot_size) + (2 << 20)

const memory_retry_interval = 100ms

pub const options: listener.Options = listener.Options {
  shutdown_timeout: 4s,
  read_timeout: max_silence,
  request_read_timeout: max_message_time,
  files_per_connection: 0,

  // The listener gives connections half of the memory, and would turn a rejoin away unread. With
  // this, `has_memory_for_play` stops new players first.
  memory_per_connection: memory_per_connection / 2,
  limits: tasks.Limits { cpu: :per_slice(10s), memory: 6 * max_snapshot_size },
}

// The client has been sent `bye`.
data Dismissed {}

// However the connection ends, even in a panic, its place is given up.
unique type Member { id: ClientId } cleanup disconnect(id)

fn disconnect(id: ClientId) {
  shared_state.change(Shared, (state, tx) => state.disconnect(edit tx, id))
}

pub fn handle_connection(edit connection: listener.Connection) {
  connection.mark_idle()
  first_line = tasks.limit_waits(max_join_time, () => connection.read_line(max_line_size))
  id = admit(first_line) catch farewell { return send(edit connection, :bye(farewell)) }

  member = Member { id }
  connection.idle_timeout = forever  // A player has nothing to say until the lobby fills.
  serve(edit connection, member.id) catch Dismissed(_) {}
}

// Fails with the reason to give a client who can't come in. There's always memory for a rejoin.
fn admit(first_line: [u8]) -> ClientId {
  if request.parse_rejoin(first_line) is some(key) {
    return shared_state.change(Shared, (state, tx) => state.rejoin(edit tx, key))
      else fail Farewell.no_seat
  }

  join = request.parse_join(first_line) else fail Farewell.bad_request
  if not has_memory_for_play() { fail Farewell.full }
  shared_state.change(Shared, (state, tx) => state.join(edit tx, join))
    else fail Farewell.wrong_size
}

fn serve(edit connection: listener.Connection, id: ClientId) {
  loop {
    send_mail(edit connection, id)
    connection.mark_idle()
    line = read_line(edit connection, id) else continue
    if request.parse_upload(line) is some(upload) {
      receive_snapshot(edit connection, id, upload)
      continue
    }

    parsed = request.parse(line) else Request.malformed
    is_unaffordable = parsed is :command(_, _) and not has_memory_for_play()
    pass_on(id, if is_unaffordable { :unaffordable } else { parsed })
  }
}

// Returns none if there's mail to send first.
fn read_line(edit connection: listener.Connection, id: ClientId) -> List<u8>? {
  connection.read_line_or(max_line_size, hub.mail_signal(id), () => has_mail(id)) catch :too_long {
    pass_on(id, :malformed)  // Otherwise the game would take this for a lost connection.
    fail listener.EndReason.too_long
  }
}

fn pass_on(id: ClientId, parsed: Request) {
  shared_state.change(Shared, (state, tx) => state.handle(edit tx, id, parsed, Clock.monotonic()))
}

// The runtime leaves connections' buffers and uploads out of its count, but here the buffers last
// as long as a game, and an upload is about to be kept. A held seat keeps its connection's share,
// so that its rejoin doesn't use up what's kept for snapshots.
fn has_memory_for(bytes: Int) -> Bool {
  uncounted = shared_state.read(
    Shared,
    state => (state.client_count() + state.held_seats) * memory_per_connection + state.upload_bytes,
  )
  config.has_memory_for_growth(uncounted + bytes)
}

fn has_memory_for_play() -> Bool { has_memory_for(memory_for_repairs) }

// A snapshot is copied once, when all of it has arrived.
fn memory_to_receive(snapshot_size: Size) -> Int { 2 * snapshot_size }

fn has_mail(id: ClientId) -> Bool { shared_state.read(Shared, state => state.has_mail(id)) }

fn send_mail(edit connection: listener.Connection, id: ClientId) {
  for mail in shared_state.change(Shared, (state, _) => state.take_mail(id)) {
    send(edit connection, mail)
    if mail is :bye(_) { fail Dismissed {} }
  }
}

// Only a snapshot that the game is waiting for is held in memory.
fn receive_snapshot(edit connection: listener.Connection, id: ClientId, upload: Upload) {
  wait_for_memory(edit connection, id, upload)
  is_wanted = shared_state.change(Shared, (state, _) => state.begin_upload(id, upload))
  var bytes = List<u8>()
  if is_wanted { bytes.reserve(upload.size) }

  read_pieces(edit connection, id, upload.size, piece => if is_wanted { bytes.extend(piece) })
  snapshot: Snapshot? = if is_wanted { Snapshot.new(bytes) } else { none }
  shared_state.change(
    Shared,
    (state, tx) => state.finish_upload(edit tx, id, upload.turn, snapshot),
  )
}

// Waits until there's room for the snapshot, or it's no longer wanted. The client is still sent its
// mail, and isn't blamed for the wait.
fn wait_for_memory(edit connection: listener.Connection, id: ClientId, upload: Upload) {
  while shared_state.read(Shared, state => state.wants_snapshot(id, upload.turn))
      and not has_memory_for(memory_to_receive(upload.size)) {
    shared_state.change(Shared, (state, _) => state.postpone_upload(id))
    send_mail(edit connection, id)
    connection.flush()
    connection.mark_idle()
    if listener.is_draining() { fail listener.EndReason.draining }
    woken = connection.wait_for(hub.mail_signal(id), memory_retry_interval, () => has_mail(id))
    if woken is :peer_closed { fail listener.EndReason.closed }
  }
}

// Reads `size` bytes. That may take many turns, so it goes on sending the client's mail, as
// `read_exact` wouldn't.
fn read_pieces(edit connection: listener.Connection, id: ClientId, size: Size, keep: fn([u8])) {
  began = Clock.monotonic()
  var left = size, last_heard = began
  while left > 0 {
    stopped_reading = Clock.monotonic()
    send_mail(edit connection, id)
    last_heard += Clock.monotonic() - stopped_reading  // That wasn't the client's silence.
    time_left = min(last_heard + max_silence, began + max_message_time) - Clock.monotonic()
    if time_left <= 0s { fail listener.EndReason.idle }
    if connection.wait_for_input_or(hub.mail_signal(id), time_left, () => has_mail(id)) is :input {
      piece = connection.read_some(left)
      keep(piece)
      left -= piece.size
      last_heard = Clock.monotonic()
    }
  }
}

fn send(edit connection: listener.Connection, message: Message) {
  var output = Output.new()
  spec var sent: [u8] = []
  message.write(edit output, bytes => {
    connection.send(bytes)
    spec sent += bytes
  })

  output.flush(bytes => {
    connection.send(bytes)
    spec sent += bytes
  })

  // The connection was given just the bytes that `Message.write` claims to add, in their order.
  // README.md relies on this. It's a step only because a `claim` can't name a `spec var`.
  prove sent == output.added
}

// The listener calls this whenever a connection ends, unless handle_connection returned normally.
pub fn send_goodbye(socket: net.Conn, reason: listener.EndReason) {
  farewell: Farewell = match reason {
    :full => :full
    :draining => :shutdown
    :too_long => :bad_request
    :idle | :stopped(_) | :closed | :aborted => return
  }

  _ = Net.write(socket, Message.bye(farewell).heading())
}
