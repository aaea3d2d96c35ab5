// Handles one connection. One task passes the client's requests to the hub while another sends the
// client's mail, so that no answer is held up by what the client has yet to read.
import net
import runtime
import shared_state
import tasks
import server/config
import server/listener
import ./hub { ClientId, Shared }
import ./message { Farewell, Message }
import ./outbox { Run }
import ./output { Output }
import ./request { Request, Upload, max_line_size, max_snapshot_size }
import ./snapshot { Snapshot }

// How long a client may be silent in the middle of a message, and how long it may take in all.
const max_silence = 60s
const max_message_time = 10m

const max_join_time = 60s
const max_time_without_reading = 60s

// As the listener does, this leaves 0.6 s of a shutdown for `bye`.
const max_time_for_last_mail = 3.4s

// Lines that arrive together are handled this many at a time, so that their replies share a write.
const lines_per_burst = 8

const memory_per_connection = 128 << 10  // mostly buffers, which grow in a burst of commands

// New players and commands leave this much free, so that there's always room for one snapshot. The
// turns and reports that go on once commands are refused use the extra, and then the connections'
// shares.
const memory_for_repairs = memory_to_receive(max_snapshot_size) + (2 << 20)

const memory_retry_interval = 100ms

pub const options: listener.Options = listener.Options {
  shutdown_timeout: 4s,
  files_per_connection: 0,

  // The listener gives connections half of the memory, and would turn a rejoin away unread. With
  // this, `has_memory_for_play` stops new players first.
  memory_per_connection: memory_per_connection / 2,
  limits: tasks.Limits { cpu: :per_slice(10s), memory: 6 * max_snapshot_size },
}

const mail_taken = tasks.Notify.new()

// The hub has nothing more to hear from this client.
data Dismissed {}

// However the connection ends, even in a panic, its place is given up.
unique type Member { id: ClientId } cleanup disconnect(id)

fn disconnect(id: ClientId) {
  shared_state.change(Shared, (state, tx) => state.disconnect(edit tx, id))
}

pub fn handle_connection(edit connection: listener.Connection) {
  connection.mark_idle()
  first_line = tasks.limit_waits(max_join_time, () => connection.read_line(max_line_size))
  id = admit(first_line) catch farewell { return turn_away(edit connection, farewell) }

  member = Member { id }
  connection.idle_timeout = forever  // A player has nothing to say until the lobby fills.
  socket = connection.socket
  (reason, has_said_bye) =
    tasks.all(() => read_until_end(edit connection, member.id), () => send_mail(socket, id))
  if not has_said_bye { fail reason }
}

// Fails with the reason to give a client who can't come in. There's always room for a rejoin.
fn admit(first_line: [u8]) -> ClientId {
  if request.parse_rejoin(first_line) is some(key) {
    return shared_state.change(Shared, (state, tx) => state.rejoin(edit tx, key))
      else fail Farewell.no_seat
  }

  join = request.parse_join(first_line) else fail Farewell.bad_request
  if is_full() { fail Farewell.full }
  shared_state.change(Shared, (state, tx) => state.join(edit tx, join))
    else fail Farewell.wrong_size
}

fn turn_away(edit connection: listener.Connection, farewell: Farewell) {
  connection.send(Message.bye(farewell).heading())
  connection.flush()

  // Otherwise the listener would keep the connection for as long as 8 s, if the client went on
  // sending.
  if is_full() { Net.close(connection.socket) }
}

fn is_full() -> Bool { not has_connection_to_spare() or not has_memory_for_play() }

// The listener would turn a rejoin away unread, so new players leave a sixth of its connections
// free. Those are for rejoins whose old connection is still open. That's more than the last eighth,
// which the listener denies to an Internet address that has several.
fn has_connection_to_spare() -> Bool {
  limit = options.effective_max_connections()
  shared_state.read(Shared, state => state.places_taken()) < limit - limit / 6
}

// Returns why it stopped. That isn't a failure, since the mail that's waiting still has to go out.
fn read_until_end(edit connection: listener.Connection, id: ClientId) -> listener.EndReason {
  reason: listener.EndReason = read_requests(edit connection, id) catch e {
    match e {
      listener.EndReason(why) => why
      Dismissed(_) => :closed
    }
  }

  shared_state.change(Shared, (state, tx) => state.hang_up(edit tx, id))
  reason
}

fn read_requests(edit connection: listener.Connection, id: ClientId) -> never {
  loop {
    has_room = mail_taken.derive(id).wait_until(forever, () => not is_outbox_full(id))
    if not has_room { fail listener.EndReason.aborted }
    for _ in 0..lines_per_burst {
      obey(edit connection, id, read_line(edit connection, id))
      if connection.buffered_size() == 0 { break }
    }

    if connection.buffered_size() > 0 { _ = tasks.sleep(0s) }
  }
}

fn read_line(edit connection: listener.Connection, id: ClientId) -> List<u8> {
  connection.mark_idle()
  _ = connection.wait_for_input_or(hub.dismissal_signal(id), forever, () => is_dismissed(id))
  if is_dismissed(id) { fail Dismissed {} }

  began = Clock.monotonic()
  while not has_line(connection.buffered()) { wait_for_more(edit connection, id, began) }
  connection.read_line(max_line_size) catch :too_long {
    pass_on(id, :malformed)  // Otherwise the game would take this for a lost connection.
    fail listener.EndReason.too_long
  }
}

// There's a whole line, or more than the longest could be.
fn has_line(input: [u8]) -> Bool {
  input.has('\n') or (input.strip_suffix("\r") else input).size > max_line_size
}

// Waits for more of a message. A client who is still taking its mail doesn't count as silent.
fn wait_for_more(edit connection: listener.Connection, id: ClientId, began: MonotonicTime) {
  var silence = 0s
  while silence < max_silence and Clock.monotonic() - began < max_message_time {
    woken = connection.wait_for_more_input_or(hub.dismissal_signal(id), 1s, () => is_dismissed(id))
    if is_dismissed(id) { fail Dismissed {} }
    if woken is :input { return }
    if not is_sending(id) { silence += 1s }
  }

  fail listener.EndReason.idle
}

fn obey(edit connection: listener.Connection, id: ClientId, line: [u8]) {
  if request.parse_upload(line) is some(upload) {
    return receive_snapshot(edit connection, id, upload)
  }

  parsed = request.parse(line) else Request.malformed
  is_unaffordable = parsed is :command(_, _) and not has_memory_for_play()
  pass_on(id, if is_unaffordable { :unaffordable } else { parsed })
}

fn pass_on(id: ClientId, parsed: Request) {
  shared_state.change(Shared, (state, tx) => state.handle(edit tx, id, parsed, Clock.monotonic()))
}

// The runtime leaves connections' buffers and uploads out of its count, but here the buffers last
// as long as a game, and an upload is about to be kept. A held seat keeps its connection's share,
// so that its rejoin doesn't use up what's kept for snapshots.
fn has_memory_for(bytes: Int) -> Bool {
  uncounted = shared_state.read(
    Shared,
    state => state.places_taken() * memory_per_connection + state.uploads.bytes(),
  )
  config.has_memory_for_growth(uncounted + bytes)
}

fn has_memory_for_play() -> Bool { has_memory_for(memory_for_repairs) }

// A snapshot is copied once, when all of it has arrived.
fn memory_to_receive(snapshot_size: Size) -> Int { 2 * snapshot_size }

fn is_dismissed(id: ClientId) -> Bool { shared_state.read(Shared, state => state.is_dismissed(id)) }

fn is_sending(id: ClientId) -> Bool {
  shared_state.read(Shared, state => state.outbox(id).is_sending())
}

fn is_outbox_full(id: ClientId) -> Bool {
  shared_state.read(Shared, state => state.outbox(id).is_full())
}

// Only a snapshot that the game is waiting for is held in memory.
fn receive_snapshot(edit connection: listener.Connection, id: ClientId, upload: Upload) {
  wait_for_memory(edit connection, id, upload)
  is_wanted = shared_state.change(Shared, (state, _) => state.begin_upload(id, upload))
  var bytes = List<u8>()
  if is_wanted { bytes.reserve(upload.size) }

  read_pieces(edit connection, id, upload.size, piece => if is_wanted { bytes.extend(piece) })
  snapshot: Snapshot? = if is_wanted { Snapshot.new(bytes) } else { none }
  shared_state.change(
    Shared,
    (state, tx) => state.finish_upload(edit tx, id, upload.turn, snapshot),
  )
}

// Waits until it's this snapshot's turn, or it's no longer wanted. The client isn't blamed for the
// wait.
fn wait_for_memory(edit connection: listener.Connection, id: ClientId, upload: Upload) {
  loop {
    has_room = has_memory_for(memory_to_receive(upload.size))
    if shared_state.change(Shared, (state, _) => state.queue_upload(id, upload.turn, has_room)) {
      return
    }

    connection.mark_idle()
    if listener.is_draining() { fail listener.EndReason.draining }
    woken =
      connection.wait_for(hub.dismissal_signal(id), memory_retry_interval, () => is_dismissed(id))
    if woken is :peer_closed { fail listener.EndReason.closed }
  }
}

// Reads `size` bytes, without holding them all as `read_exact` would.
fn read_pieces(edit connection: listener.Connection, id: ClientId, size: Size, keep: fn([u8])) {
  began = Clock.monotonic()
  var left = size
  while left > 0 {
    if connection.buffered_size() == 0 { wait_for_more(edit connection, id, began) }
    piece = connection.read_some(left)
    keep(piece)
    left -= piece.size
  }
}

// Goes on until a client who is dismissed has no mail left. Returns whether that ended with `bye`.
fn send_mail(socket: net.ConnId, id: ClientId) -> Bool {
  var has_said_bye = false
  while hub.mail_signal(id).wait_until(forever, () => is_sending(id) or is_dismissed(id)) {
    mail = shared_state.change(Shared, (state, _) => state.take_mail(id))
    mail_taken.derive(id).wake_all()
    if mail.is_empty() and is_dismissed(id) { break }
    send(socket, mail)
    has_said_bye = mail.last()?.message is some(:bye(_))
  }

  has_said_bye
}

fn send(socket: net.ConnId, mail: [Run]) {
  var output = Output.new()
  spec var sent: [u8] = []
  for run in mail {
    invariant sent + output.unsent == output.added

    for _ in 0..run.count {
      run.message.write(edit output, bytes => {
        write(socket, bytes)
        spec sent += bytes
      })
    }
  }

  output.flush(bytes => {
    write(socket, bytes)
    spec sent += bytes
  })

  // The connection was given just the bytes that `Message.write` claims to add, in their order.
  // README.md relies on this. It's a step only because a `claim` can't name a `spec var`.
  prove sent == output.added
}

fn write(socket: net.ConnId, bytes: [u8]) {
  is_canceled = tasks.is_canceled() or not tasks.yield_now()
  sent = if is_canceled { 0 } else { net.write_counted(socket, bytes, max_time_without_reading).1 }
  if sent == bytes.size { return }

  // A shutdown cancels a connection that's between requests, even if it has mail on its way.
  since_sigterm = runtime.read(:since_sigterm_ms) else fail listener.EndReason.aborted
  time_left = max_time_for_last_mail - Duration.from_ms(since_sigterm)
  outcome = tasks.uncanceled(time_left, () => Net.write(socket, bytes[sent..]))
  if outcome is not :sent { fail listener.EndReason.aborted }
}

// The listener calls this whenever a connection ends, unless handle_connection returned normally.
pub fn send_goodbye(socket: net.Conn, reason: listener.EndReason) {
  farewell: Farewell = match reason {
    :full => :full
    :draining => :shutdown
    :too_long => :bad_request
    :idle | :stopped(_) | :closed | :aborted => return
  }

  _ = Net.write(socket, Message.bye(farewell).heading())
}
