// Reads a client's requests and snapshots, and passes them to the hub.
import shared_state
import tasks
import server/listener
import ../hub { ClientId, Shared, is_dismissed, is_sending }
import ../request { Request, Upload, max_line_size }
import ../snapshot { Snapshot }
import ./budget { has_memory_for_play, has_memory_for_upload }
import ./writer { wait_for_room }

// How long a client may be silent in the middle of a message, and how long it may take in all.
const max_silence = 60s
const max_message_time = 10m

// Lines that arrive together are handled this many at a time, so that their replies share a write.
const lines_per_burst = 8

const upload_retry_interval = 100ms

// The hub has nothing more to hear from this client.
data Dismissed {}

// Returns why it stopped. That isn't a failure, since the mail that's waiting still has to go out.
pub fn read_until_end(edit connection: listener.Connection, id: ClientId) -> listener.EndReason {
  reason: listener.EndReason = read_requests(edit connection, id) catch e {
    match e {
      listener.EndReason(why) => why
      Dismissed(_) => :closed
    }
  }

  shared_state.change(Shared, (state, tx) => state.hang_up(edit tx, id))
  reason
}

fn read_requests(edit connection: listener.Connection, id: ClientId) -> never {
  loop {
    if not wait_for_room(id) { fail listener.EndReason.aborted }
    for _ in 0..lines_per_burst {
      obey(edit connection, id, read_line(edit connection, id))
      if connection.buffered_size() == 0 { break }
    }

    if connection.buffered_size() > 0 { _ = tasks.sleep(0s) }
  }
}

fn read_line(edit connection: listener.Connection, id: ClientId) -> List<u8> {
  connection.mark_idle()
  _ = connection.wait_for_input_or(hub.dismissal_signal(id), forever, () => is_dismissed(id))
  if is_dismissed(id) { fail Dismissed {} }

  began = Clock.monotonic()
  while not has_line(connection.buffered()) { wait_for_more(edit connection, id, began) }
  connection.read_line(max_line_size) catch :too_long {
    pass_on(id, :malformed)  // Otherwise the game would take this for a lost connection.
    fail listener.EndReason.too_long
  }
}

// There's a whole line, or more than the longest could be.
fn has_line(input: [u8]) -> Bool {
  input.has('\n') or (input.strip_suffix("\r") else input).size > max_line_size
}

// Waits for more of a message. A client who is still taking its mail doesn't count as silent.
fn wait_for_more(edit connection: listener.Connection, id: ClientId, began: MonotonicTime) {
  var silence = 0s
  while silence < max_silence and Clock.monotonic() - began < max_message_time {
    woken = connection.wait_for_more_input_or(hub.dismissal_signal(id), 1s, () => is_dismissed(id))
    if is_dismissed(id) { fail Dismissed {} }
    if woken is :input { return }
    if not is_sending(id) { silence += 1s }
  }

  fail listener.EndReason.idle
}

fn obey(edit connection: listener.Connection, id: ClientId, line: [u8]) {
  if request.parse_upload(line) is some(upload) {
    return receive_snapshot(edit connection, id, upload)
  }

  parsed = request.parse(line) else Request.malformed
  is_unaffordable = parsed is :command(_, _) and not has_memory_for_play()
  pass_on(id, if is_unaffordable { :unaffordable } else { parsed })
}

fn pass_on(id: ClientId, parsed: Request) {
  shared_state.change(Shared, (state, tx) => state.handle(edit tx, id, parsed, Clock.monotonic()))
}

// Only a snapshot that the game is waiting for is held in memory.
fn receive_snapshot(edit connection: listener.Connection, id: ClientId, upload: Upload) {
  wait_in_line(edit connection, id, upload)
  is_wanted = shared_state.change(Shared, (state, _) => state.begin_upload(id, upload))
  var bytes = List<u8>()
  if is_wanted { bytes.reserve(upload.size) }

  read_pieces(edit connection, id, upload.size, piece => if is_wanted { bytes.extend(piece) })
  snapshot: Snapshot? = if is_wanted { Snapshot.new(bytes) } else { none }
  shared_state.change(
    Shared,
    (state, tx) => state.finish_upload(edit tx, id, upload.turn, snapshot),
  )
}

// Waits until uploads.stet lets this snapshot begin, or it's no longer wanted.
fn wait_in_line(edit connection: listener.Connection, id: ClientId, upload: Upload) {
  loop {
    has_room = has_memory_for_upload(upload.size)
    if shared_state.change(Shared, (state, _) => state.queue_upload(id, upload.turn, has_room)) {
      return
    }

    connection.mark_idle()
    if listener.is_draining() { fail listener.EndReason.draining }
    woken =
      connection.wait_for(hub.dismissal_signal(id), upload_retry_interval, () => is_dismissed(id))
    if woken is :peer_closed { fail listener.EndReason.closed }
  }
}

// Reads `size` bytes, without holding them all as `read_exact` would.
fn read_pieces(edit connection: listener.Connection, id: ClientId, size: Size, keep: fn([u8])) {
  began = Clock.monotonic()
  var left = size
  while left > 0 {
    if connection.buffered_size() == 0 { wait_for_more(edit connection, id, began) }
    piece = connection.read_some(left)
    keep(piece)
    left -= piece.size
  }
}
