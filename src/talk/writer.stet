// Sends a client its mail, and finishes doing so at a shutdown.
import net
import runtime
import shared_state
import tasks
import server/listener
import ../hub { ClientId, Shared, is_dismissed, is_sending }
import ../message { Farewell, Message }
import ../outbox { Run }
import ../output { Output }

const max_time_without_reading = 60s

pub const shutdown_timeout = 4s

// As the listener does, this leaves 0.6 s of a shutdown for `bye`.
const max_time_for_last_mail = shutdown_timeout - 600ms

const mail_taken = tasks.Notify.new()

// Waits while a client's outbox is full. Returns false if it's canceled.
pub fn wait_for_room(id: ClientId) -> Bool {
  mail_taken.derive(id)
    .wait_until(forever, () => not shared_state.read(Shared, state => state.outbox(id).is_full()))
}

// Goes on until a client who is dismissed has no mail left. Returns whether that ended with `bye`.
pub fn send_mail(socket: net.ConnId, id: ClientId) -> Bool {
  var has_said_bye = false
  while hub.mail_signal(id).wait_until(forever, () => is_sending(id) or is_dismissed(id)) {
    mail = shared_state.change(Shared, (state, _) => state.take_mail(id))
    mail_taken.derive(id).wake_all()
    if mail.is_empty() and is_dismissed(id) { break }
    send(socket, mail)
    has_said_bye = mail.last()?.message is some(:bye(_))
  }

  has_said_bye
}

fn send(socket: net.ConnId, mail: [Run]) {
  claim before Wire.write(to, _) { to.socket == socket }
  claim never uses network except [Wire.write]

  var output = Output.new(), wire = Wire { socket }
  for run in mail {
    invariant wire.written + output.unsent == output.added

    for _ in 0..run.count { run.message.write(edit output, bytes => wire.write(bytes)) }
  }

  output.flush(bytes => wire.write(bytes))

  // The wire was given just the bytes that `Message.write` claims to add, in their order. README.md
  // relies on this. It's a step only because a `claim` can't name a local.
  prove wire.written == output.added
}

type Wire { socket: net.ConnId, written: ProofOnly<List<u8>> = proof_only([]) }

fn Wire.write(edit self, bytes: [u8]) {
  claim @written == old @written + bytes

  // The library is first given all of the bytes, and then only those that it says it didn't send.
  claim before net.write_counted(to, given, _) {
    to == old @socket
      and given == bytes
      and net.write_counted never called
      and Net.write never called
  }

  claim before Net.write(to, rest) {
    to == old @socket and Net.write never called and is_left_to_send(rest, bytes)
  }

  // Unless this fails, it says that it has sent them all.
  claim if succeeds { Net.write returned :sent or is_left_to_send([], bytes) }
  claim never uses network except [net.write_counted, Net.write]

  @written = proof_only(@written + bytes)
  is_canceled = tasks.is_canceled() or not tasks.yield_now()
  sent = if is_canceled {
    0
  } else {
    net.write_counted(@socket, bytes, max_time_without_reading).1
  }

  if sent == bytes.size { return }

  // A shutdown cancels a connection that's between requests, even if it has mail on its way.
  since_sigterm = runtime.read(:since_sigterm_ms) else fail listener.EndReason.aborted
  time_left = max_time_for_last_mail - Duration.from_ms(since_sigterm)
  outcome = tasks.uncanceled(time_left, () => Net.write(@socket, bytes[sent..]))
  if outcome is not :sent { fail listener.EndReason.aborted }
}

spec fn is_left_to_send(rest: [u8], bytes: [u8]) -> Bool {
  (net.write_counted never called and rest == bytes)
    or (last net.write_counted returned (_, count)
      and 0 <= count <= bytes.size
      and rest == bytes[count..])
}

// The listener calls this whenever a connection ends, unless handle_connection returned normally.
pub fn send_goodbye(socket: net.Conn, reason: listener.EndReason) {
  farewell: Farewell = match reason {
    :full => :full
    :draining => :shutdown
    :too_long => :bad_request
    :idle | :stopped(_) | :closed | :aborted => return
  }

  _ = Net.write(socket, Message.bye(farewell).heading())
}
