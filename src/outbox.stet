// What one client has yet to be sent. The server goes on reading from a client who is slow to take
// it, so the client's own requests mustn't be able to make it grow without end.
import ./message { Message }

// A client who only reports turns that it has read is at most 100 behind, counting those that a
// restore sends again. That leaves room to ask for its key along with each of them.
const max_backlog = 256

// A message that's sent `count` times in a row.
pub data Run { message: Message, count: Int = 1 }

pub type Outbox {
  runs: List<Run> = [],

  // How many of them are turns or keys. Nothing else piles up: the memory limits `queued`, and the
  // rest come just so often for each of those.
  backlog: Int = 0,
  is_out: Bool = false,  // What was last taken may still be on its way out.
  is_restore_out: Bool = false,
}

pub fn Outbox.new() -> Outbox { Outbox {} }

pub fn Outbox.is_sending(self) -> Bool { @is_out or not @runs.is_empty() }

pub fn Outbox.holds_restore(self) -> Bool { @is_restore_out or has_restore(@runs) }

// The client's requests have to wait until this mail is taken.
pub fn Outbox.is_full(self) -> Bool { @backlog >= max_backlog }

pub fn Outbox.add(edit self, message: Message) {
  // Nothing else limits a lobby's mail, so a new count replaces one that hasn't been sent.
  if message is :waiting(_, _) { @runs.retain(run => run.message is not :waiting(_, _)) }

  if edit @runs.last() is some(last) and last.message == message {
    last.count += 1
    return
  }

  @runs.push(Run { message })
  if message is :turn(_) | :key(_) { @backlog += 1 }
}

// Call this again once all that it returned has been sent.
pub fn Outbox.take_all(edit self) -> List<Run> {
  @is_out = not @runs.is_empty()
  @is_restore_out = has_restore(@runs)
  @backlog = 0
  replace(edit @runs, [])
}

fn has_restore(runs: [Run]) -> Bool { runs.any(run => run.message is :restore(_)) }
