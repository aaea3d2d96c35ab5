// Measures each player's round trip, and chooses the input delay from the slowest.

const ping_interval = 1s

// The worst of these counts, so the delay rises at once and only falls after a calm spell.
const max_samples = 5

pub const min_delay = 2
const max_delay = 50

// An `excused` ping still has to be answered, but it isn't timed.
type Ping =
  | unsent
  | waiting(sent: MonotonicTime)
  | excused(sent: MonotonicTime)
  | answered(sent: MonotonicTime)

// Only one ping is out at a time, so a pong needn't say which one it answers.
pub type Link { ping: Ping = :unsent, pub readonly samples: List<Duration> = [] }
  claim @samples.size <= max_samples

pub fn Link.new() -> Link { Link {} }

// Returns true if it's time for a ping, which the caller then has to send.
pub fn Link.start_ping(edit self, now: MonotonicTime) -> Bool {
  is_due = match @ping {
    :unsent => true
    :waiting(_) | :excused(_) => false
    :answered(sent) => now - sent >= ping_interval
  }

  if is_due { @ping = :waiting(now) }
  is_due
}

// Returns false if no ping was waiting for this pong.
pub fn Link.finish_ping(edit self, now: MonotonicTime) -> Bool {
  claim @samples
    == if old @ping is :waiting(sent) {
      (old @samples + [now - sent]).last_items(5)
    } else {
      old @samples
    }

  match @ping {
    :unsent | :answered(_) => return false
    :excused(sent) => @ping = :answered(sent)
    :waiting(sent) => {
      @ping = :answered(sent)
      @samples.push(now - sent)
      if @samples.size > max_samples { @samples.remove_range(0, 1) }
    }
  }

  true
}

// A ping that shared the connection with a snapshot would time the snapshot, and not the link.
pub fn Link.excuse_ping(edit self) {
  if @ping is :waiting(sent) { @ping = :excused(sent) }
}

pub fn Link.awaits_pong(self) -> Bool { @ping is :waiting(_) | :excused(_) }

// The slowest recent round trip, or 0 until there has been one.
pub fn Link.round_trip(self) -> Duration {
  claim every sample in @samples { sample <= result }
  claim @samples.has(result) or result == 0s

  @samples.max() else 0s
}

// The number of turns from the one that a player is looking at to the one that plays their command.
// The turn has to reach them, they look at it for up to a turn, and the command has to come back.
pub fn delay_for(round_trips: [Duration], turn_length: Duration) -> Int {
  require turn_length.ms() >= 1
  claim min_delay <= result <= max_delay

  // Nobody's command is late, unless the delay can't rise any further.
  claim result == max_delay or every trip in round_trips { is_in_time(trip, result, turn_length) }

  // Nobody waits longer than the slowest player needs.
  claim result == min_delay
    or any trip in round_trips { not is_in_time(trip, result - 1, turn_length) }

  slowest = round_trips.map(trip => trip.ms()).max() else return min_delay
  (slowest / turn_length.ms() + 2).clamp(min_delay, max_delay)
}

pub spec fn is_in_time(round_trip: Duration, delay: Int, turn_length: Duration) -> Bool {
  round_trip.ms() + turn_length.ms() < delay * turn_length.ms()
}
