// Shares out memory and connections. New players and commands are refused first, so that there's
// always room for repairs and rejoins.
import shared_state
import tasks
import server/config
import server/listener
import ../hub { Shared }
import ../request { max_snapshot_size }
import ./writer { shutdown_timeout }

pub const memory_per_connection = 128 << 10  // mostly buffers, which grow in a burst of commands

// New players and commands leave this much free, so that there's always room for one snapshot. The
// turns and reports that go on once commands are refused use the extra, and then the connections'
// shares.
const memory_for_repairs = memory_to_receive(max_snapshot_size) + (2 << 20)

pub const listener_options: listener.Options = listener.Options {
  shutdown_timeout,
  files_per_connection: 0,

  // The listener gives connections half of the memory, and would turn a rejoin away unread. With
  // this, `has_memory_for_play` stops new players first.
  memory_per_connection: memory_per_connection / 2,
  limits: tasks.Limits { cpu: :per_slice(10s), memory: 6 * max_snapshot_size },
}

// There's no room for a new player.
pub fn is_full() -> Bool { not has_connection_to_spare() or not has_memory_for_play() }

// The listener would turn a rejoin away unread, so new players leave a sixth of its connections
// free. Those are for rejoins whose old connection is still open. That's more than the last eighth,
// which the listener denies to an Internet address that has several.
fn has_connection_to_spare() -> Bool {
  limit = listener_options.effective_max_connections()
  shared_state.read(Shared, state => state.places_taken()) < limit - limit / 6
}

// The runtime leaves connections' buffers and uploads out of its count, but here the buffers last
// as long as a game, and an upload is about to be kept. A held seat keeps its connection's share,
// so that its rejoin doesn't use up what's kept for snapshots.
fn has_memory_for(bytes: Int) -> Bool {
  uncounted = shared_state.read(
    Shared,
    state => state.places_taken() * memory_per_connection + state.uploads.bytes(),
  )
  config.has_memory_for_growth(uncounted + bytes)
}

pub fn has_memory_for_play() -> Bool { has_memory_for(memory_for_repairs) }

pub fn has_memory_for_upload(size: Size) -> Bool { has_memory_for(memory_to_receive(size)) }

// A snapshot is copied once, when all of it has arrived.
fn memory_to_receive(snapshot_size: Size) -> Int { 2 * snapshot_size }
