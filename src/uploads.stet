// The line in which wanted snapshots take turns at the server's memory, oldest first.
//
// The first in line may begin if there's room for it, or if no other snapshot is in memory. A later
// one may begin if there's room for it and the first has begun. One that has to wait is asked about
// again every so often, and nothing is read from its client meanwhile.
import ./hub { ClientId }

data Entry { client: ClientId, size: Size = 0 }  // The size is 0 until it begins.

pub type UploadLine { entries: List<Entry> = [] }

pub fn UploadLine.new() -> UploadLine { UploadLine {} }

// A client that's already in line keeps its place.
pub fn UploadLine.join(edit self, client: ClientId) {
  if not @entries.any(entry => entry.client == client) { @entries.push(Entry { client }) }
}

// A snapshot is in memory while it arrives, and then until each of its restores has been sent.
pub fn UploadLine.may_begin(
  self,
  client: ClientId,
  has_room: Bool,
  is_any_restore_unsent: fn() -> Bool,
) -> Bool {
  first = @entries[0]

  // Otherwise a stream of small ones could keep the first waiting for ever.
  if client != first.client { return has_room and first.size > 0 }

  // Only a snapshot is sure to give its memory back, so with none there's nothing to wait for.
  has_room or (@bytes() == 0 and not is_any_restore_unsent())
}

pub fn UploadLine.begin(edit self, client: ClientId, size: Size) {
  @join(client)
  for edit entry in @entries {
    if entry.client == client { entry.size = size }
  }
}

// Call this when a snapshot has arrived, or never will.
pub fn UploadLine.leave(edit self, client: ClientId) {
  @entries.retain(entry => entry.client != client)
}

// The full size of all that have begun.
pub fn UploadLine.bytes(self) -> Int { @entries.sum(entry => entry.size) }
