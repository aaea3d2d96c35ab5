// Gathers what one player is sent into writes. A large message goes to many players at once, and
// there may only be memory for it once, so no player gets a whole copy.

const max_encoded_size = 16 << 10

// Bytes that are made for one player.
pub type Encoded = List<u8> where it.size <= max_encoded_size

pub type Output {
  pub readonly unsent: Encoded = [],
  pub readonly added: ProofOnly<List<u8>> = proof_only([]),
}

pub fn Output.new() -> Output { Output {} }

// Calls `send` for whatever there's no room to hold back.
pub fn Output.add<E>(edit self, bytes: [u8], send: fn([u8]) fails E) {
  claim @added == old @added + bytes

  @added = proof_only(@added + bytes)
  if @unsent.size + bytes.size > max_encoded_size { @flush(send) }
  if bytes.size > max_encoded_size { send(bytes) } else { @unsent.extend(bytes) }
}

pub fn Output.flush<E>(edit self, send: fn([u8]) fails E) {
  claim @added == old @added

  if not @unsent.is_empty() { send(replace(edit @unsent, [])) }
}
