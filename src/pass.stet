// What lets a player come back to their seat.

// Nobody can guess one, since its bytes are random.
pub type SeatKey = List<u8> where it.size == key_size

pub const key_size = 16
pub const max_uses = 5

// Every seat has a key from the start, but it only works once its player has asked for it.
pub type Pass {
  pub readonly key: SeatKey,
  pub readonly is_issued: Bool = false,
  pub readonly uses: Size = 0,
  pub readonly commands: Size = 0,  // How many of the seat's have been queued or refused.
}
  claim every method { @key == old @key }

pub fn Pass.new(key: SeatKey) -> Pass { Pass { key } }

pub fn Pass.issue(edit self) -> SeatKey {
  @is_issued = true
  @key
}

pub fn Pass.is_valid(self) -> Bool { @is_issued and @uses < max_uses }

pub fn Pass.count_use(edit self) { @uses += 1 }

pub fn Pass.count_command(edit self) { @commands += 1 }
