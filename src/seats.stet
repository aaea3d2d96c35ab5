// The state of each of a game's seats.
import ./turns { Seat }

pub type SeatState =
  | present
  | away       // It's held for a player who has a key.
  | rejoining  // It's held, and its player is connected again and awaits a restore.
  | leaving    // It's no longer held, but its `left` isn't booked yet.
  | left

// The only changes that a seat can go through. Only a rejoin makes anyone present.
pub spec fn is_step(from: SeatState, to: SeatState) -> Bool {
  from == to or match from {
    :present => to is :away | :left
    :away => to is :rejoining | :leaving
    :rejoining => to is :present | :away | :leaving
    :leaving => to is :left
    :left => false
  }
}

pub type Seats {
  pub readonly states: List<SeatState>,

  // How long each held seat has been away. Holds that end together are announced in this order.
  pub readonly holds: Map<Seat, Duration> = Map(),
}
  claim every seat: Seat { @holds.has(seat) == @is_held(seat) }
  claim every method {
    @states.size == old @states.size
      and every seat in 0..@states.size { is_step((old @states)[seat], @states[seat]) }
  }

  claim every method except [remove, readmit_rejoiners] { @presence() == (old self).presence() }

pub fn Seats.new(players: Size) -> Seats { Seats { states: List.filled(players, :present) } }

pub fn Seats.is_present(self, seat: Seat) -> Bool { @states.get(seat) == :present }

pub fn Seats.is_rejoining(self, seat: Seat) -> Bool { @states.get(seat) == :rejoining }

pub fn Seats.is_held(self, seat: Seat) -> Bool { @states.get(seat) is some(:away | :rejoining) }

pub fn Seats.has_rejoiner(self) -> Bool { @states.has(:rejoining) }

// Whether each seat is present. The claims on votes take just this, so that they plainly aren't
// affected by what happens to the seats that are absent.
pub spec fn Seats.presence(self) -> [Bool] {
  claim result.size == @states.size
  claim every seat in 0..@states.size { result[seat] == (@states[seat] is :present) }

  @states.map(state => state is :present)
}

pub fn Seats.present(self) -> List<Seat> {
  claim every i in 0..result.size {
    every j in 0..i { result[j] < result[i] }
  }

  claim every seat in result { @presence().get(seat) == true }
  claim every seat in 0..@states.size {
    if @presence()[seat] { result.has(seat) }
  }

  var seats = List<Seat>()
  for seat, state in @states {
    if state is :present { seats.push(seat) }
  }

  seats
}

pub fn Seats.remove(edit self, seat: Seat, is_held: Bool) {
  require @is_present(seat)
  claim @presence() == (old self).presence().with_item_at(seat, false)

  @states[seat] = if is_held { :away } else { :left }
  if is_held { @holds[seat] = 0s }
}

pub fn Seats.set_rejoining(edit self, seat: Seat, is_rejoining: Bool) {
  require @is_held(seat)

  @states[seat] = if is_rejoining { :rejoining } else { :away }
}

pub fn Seats.readmit_rejoiners(edit self) {
  claim every seat in 0..@states.size {
    @states[seat] == if (old self).is_rejoining(seat) { :present } else { (old @states)[seat] }
  }

  for seat in 0..@states.size {
    if @states[seat] is not :rejoining { continue }
    @states[seat] = :present
    @holds.swap_remove(seat)
  }
}

// Holds age by ticks, as debts do.
pub fn Seats.age_holds(edit self, elapsed: Duration) {
  for _, edit age in @holds { age += elapsed }
}

pub fn Seats.end_hold(edit self, seat: Seat) {
  require @is_held(seat)

  @states[seat] = :leaving
  @holds.swap_remove(seat)
}

// Returns each seat whose hold has ended, just once.
pub fn Seats.take_leavers(edit self) -> List<Seat> {
  claim @has_rejoiner() == (old self).has_rejoiner()

  var leavers = List<Seat>()
  for seat in 0..@states.size {
    if @states[seat] is not :leaving { continue }
    @states[seat] = :left
    leavers.push(seat)
  }

  leavers
}
