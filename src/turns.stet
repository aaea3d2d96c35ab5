// Gathers the players' actions into numbered turns, which count from 1.
import ./lane { Action, Booking, Lane, is_release }

// A player's position in a game, which counts from 0.
pub type Seat = Size

// `actions` has a list for each seat. They're played in that order, whichever arrived first.
pub data Turn { number: Int, actions: List<List<Action>> }

pub type Turns {
  pub readonly lanes: List<Lane>,
  pub readonly last_sealed: Size = 0,
  pub readonly kept: List<Frozen<Turn>> = [],  // The latest turns, which may be sent again.
}
  // The kept turns have no gaps, and end with the last that was sealed.
  claim every i in 0..@kept.size { @kept[i].number == @last_sealed - @kept.size + 1 + i }

  // No action misses the turn that it was promised.
  claim every seat in 0..@lanes.size {
    every booking in @lanes[seat].waiting { booking.turn > @last_sealed }
  }

  claim every method { keeps_sealed_turns(old self, self) }

  // An action only stops waiting by being sealed.
  claim every method except [seal] {
    @lanes.size == old @lanes.size and every seat in 0..@lanes.size {
      (old @lanes)[seat].waiting.is_prefix_of(@lanes[seat].waiting)
    }
  }

// A sealed turn never changes, and its number is never used again.
spec fn keeps_sealed_turns(before: Turns, after: Turns) -> Bool {
  after.last_sealed >= before.last_sealed
    and every turn in after.kept { turn.number > before.last_sealed or before.kept.has(turn) }
}

pub fn Turns.new(players: Size) -> Turns { Turns { lanes: List.filled(players, Lane.new()) } }

// Books an action for the turn `wanted`, or the first after it that's possible, and returns which.
pub fn Turns.book(edit self, seat: Seat, wanted: Int, take action: Action) -> Int {
  require seat < @lanes.size
  claim result >= wanted and result > @last_sealed
  claim @lanes.size == old @lanes.size
  claim @lanes[seat].waiting
    == (old @lanes)[seat].waiting + [Booking { turn: result, action: old action }]
  claim every other in 0..@lanes.size { other == seat or @lanes[other] == (old @lanes)[other] }

  @lanes[seat].book(max(wanted, @last_sealed + 1), action)
}

// Seals the next turn, with exactly the actions that were booked for it.
pub fn Turns.seal(edit self) -> Frozen<Turn> {
  claim result.number == @last_sealed == old @last_sealed + 1
  claim @kept == old @kept + [result]
  claim result.actions.size == @lanes.size == old @lanes.size
  claim every seat in 0..@lanes.size {
    is_release((old @lanes)[seat], @lanes[seat], result.number, result.actions[seat])
  }

  number = @last_sealed + 1
  var actions = List<List<Action>>()
  for seat in 0..@lanes.size { actions.push(@lanes[seat].release(number)) }

  turn = Frozen.of(Turn { number, actions })
  @last_sealed = number
  @kept.push(turn)
  turn
}

// The kept turns that come after turn `number`.
pub fn Turns.since(self, number: Size) -> [Frozen<Turn>] {
  require @last_sealed - @kept.size <= number <= @last_sealed
  claim result.size == @last_sealed - number
  claim every i in 0..result.size { result[i].number == number + 1 + i and @kept.has(result[i]) }

  @kept[@kept.size - (@last_sealed - number)..]
}

// Lets go of the turns up to and including `number`.
pub fn Turns.forget_through(edit self, number: Size) {
  require @last_sealed - @kept.size <= number <= @last_sealed
  claim @kept.size == @last_sealed - number
  claim identical(@lanes, old @lanes)

  @kept.remove_range(0, @kept.size - (@last_sealed - number))
}
