// One player's actions that are waiting for their turns.

// Leaving is an action too, so that every copy of the game sees it at the same point.
pub type Action = command(Frozen<Text>) | leave

pub data Booking { turn: Int, action: Action }

pub type Lane {
  pub readonly waiting: List<Booking> = [],
  pub readonly accepted: ProofOnly<List<Booking>> = proof_only([]),
  pub readonly released: ProofOnly<List<Booking>> = proof_only([]),
}
  // Nothing is ever dropped, doubled or reordered.
  claim @accepted == @released + @waiting
  claim every i in 0..@waiting.size {
    every j in i..@waiting.size { @waiting[i].turn <= @waiting[j].turn }
  }

pub fn Lane.new() -> Lane { Lane {} }

// Books an action for the turn `wanted`, and returns the turn that it got. That's a later one if it
// would otherwise overtake an earlier action, as happens just after the delay shrinks.
pub fn Lane.book(edit self, wanted: Int, take action: Action) -> Int {
  claim @waiting == old @waiting + [Booking { turn: result, action: old action }]
  claim @released == old @released
  claim result == if (old @waiting).last() is some(last) { max(wanted, last.turn) } else { wanted }

  turn = max(wanted, @waiting.last()?.turn else wanted)
  booking = Booking { turn, action }
  @accepted = proof_only(@accepted + [booking])
  @waiting.push(booking)
  turn
}

// Removes and returns the actions that are due by `turn`.
pub fn Lane.release(edit self, turn: Int) -> List<Action> {
  claim is_release(old self, self, turn, result)
  claim @accepted == old @accepted

  count = @waiting.find_where(booking => booking.turn > turn) else @waiting.size
  actions = @waiting[..count].map(booking => booking.action)
  @released = proof_only(@released + @waiting[..count])
  @waiting.remove_range(0, count)
  actions
}

// `actions` are exactly those of `before` that are due by `turn`, in order, and the rest still
// wait.
pub spec fn is_release(before: Lane, after: Lane, turn: Int, actions: [Action]) -> Bool {
  actions.size <= before.waiting.size
    and after.waiting == before.waiting[actions.size..]
    and (every i in 0..actions.size {
      before.waiting[i].action == actions[i] and before.waiting[i].turn <= turn
    })
    and (every booking in after.waiting { booking.turn > turn })
}
