// How long a player has owed each answer. Each has its own age, so a player can't hold a game up
// by answering pings and nothing else.
import ./search { Span }

pub type Debt = pong | checksum(turn: Int) | parts(turn: Int, span: Span) | snapshot(turn: Int)

pub type Debts {
  ages: Map<Debt, Duration> = Map(),
  pub is_suspended: Bool = false,  // The server isn't reading what this player sends.
}

pub fn Debts.new() -> Debts { Debts {} }

// Takes all that's owed now. Debts age by ticks and not by the clock, so that players aren't blamed
// for a time when the server itself was held up.
pub fn Debts.tick(edit self, owed: [Debt], elapsed: Duration) {
  if @is_suspended { return }
  @ages =
    Map.of(owed, debt => (debt, if @ages.get(debt) is some(age) { age + elapsed } else { 0s }))
}

// Call this for each answer, since the same thing may be asked again before the next tick.
pub fn Debts.settle(edit self, debt: Debt) { @ages.swap_remove(debt) }

pub fn Debts.is_overdue(self, patience: Duration) -> Bool { @ages.any((_, age) => age >= patience) }
