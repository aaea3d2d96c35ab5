// Who is still in a game, what each of them has yet to be told, and their part in recent repairs.
import ./message { Farewell, Message }
import ./snapshot { Restoration, Snapshot }
import ./turns { Seat, Turn }

// A player who was restored to this many of the recent turns isn't restored again.
const max_restores = 3
const recent_turns = 100

// A seat that's held for a player who may come back. It ages by ticks, as debts do.
pub data Absence {
  age: Duration = 0s,
  is_waiting: Bool = false,  // They've rejoined, and haven't been restored yet.
}

pub type Roster {
  pub readonly is_present: List<Bool>,
  pub readonly away: Map<Seat, Absence> = Map(),
  lapsed: List<Seat> = [],  // They've left while away, and their `left` isn't booked yet.
  pub readonly mail: List<List<Message>>,
  asks: Set<(Seat, Size)> = Set(),     // Who was asked to upload which turn, and hasn't begun.
  restores: Set<(Seat, Int)> = Set(),  // Who was repaired at which of the recent turns.
}
  claim @mail.size == @is_present.size
  claim every seat: Seat {
    if @away.has(seat) { @is_present.get(seat) == false }
  }

  // Mail is only ever added to, until it's taken to be sent.
  claim every method except [take_mail] {
    @mail.size == old @mail.size
      and every seat in 0..@mail.size { (old @mail)[seat].is_prefix_of(@mail[seat]) }
  }

  // A restore only counts against a player if it was sent to them.
  claim every method except [restore] { identical(@restores, old @restores) }

pub fn Roster.new(players: Size) -> Roster {
  claim result.restores.is_empty()

  Roster { is_present: List.filled(players, true), mail: List.filled(players, List<Message>()) }
}

pub fn Roster.present(self) -> List<Seat> {
  claim every i in 0..result.size {
    every j in 0..i { result[j] < result[i] }
  }

  claim every seat in result { @is_present.get(seat) == true }
  claim every seat in 0..@is_present.size {
    if @is_present[seat] { result.has(seat) }
  }

  var seats = List<Seat>()
  for seat, is_present in @is_present {
    if is_present { seats.push(seat) }
  }

  seats
}

pub fn Roster.remove(edit self, seat: Seat) {
  @is_present[seat] = false
  @asks.retain(ask => ask.0 != seat)
}

// Keeps the seat of a player who has just been removed.
pub fn Roster.hold(edit self, seat: Seat) {
  proved require @is_present.get(seat) == false

  @away[seat] = Absence {}
  @tell_everyone(:away(seat))
}

pub fn Roster.age_absences(edit self, elapsed: Duration) {
  for _, edit absence in @away { absence.age += elapsed }
}

pub fn Roster.is_waiting(self, seat: Seat) -> Bool { @away.get(seat)?.is_waiting == true }

pub fn Roster.has_waiting(self) -> Bool { @away.any((_, absence) => absence.is_waiting) }

pub fn Roster.set_waiting(edit self, seat: Seat, is_waiting: Bool) {
  edit absence = @away.get(seat) else panic("only a player who is away can wait to rejoin")
  absence.is_waiting = is_waiting
}

// Closes the connection of a player who is waiting. They stay away.
pub fn Roster.turn_away(edit self, seat: Seat, farewell: Farewell) {
  proved require farewell is not :unstable

  @set_waiting(seat, false)
  @mail[seat].push(:bye(farewell))
}

// Call this when none of a majority has supplied its snapshot.
pub fn Roster.turn_away_waiting(edit self) {
  for seat in 0..@is_present.size {
    if @is_waiting(seat) { @turn_away(seat, :no_snapshot) }
  }
}

// Makes all who are waiting present. They have to be briefed and restored next.
pub fn Roster.readmit_waiting(edit self) {
  for seat in 0..@is_present.size {
    if @is_waiting(seat) { @tell_everyone(:back(seat)) }
  }

  for seat in 0..@is_present.size {
    if @is_waiting(seat) {
      @away.swap_remove(seat)
      @is_present[seat] = true
    }
  }
}

// Tells a player who is back what they need besides a restore.
pub fn Roster.brief(edit self, seat: Seat, delay: Int) {
  @tell(seat, :delay(delay))
  for other in 0..@is_present.size {
    if not @is_present[other] {
      @tell(seat, if @away.has(other) { :away(other) } else { :gone(other) })
    }
  }
}

// A player who was away has left for good.
pub fn Roster.release(edit self, seat: Seat) {
  if @is_waiting(seat) { @turn_away(seat, :no_seat) }
  @away.swap_remove(seat)
  @lapsed.push(seat)
  @tell_everyone(:gone(seat))
}

// Returns each seat that was released, just once.
pub fn Roster.take_lapsed(edit self) -> List<Seat> { replace(edit @lapsed, []) }

pub fn Roster.tell(edit self, seat: Seat, message: Message) {
  proved require message is not (:turn(_) | :agreed(_) | :found(_, _, _, _))
  proved require message is not (:bye(_) | :upload(_) | :restore(_))

  @mail[seat].push(message)
}

pub fn Roster.say_bye(edit self, seat: Seat, farewell: Farewell) {
  @mail[seat].push(:bye(farewell))
}

pub fn Roster.ask_for_snapshot(edit self, seat: Seat, turn: Size) {
  @asks.add((seat, turn))
  @mail[seat].push(:upload(turn))
}

// Returns true just once for each time that a player was asked for a snapshot.
pub fn Roster.take_ask(edit self, seat: Seat, turn: Size) -> Bool {
  @asks.swap_remove((seat, turn))
}

pub fn Roster.tell_everyone(edit self, message: Message) {
  proved require message is not (:bye(_) | :upload(_) | :restore(_) | :queued(_))
  claim told_everyone(old self, self, message)

  for seat in 0..@mail.size {
    if @is_present[seat] { @mail[seat].push(message) }
  }
}

// Each player who is present gets the message once, after their earlier mail.
pub spec fn told_everyone(before: Roster, after: Roster, message: Message) -> Bool {
  after.is_present == before.is_present
    and after.mail.size == before.mail.size == before.is_present.size
    and every seat in 0..before.mail.size {
      after.mail[seat] == before.mail[seat] + if before.is_present[seat] { [message] } else { [] }
    }
}

// Sends each of these players their snapshot, and then the turns that have been sealed `since`.
pub fn Roster.restore(edit self, restorations: [Restoration], since: [Frozen<Turn>]) {
  proved require is_by_seat(restorations)
  claim @is_present == old @is_present
  claim every restoration in restorations {
    @mail[restoration.seat] == (old @mail)[restoration.seat] + replay(restoration, since)
  }

  claim every seat in 0..@mail.size {
    @mail[seat] == (old @mail)[seat] or restorations.any(restoration => restoration.seat == seat)
  }

  claim every entry in @restores {
    (old @restores).has(entry) or any sent in restorations {
      not sent.is_rejoin and entry.0 == sent.seat and entry.1 == sent.ballot.turn
    }
  }

  for done, restoration in restorations {
    invariant every i in 0..done {
      restorations[i].seat < @mail.size
        and @mail[restorations[i].seat]
          == (old @mail)[restorations[i].seat] + replay(restorations[i], since)
    }

    invariant every seat in 0..@mail.size {
      @mail[seat] == (old @mail)[seat] or any i in 0..done { restorations[i].seat == seat }
    }

    @mail[restoration.seat].push(:restore(restoration))
    @mail[restoration.seat].append(since.map(turn => Message.turn(turn)))
    if restoration.is_rejoin { continue }
    @restores.retain(entry => entry.1 >= restoration.ballot.turn - recent_turns)
    @restores.add((restoration.seat, restoration.ballot.turn))
  }
}

// How many of the 100 turns before `turn` a player was restored to.
pub spec fn Roster.restores_before(self, seat: Seat, turn: Int) -> Int {
  range_list(turn - 100, turn).count(earlier => @restores.has((seat, earlier)))
}

pub fn Roster.is_out_of_restores(self, seat: Seat, turn: Size) -> Bool {
  claim result == (@restores_before(seat, turn) >= 3)

  var count = 0
  for earlier in turn - recent_turns..turn {
    if @restores.has((seat, earlier)) { count += 1 }
  }

  count >= max_restores
}

pub spec fn is_by_seat(restorations: [Restoration]) -> Bool {
  every i in 0..restorations.size {
    every j in 0..i { restorations[j].seat < restorations[i].seat }
  }
}

pub spec fn replay(restoration: Restoration, since: [Frozen<Turn>]) -> [Message] {
  [Message.restore(restoration)] + since.map(turn => Message.turn(turn))
}

// A player's new mail is this snapshot of `turn`, and then the turns `since`, in order.
pub spec fn adds_restore(
  before: [Message],
  after: [Message],
  turn: Int,
  snapshot: Snapshot,
  since: [Frozen<Turn>],
) -> Bool {
  after.get(before.size) is some(:restore(restoration))
    and restoration.ballot.turn == turn
    and restoration.snapshot == snapshot
    and after == before + replay(restoration, since)
}

pub fn Roster.take_mail(edit self, seat: Seat) -> List<Message> { replace(edit @mail[seat], []) }
