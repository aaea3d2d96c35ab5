// A game's seats, and the mail for each. They're changed together, so that the players are told of
// every change to a seat.
import ./message { Farewell, Message }
import ./seats { Seats }
import ./snapshot { Restoration, Snapshot }
import ./turns { Seat, Turn }

pub type Roster { pub readonly seats: Seats, pub readonly mail: List<List<Message>> }
  claim @mail.size == @seats.states.size

  // Mail is only ever added to, until it's taken to be sent.
  claim every method except [take_mail] {
    @mail.size == old @mail.size
      and every seat in 0..@mail.size { (old @mail)[seat].is_prefix_of(@mail[seat]) }
  }

  claim every method except [remove, readmit_rejoiners] { @keeps_presence(old self) }

pub spec fn Roster.presence(self) -> [Bool] { @seats.presence() }

pub spec fn Roster.keeps_presence(self, before: Roster) -> Bool { @presence() == before.presence() }

pub fn Roster.new(players: Size) -> Roster {
  Roster { seats: Seats.new(players), mail: List.filled(players, List<Message>()) }
}

pub fn Roster.remove(edit self, seat: Seat, is_held: Bool) {
  claim @seats.presence() == (old @seats).presence().with_item_at(seat, false)

  @seats.remove(seat, is_held)
  @tell_everyone(if is_held { :away(seat) } else { :gone(seat) })
}

// A held seat's player has connected again, in place of any connection that it had.
pub fn Roster.begin_rejoin(edit self, seat: Seat) {
  if @seats.is_rejoining(seat) { @mail[seat].push(:bye(:replaced)) }
  @seats.set_rejoining(seat, true)
}

// A player who was rejoining stays away. There's no `farewell` if their connection was lost.
pub fn Roster.end_rejoin(edit self, seat: Seat, farewell: Farewell?) {
  proved require farewell != :unstable

  @seats.set_rejoining(seat, false)
  if farewell is some(reason) { @mail[seat].push(:bye(reason)) }
}

// Call this when none of a majority has supplied its snapshot.
pub fn Roster.turn_away_rejoiners(edit self) {
  for seat in 0..@mail.size {
    if @seats.is_rejoining(seat) { @end_rejoin(seat, :no_snapshot) }
  }
}

// Makes all who are rejoining present. They have to be briefed and restored next.
pub fn Roster.readmit_rejoiners(edit self) {
  claim @only_adds_notices(old self)
  claim every seat in 0..@mail.size {
    @seats.presence()[seat] == ((old @seats).presence()[seat] or (old @seats).is_rejoining(seat))
  }

  for seat in 0..@mail.size {
    if @seats.is_rejoining(seat) { @tell_everyone(:back(seat)) }
  }

  @seats.readmit_rejoiners()
}

// Tells those who are back what they need besides a restore.
pub fn Roster.brief(edit self, restorations: [Restoration], delay: Int) {
  claim @only_adds_notices(old self)

  for restoration in restorations {
    invariant @only_adds_notices(old self)

    if not restoration.is_rejoin { continue }
    @mail[restoration.seat].push(:delay(delay))
    for seat in 0..@mail.size {
      if @seats.is_present(seat) { continue }
      @mail[restoration.seat].push(if @seats.is_held(seat) { :away(seat) } else { :gone(seat) })
    }
  }
}

pub spec fn Roster.only_adds_notices(self, before: Roster) -> Bool {
  @mail.size == before.mail.size
    and every seat in 0..@mail.size { adds_notices(before.mail[seat], @mail[seat]) }
}

pub fn Roster.age_holds(edit self, elapsed: Duration) { @seats.age_holds(elapsed) }

// A player whose seat was held has left for good.
pub fn Roster.end_hold(edit self, seat: Seat) {
  claim @seats.states == (old @seats.states).with_item_at(seat, :leaving)

  if @seats.is_rejoining(seat) { @mail[seat].push(:bye(:no_seat)) }
  @seats.end_hold(seat)
  @tell_everyone(:gone(seat))
}

pub fn Roster.take_leavers(edit self) -> List<Seat> { @seats.take_leavers() }

// Each message that there's a rule about is sent by a method of its own, so code that never calls
// that method has nothing to prove.
pub spec fn is_ruled(message: Message) -> Bool {
  message is :turn(_)
    | :agreed(_)
    | :found(_, _, _, _)
    | :queued(_)
    | :bye(_)
    | :upload(_)
    | :restore(_)
}

pub fn Roster.tell(edit self, seat: Seat, message: Message) {
  proved require not is_ruled(message)

  @mail[seat].push(message)
}

pub fn Roster.tell_everyone(edit self, message: Message) {
  proved require not is_ruled(message)
  claim told_everyone(old self, self, message)

  @broadcast(message)
}

pub fn Roster.send_turn(edit self, turn: Frozen<Turn>) {
  claim told_everyone(old self, self, :turn(turn))

  @broadcast(:turn(turn))
}

pub fn Roster.say_agreed(edit self, turn: Int) {
  claim told_everyone(old self, self, :agreed(turn))

  @broadcast(:agreed(turn))
}

pub fn Roster.say_found(edit self, turn: Int, suspect: Seat, witness: Seat, object: Int) {
  claim told_everyone(old self, self, :found(turn, suspect, witness, object))

  @broadcast(:found(turn, suspect, witness, object))
}

// `booked` is the turn that a player's command got, or none if it's refused.
pub fn Roster.answer_command(edit self, seat: Seat, booked: Int?) {
  @mail[seat].push(if booked is some(turn) { :queued(turn) } else { :refused })
}

pub fn Roster.ask_for_snapshot(edit self, seat: Seat, turn: Size) {
  @mail[seat].push(:upload(turn))
}

pub fn Roster.say_bye(edit self, seat: Seat, farewell: Farewell) {
  @mail[seat].push(:bye(farewell))
}

fn Roster.broadcast(edit self, message: Message) {
  claim told_everyone(old self, self, message)

  for seat in 0..@mail.size {
    if @seats.is_present(seat) { @mail[seat].push(message) }
  }
}

// Each player who is present gets the message once, after their earlier mail.
pub spec fn told_everyone(before: Roster, after: Roster, message: Message) -> Bool {
  identical(after.seats, before.seats)
    and after.mail.size == before.mail.size
    and every seat in 0..before.mail.size {
      after.mail[seat]
        == before.mail[seat] + if before.seats.is_present(seat) { [message] } else { [] }
    }
}

// Sends each of these players their snapshot, and then the turns that have been sealed `since`.
pub fn Roster.restore(edit self, restorations: [Restoration], since: [Frozen<Turn>]) {
  proved require is_by_seat(restorations)
  claim every restoration in restorations {
    @mail[restoration.seat] == (old @mail)[restoration.seat] + replay(restoration, since)
  }

  claim every seat in 0..@mail.size {
    @mail[seat] == (old @mail)[seat] or restorations.any(restoration => restoration.seat == seat)
  }

  for done, restoration in restorations {
    invariant every i in 0..done {
      restorations[i].seat < @mail.size
        and @mail[restorations[i].seat]
          == (old @mail)[restorations[i].seat] + replay(restorations[i], since)
    }

    invariant every seat in 0..@mail.size {
      @mail[seat] == (old @mail)[seat] or any i in 0..done { restorations[i].seat == seat }
    }

    @mail[restoration.seat].push(:restore(restoration))
    @mail[restoration.seat].append(since.map(turn => Message.turn(turn)))
  }
}

pub spec fn is_by_seat(restorations: [Restoration]) -> Bool {
  every i in 0..restorations.size {
    every j in 0..i { restorations[j].seat < restorations[i].seat }
  }
}

pub spec fn replay(restoration: Restoration, since: [Frozen<Turn>]) -> [Message] {
  [Message.restore(restoration)] + since.map(turn => Message.turn(turn))
}

// A player's new mail only gives the delay, or says who is there.
pub spec fn adds_notices(before: [Message], after: [Message]) -> Bool {
  before.is_prefix_of(after) and every i in before.size..after.size {
    after[i] is :delay(_) | :away(_) | :gone(_) | :back(_)
  }
}

// After any notices, a player's new mail is this snapshot of `turn`, and then the turns `since`, in
// order.
pub spec fn adds_restore(
  before: [Message],
  after: [Message],
  turn: Int,
  snapshot: Snapshot,
  since: [Frozen<Turn>],
) -> Bool {
  at = after.size - since.size - 1
  after.get(at) is some(:restore(restoration))
    and restoration.ballot.turn == turn
    and restoration.snapshot == snapshot
    and adds_notices(before, after[..at])
    and after == after[..at] + replay(restoration, since)
}

pub fn Roster.take_mail(edit self, seat: Seat) -> List<Message> { replace(edit @mail[seat], []) }
