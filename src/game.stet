// One game in progress. It takes requests and ticks of the clock, and leaves mail for its players.
part game/departures, game/grace

import ./ballot { Checksum }
import ./debts { Debt, Debts }
import ./lane { Booking }
import ./latency { Link }
import ./message { Farewell, Message, Welcome }
import ./pass { Pass, SeatKey }
import ./referee { Referee }
import ./reports { Reports }
import ./request { Request, Upload }
import ./review { Review }
import ./roster { Roster, adds_notices, adds_restore, told_everyone }
import ./search { Search }
import ./snapshot { Snapshot }
import ./turns { Seat, Turns }

const max_waiting_commands = 128  // for each player

// How far the game may run past the last turn that was agreed. This bounds the turns that the
// server keeps for a restore, and the states that each client has to keep.
const max_unagreed_turns = 50

// `patience` is how long a player may take over any one answer, `grace` how long one who could
// rejoin may keep the game waiting, and `hold` how long they may be away.
pub data Timing { turn: Duration, patience: Duration, grace: Duration, hold: Duration }

pub type Game {
  timing: Timing,
  roster: Roster,
  turns: Turns,
  links: List<Link>,
  debts: List<Debts>,
  grace_clocks: List<GraceClock>,
  passes: List<Pass>,
  delay: Int = latency.min_delay,
  referee: Referee,
}
  // A dispute opens as soon as the reports differ, and lasts for as long as they do.
  claim @referee.is_up_to_date(@roster.presence())
  claim @referee.is_awaited(@roster)

  // Players who disagree without a majority are never sent on, whatever is recorded of it.
  claim every method {
    if @referee.is_deadlocked(@roster.presence()) { @turns.last_sealed == old @turns.last_sealed }
  }

  // Nothing ends such a deadlock while two of its sides are still present.
  claim every method { @keeps_deadlock(old self) }

  // Whatever players send, nothing is sealed while a disputed turn has no strict majority.
  claim every method {
    if @lacks_majority() { @turns.last_sealed == old @turns.last_sealed }
  }

  // Every turn that a restore could need is kept, and no more.
  claim @turns.kept.size == @turns.last_sealed - @referee.reports.last_agreed <= 50

  // A restore rests on what the players really reported.
  claim every pub method {
    before Roster.restore(_, restorations, _) {
      every restoration in restorations { (old @referee.reports).is_counted_in(restoration.ballot) }
    }
  }

  // Only the clock changes the delay or seals a turn.
  claim every pub method except [tick] {
    @delay == old @delay and @turns.last_sealed == old @turns.last_sealed
  }

  // `found` names the two players of a search, and an object that their answers differ on.
  claim every pub method {
    before Roster.say_found(_, turn, suspect, witness, id) {
      turn == old @referee.reports.last_agreed + 1
        and any Search.answer(search) returned _ {
          search.suspect == suspect and search.witness == witness and search.differs_at(id)
        }
    }
  }

  // Only `handle` adds a vote, an answer or a command.
  claim every pub method except [handle] { Reports.add never called and Search.answer never called }
  claim every pub method except [handle] {
    before Turns.book(_, _, _, action) { action is :leave }
  }

  // A player is only promised the turn that was just booked for them.
  claim every pub method {
    before Roster.answer_command(_, seat, promised) {
      if promised is some(turn) { last Turns.book(_, seat) returned booked and booked == turn }
    }
  }

  // Apart from a restore, only the turn that was just sealed is sent.
  claim every pub method {
    before Roster.send_turn(_, turn) { last Turns.seal returned sealed and sealed == turn }
  }

  // No mail is taken, except to be sent.
  claim every pub method except [take_mail] { Roster.take_mail never called }

spec fn Game.keeps_deadlock(self, before: Game) -> Bool {
  if before.referee.is_deadlocked(before.roster.presence()) {
    @referee.keeps_votes(before.referee, @roster.presence())
  }
}

spec fn Game.lacks_majority(self) -> Bool {
  @referee.review is some(review)
    and review.dispute is not none
    and every checksum: Checksum { not review.ballot.is_won_by(checksum) }
}

// The delay is the smallest, from 2 to 50, that's enough for every player who is present.
spec fn Game.has_right_delay(self) -> Bool {
  2 <= @delay <= 50
    and (@delay == 50 or @is_enough(@delay))
    and (@delay == 2 or not @is_enough(@delay - 1))
}

spec fn Game.is_enough(self, delay: Int) -> Bool {
  every seat in 0..@links.size {
    if @roster.presence().get(seat) == true {
      every trip in @links[seat].samples { latency.is_in_time(trip, delay, @timing.turn) }
    }
  }
}

// Takes a key for each seat.
pub fn Game.new(keys: [SeatKey], timing: Timing) -> Game {
  players = keys.size
  var game = Game {
    timing,
    roster: Roster.new(players),
    turns: Turns.new(players),
    links: List.filled(players, Link.new()),
    debts: List.filled(players, Debts.new()),
    grace_clocks: List.filled(players, GraceClock {}),
    passes: keys.map(key => Pass.new(key)),
    referee: Referee.new(players),
  }

  for seat in 0..players { game.roster.tell(seat, :start(seat, players, timing.turn)) }
  game.roster.tell_everyone(:delay(game.delay))
  game
}

pub fn Game.keys(self) -> List<SeatKey> { @passes.map(pass => pass.key) }

// How many seats are away, with nobody waiting to take them.
pub fn Game.held_seats(self) -> Int { @roster.seats.states.count(state => state is :away) }

pub fn Game.is_over(self) -> Bool { not @roster.seats.states.has(:present) }

pub fn Game.take_mail(edit self, seat: Seat) -> List<Message> {
  claim result == (old @roster.mail)[seat]
    and @roster.mail == (old @roster.mail).with_item_at(seat, [])

  @roster.take_mail(seat)
}

// Call this once for each turn's length of time.
pub fn Game.tick(edit self, now: MonotonicTime) {
  claim @turns.last_sealed <= old @turns.last_sealed + 1
  claim if @referee.pauses_game() { @turns.last_sealed == old @turns.last_sealed }

  // Turns go on unless the game is paused or 50 are unagreed, and everyone is sent each one.
  claim @turns.last_sealed > old @turns.last_sealed
    or @referee.pauses_game()
    or @turns.kept.size == 50
  claim if @turns.last_sealed > old @turns.last_sealed {
    @turns.kept.last() is some(turn) and every seat in 0..@roster.mail.size {
      if @roster.presence()[seat] { @roster.mail[seat].last() == :turn(turn) }
    }
  }

  // Nobody is sent it twice.
  claim Roster.send_turn.calls.size <= 1

  claim @has_right_delay()
  claim if @delay != old @delay {
    every seat in 0..@roster.mail.size {
      if @roster.presence()[seat] {
        @roster.mail[seat][(old @roster.mail)[seat].size..].has(:delay(@delay))
      }
    }
  }

  @time_out_late_players()
  @end_long_absences()
  @send_pings(now)
  @adjust_delay()
  if @has_room_for_turn() and not @referee.pauses_game() { @seal_turn() }
}

fn Game.has_room_for_turn(self) -> Bool {
  @turns.last_sealed - @referee.reports.last_agreed < max_unagreed_turns
}

pub fn Game.handle(edit self, seat: Seat, request: Request, now: MonotonicTime) {
  require @roster.seats.is_present(seat)

  // A command is booked once, as it was sent, and `queued` names the turn that it got.
  claim if request is :command(seen, text) and seen <= old @turns.last_sealed {
    @answers_command(old self, seat, seen, text)
  }

  claim before Turns.book(_, player, _, action) {
    action is :leave
      or (player == seat
        and request is :command(_, text)
        and action == :command(text)
        and Turns.book never called)
  }

  // Nothing else is booked, apart from the leaving of those who are unstable.
  claim before Turns.book(_, player, _, _) {
    (player == seat and Turns.book never called)
      or (last Review.unstable_player returned some(unstable) and unstable == player)
  }

  // A search only gets what this player said about its own span of the disputed turn.
  claim before Search.answer(search, player, answer) {
    player == seat
      and request is :parts(turn, span, parts)
      and answer == parts
      and span == search.span
      and turn == old @referee.reports.last_agreed + 1
  }

  // A vote is the checksum that this player sent, and counts for the turn that they named.
  claim before Reports.add(reports, voter, checksum) {
    voter == seat
      and request is :sum(turn, sent)
      and sent == checksum
      and turn == reports.next_turn(seat)
  }

  // A report that's due is counted, and nobody is dismissed for it.
  claim if request is :sum(turn, checksum) and (old self).is_due(seat, turn, checksum) {
    Reports.add called and @roster.presence() == (old @roster).presence()
  }

  @obey(seat, request, now) catch departure { @see_off(seat, departure) }
}

// This is the player's next turn to report, and it's sealed. If they were just restored, this is
// their snapshot's checksum.
spec fn Game.is_due(self, seat: Seat, turn: Size, checksum: Checksum) -> Bool {
  turn == @referee.reports.next_turn(seat)
    and turn <= @turns.last_sealed
    and (@referee.reports.expected_from(seat) else checksum) == checksum
}

// A command is refused only if 128 of the player's are waiting. Otherwise it gets the turn that the
// delay says, unless that's sealed or comes before the turn of their last command.
spec fn Game.answers_command(
  self,
  before: Game,
  seat: Seat,
  seen: Size,
  text: Frozen<Text>,
) -> Bool {
  waiting = before.turns.lanes[seat].waiting
  mail = before.roster.mail[seat]
  if waiting.size >= 128 {
    return @turns == before.turns and @roster.mail[seat] == mail + [:refused]
  }

  @roster.mail[seat].last() is some(:queued(turn))
    and turn
      == max(seen + before.delay, max(before.turns.last_sealed + 1, waiting.last()?.turn else 0))
    and @roster.mail[seat] == mail + [:queued(turn)]
    and @turns.lanes[seat].waiting == waiting + [Booking { turn, action: :command(text) }]
}

pub fn Game.wants_snapshot(self, seat: Seat, turn: Size) -> Bool {
  @referee.wants_snapshot(seat, turn)
}

// A player can't be late while their upload is queued, since the server isn't reading from them.
pub fn Game.set_upload_queued(edit self, seat: Seat, is_queued: Bool) {
  @debts[seat].is_upload_queued = is_queued
}

// A snapshot earns time if it was asked for, even if its dispute has ended since.
pub fn Game.begin_upload(edit self, seat: Seat, upload: Upload) {
  if @referee.take_ask(seat, upload.turn) { @debts[seat].begin_transfer(:upload, upload.size) }
}

// Call this when a player has finished sending a snapshot, whether or not it was wanted.
pub fn Game.end_upload(edit self, seat: Seat) {
  @links[seat].excuse_ping()
  if @debts[seat].time_for(:upload) is some(earned) { @grace_clocks[seat].wind_back(earned) }
  @debts[seat].end_transfer(:upload, @owed_by(seat))
}

pub fn Game.take_snapshot(edit self, seat: Seat, turn: Size, snapshot: Snapshot) {
  require @roster.seats.is_present(seat)

  // A snapshot that's late, or that nobody asked for, changes nothing.
  claim if not (old @referee).has_asked(seat, turn) { identical(self, old self) }

  // The one that was asked for restores each odd player and all who are waiting, if it's the
  // majority's. Everyone else only hears who is back.
  claim if (old @referee).is_answered_by(seat, turn, snapshot) {
    every other in 0..@roster.mail.size {
      before = (old @roster.mail)[other]
      is_odd = (old @roster).presence()[other]
        and (old @referee.reports).first_vote(other) != snapshot.checksum
      if is_odd or (old @roster.seats).is_rejoining(other) {
        @roster.presence()[other]
          and adds_restore(before, @roster.mail[other], turn, snapshot, @turns.since(turn))
      } else {
        adds_notices(before, @roster.mail[other])
      }
    }
  }

  // A restore only counts against a player if it was sent to them.
  claim @referee.restores.only_adds(old @referee.restores, [])
    or any Roster.restore(_, sent, _) returned _ {
      @referee.restores.only_adds(old @referee.restores, sent)
    }

  if not @referee.wants_snapshot(seat, turn) { return }
  @debts[seat].settle(:snapshot(turn))
  restorations = @referee.take_snapshot(seat, snapshot, edit @roster, edit @turns)
  if restorations.is_empty() { return }

  @roster.brief(restorations, @delay)
  @roster.restore(restorations, @turns.since(turn))
  for restoration in restorations {
    @debts[restoration.seat].restart_reports()
    @debts[restoration.seat].begin_transfer(:restore, snapshot.bytes.value.size)
  }
}

// Has this key's player wait for a restore, in place of any connection that the seat had. The
// caller has to send the seat's mail to that old connection, and then the answer to the new one.
pub fn Game.rejoin(edit self, key: SeatKey) -> Welcome? {
  // Only the seat's own key is let in, five times at most, and COUNT is that seat's.
  claim if result is some(welcome) {
    pass = (old @passes)[welcome.seat]
    pass.key == key
      and pass.is_issued
      and pass.uses < 5
      and @passes[welcome.seat].uses == pass.uses + 1
      and welcome.commands == pass.commands
      and @roster.seats.is_rejoining(welcome.seat)
  }

  // Any other key disturbs nobody.
  claim if every pass in old @passes { pass.key != key } { identical(self, old self) }

  seat = try @passes.find_where(pass => pass.key == key and pass.is_valid())
  if @roster.seats.is_present(seat) { @see_off(seat, :replaced) }
  if not @roster.seats.is_held(seat) or @is_over() { return none }
  @passes[seat].count_use()
  @roster.begin_rejoin(seat)
  Welcome {
    seat,
    players: @passes.size,
    turn_length: @timing.turn,
    commands: @passes[seat].commands,
  }
}

// Fails if the request costs the player their seat.
fn Game.obey(edit self, seat: Seat, request: Request, now: MonotonicTime) {
  proved require @roster.seats.is_present(seat)

  match request {
    :command(seen, text) => @book_command(seat, seen, text)
    :sum(turn, checksum) => @record_checksum(seat, turn, checksum)
    :parts(turn, span, parts) => {
      @debts[seat].settle(:parts(turn, span))
      @referee.take_parts(seat, turn, span, parts, edit @roster)
      @dismiss_unstable()
    }
    :pong => @record_pong(seat, now)
    :key => @roster.tell(seat, :key(@passes[seat].issue()))
    :leave => fail Departure.left
    :unaffordable => @answer_command(seat, booked: none)
    :malformed => fail Departure.bad_request
  }
}

fn Game.record_pong(edit self, seat: Seat, now: MonotonicTime) {
  is_being_restored = @referee.reports.expected_from(seat) is not none
  if is_being_restored { @links[seat].excuse_ping() }
  if not @links[seat].finish_ping(now) { fail Departure.bad_request }
  @debts[seat].settle(:pong)
}

fn Game.owed_by(self, seat: Seat) -> List<Debt> {
  var owed = @referee.owed_by(seat)
  if @links[seat].awaits_pong() { owed.push(:pong) }
  for turn in @referee.reports.next_turn(seat)..=@turns.last_sealed { owed.push(:checksum(turn)) }
  owed
}

fn Game.send_pings(edit self, now: MonotonicTime) {
  claim identical(@roster.seats, old @roster.seats)

  for seat in @roster.seats.present() {
    if @links[seat].start_ping(now) { @roster.tell(seat, :ping) }
  }
}

fn Game.adjust_delay(edit self) {
  // Commands that are already booked keep their turns.
  claim identical(@turns, old @turns)
  claim @has_right_delay()
  claim if @delay == old @delay {
    @roster == old @roster
  } else {
    told_everyone(old @roster, @roster, :delay(@delay))
  }

  delay =
    latency.delay_for(@roster.seats.present().map(seat => @links[seat].round_trip()), @timing.turn)
  if delay == @delay { return }
  @delay = delay
  @roster.tell_everyone(:delay(delay))
}

fn Game.seal_turn(edit self) {
  proved require not @lacks_majority() and @turns.kept.size < max_unagreed_turns

  // Everyone is sent the very turn that was sealed.
  claim @turns.kept.last() is some(turn) and told_everyone(old @roster, @roster, :turn(turn))

  @roster.send_turn(@turns.seal())
}

// The delay counts from the turn that the player was looking at, and not from when the command
// arrived, so that a fast connection gives no advantage.
fn Game.book_command(edit self, seat: Seat, seen: Size, text: Frozen<Text>) {
  if seen > @turns.last_sealed { fail Departure.bad_request }
  if @turns.lanes[seat].waiting.size >= max_waiting_commands {
    return @answer_command(seat, booked: none)
  }

  @answer_command(seat, booked: @turns.book(seat, seen + @delay, :command(text)))
}

fn Game.answer_command(edit self, seat: Seat, booked: Int?) {
  claim @passes[seat].commands == (old @passes)[seat].commands + 1
  claim @roster.mail[seat]
    == (old @roster.mail)[seat] + if booked is some(turn) { [:queued(turn)] } else { [:refused] }

  @passes[seat].count_command()
  @roster.answer_command(seat, booked)
}

fn Game.record_checksum(edit self, seat: Seat, turn: Size, checksum: Checksum) {
  proved require @roster.seats.is_present(seat)

  if @referee.reports.expected_from(seat) is some(expected) {
    // A report of a later turn was on its way before the player got the snapshot.
    if @referee.reports.next_turn(seat) < turn <= @turns.last_sealed { return }
    if checksum != expected { fail Departure.restore_failed }
    @links[seat].excuse_ping()  // It may be behind the snapshot and the turns since.
    @debts[seat].end_transfer(:restore, @owed_by(seat))
  }

  if turn != @referee.reports.next_turn(seat) or turn > @turns.last_sealed {
    fail Departure.bad_request
  }

  @debts[seat].settle(:checksum(turn))
  @grace_clocks[seat].reset()
  @referee.take_checksum(seat, checksum, edit @roster, edit @turns)
}
