// Bots play whole games over links that lag. Their states are corrupted, and some walk out, freeze
// or lie. The rules in NOTES.md are checked against the bytes that they get, and nothing inside the
// hub.
import shared_state { Tx }
import ./bot { Bot, Command, Frame, World, number, object_ids, world_in }
import ./game { Timing }
import ./hub { ClientId, Hub }
import ./outbox { messages_in }
import ./output { bytes_of }
import ./request { Join, PlayerCount }
import ./snapshot { Snapshot }

pub type Who = Int where 0 <= it < 16  // It wraps around in a smaller game.
pub type Object = Int where 0 <= it < 3

// In `lag`, time passes while one player's link carries nothing. `run` is time enough for a search.
pub type Act = command | corrupt(Object) | read | write | lag | leave | freeze | lie | upload_late
pub type Step = tick | run | act(Who, Act)

pub data Party {
  hub: Hub,
  tx: Tx = Tx.for_test(),
  now: MonotonicTime,
  bots: List<Bot>,
  ids: List<ClientId> = [],
  log: List<Frame> = [],  // each turn as the first bot to get it saw it
  patience: Int,          // in ticks
  grace: Int,             // in ticks
  hold: Duration,
  steps: Int = 0,
  ticks: Int = 0,
}

pub fn Party.new(
  players: PlayerCount,
  patience: Int,
  hold: Duration = 2m,
  grace: Int = 20,
) -> Party {
  var party = Party {
    hub: Hub.new(Timing { turn: 100ms, patience: 100ms * patience, grace: 100ms * grace, hold }),
    patience,
    grace,
    hold,
    now: Clock.monotonic(),
    bots: List.filled(players, Bot {}),
  }

  for _ in 0..players {
    id = party.hub.join(edit party.tx, Join { name: "party", players }) else panic("wrong size")
    party.ids.push(id)
  }

  party
}

pub fn Party.with_keys(
  players: PlayerCount,
  patience: Int = 300,
  hold: Duration = 2m,
  grace: Int = 20,
) -> Party {
  var party = Party.new(players, patience, hold, grace)
  for who in 0..players {
    party.bots[who].say("key")
    party.write(who)
    party.read(who)
  }

  party
}

pub fn Party.step(edit self, step: Step) {
  @steps += 1
  match step {
    :tick => @tick()
    :run => @play(9, none)
    :act(who, act) => @act(who % @bots.size, act)
  }
}

pub fn Party.act(edit self, who: Int, act: Act) {
  match act {
    :command => @bots[who].command(" Command  {@steps} é ")
    :corrupt(object) => {
      @bots[who].world[object] += 1
      @bots[who].was_corrupted = true
    }
    :read => @read(who)
    :write => @write(who)
    :lag => @play(4, who)
    :leave => @leave(who)
    :freeze => @bots[who].is_frozen = true
    :lie => @bots[who].is_liar = true
    :upload_late => @bots[who].upload_late()
  }
}

pub fn Party.play(edit self, ticks: Int, lagging: Int?) {
  for _ in 0..ticks {
    @tick()
    for who in 0..@bots.size {
      if who == lagging or @bots[who].is_frozen { continue }
      @read(who)
      @write(who)
      edit bot = @bots[who]
      if bot.move_snapshots() {
        bot.caught_up_at += 1
      } else if not bot.ignores_pings {
        bot.caught_up_at = @ticks
      }
    }
  }
}

fn Party.tick(edit self) {
  @now += 100ms
  for room in @hub.room_ids() { @hub.tick(edit @tx, room, @now) }
  @ticks += 1
  @send_all_mail()
}

fn Party.send_all_mail(edit self) {
  for who in 0..@bots.size {
    @send_mail(who)
    if @bots[who].presence is :rejoining
        and @bots[who].incoming.last()?.line is some(line)
        and line.starts_with("bye") {
      expect line == "bye no-seat" or (line == "bye no-snapshot" and @bots.any(bot => bot.is_liar))
      @leave(who)
    }

    if not @bots[who].is_present() { continue }
    if @bots[who].incoming.last()?.line == "bye timeout" { @time_out(who) }
    if @bots[who].incoming.last()?.line == "bye unstable" { @dismiss_unstable(who) }
  }
}

fn Party.time_out(edit self, who: Int) {
  if @ticks - @bots[who].caught_up_at <= @patience { @check_grace(who) }
  @write(who)  // Whatever was on its way arrives too late.
  @leave(who)
}

// The game has stood still for all of the grace while this bot was behind, and it can come back.
fn Party.check_grace(self, who: Int) {
  bot = @bots[who]
  expect not bot.key.is_empty() and bot.rejoins < 5 and @hold > 0s
  expect not @hub.room_ids().is_empty()
  expect @ticks - bot.caught_up_at > @grace

  newest = bot.lines.last_where(line => line.starts_with("turn ")) else panic("no turn was sent")
  agreed = bot.lines.filter_map(line => number(try line.strip_prefix("agreed "))).last() else 0
  expect newest.starts_with("turn {max(agreed, bot.rejoined_at - 1) + 50} ")
  expect @ticks - bot.sent_at[newest] >= @grace
}

fn Party.dismiss_unstable(edit self, who: Int) {
  turn = @bots[who].disputed
  expect @bots[who].restores_before(turn) >= 3
  expect @bots.any(witness => witness.is_present() and @outvotes(witness.history[turn], who, turn))
  @leave(who)
}

// This bot had another state after `turn`, and `world` was that of more bots than remain against
// it.
fn Party.outvotes(self, world: World, who: Int, turn: Int) -> Bool {
  @bots[who].history[turn] != world
    and @bots.count(other => other.history.get(turn) == world)
      > @bots.count(other => other.is_present() and other.history[turn] != world)
}

// Puts a bot's mail on its link.
fn Party.send_mail(edit self, who: Int) {
  if not @is_connected(who) { return }
  for mail in messages_in(@hub.take_mail(@ids[who])) {
    encoded = bytes_of([mail])
    (line, body) = encoded.cut('\n')
    var frame = Frame { line: line.utf8_lossy(), body: body else panic("a line has no end") }
    if mail is :diverged(turn) { @bots[who].disputed = turn }
    if mail is :restore(restoration) {
      @note_restore(who, restoration.ballot.turn, world_in(frame.body))
      frame.ticks_left = @bots[who].transfer_ticks()
    }

    _ = @bots[who].sent_at.get_or_insert(frame.line, @ticks)
    @bots[who].lines.push(frame.line)
    @bots[who].incoming.push(frame)
  }
}

fn Party.is_connected(self, who: Int) -> Bool { @bots[who].presence is not :absent }

fn Party.note_restore(edit self, who: Int, turn: Int, world: World) {
  if @bots[who].is_present() {
    expect @bots[who].restores_before(turn) < 3
    return @bots[who].restored_to.push(turn)
  }

  expect @bots.count(other => other.history.get(turn) == world)
    > @bots.count(other => other.is_present() and other.history[turn] != world)
  donor = @bots.first_where(other => other.is_present() and other.history[turn] == world)
    else panic("nobody who is present has this state")
  @bots[who].come_back(copy donor.history[..turn + 1])
  @bots[who].caught_up_at = @ticks
  @bots[who].rejoined_at = turn
}

// Sends a bot's key on a new connection, and returns whether that got it a seat.
pub fn Party.rejoin(edit self, who: Int) -> Bool {
  @send_all_mail()
  key = request.parse_rejoin("rejoin {@bots[who].key}") else panic("the bot has no key")
  answer = @hub.rejoin(edit @tx, key)
  if @bots[who].rejoins == 5 {
    expect answer is none
    return false
  }

  if @is_connected(who) {
    for mail in messages_in(@hub.take_mail(@ids[who])) {
      @bots[who].lines.push(bytes_of([mail]).utf8_lossy().trim())
    }

    expect @bots[who].lines.last() == "bye replaced" or answer is none
    @write(who)  // Whatever was on its way arrives too late.
    @leave(who)
  }

  @ids[who] = answer else return false
  edit bot = @bots[who]
  bot.lose_link()
  bot.presence = :rejoining
  bot.rejoins += 1
  expect bytes_of(messages_in(@hub.take_mail(@ids[who])))
    == "rejoining {who} {@bots.size} 100 {@bots[who].answers}\n"
  true
}

pub fn Party.read(edit self, who: Int) {
  @send_all_mail()
  if not @bots[who].is_present() or @bots[who].is_frozen { return }
  while @bots[who].incoming.first()?.ticks_left == 0 {
    frame = @bots[who].incoming.remove(0)
    @check(who, frame)
    @bots[who].hear(frame)
  }
}

pub fn Party.write(edit self, who: Int) {
  if not @bots[who].is_present() or @bots[who].is_frozen { return }
  while @bots[who].outgoing.first() is some(frame) {
    if request.parse_upload(frame.line) is some(upload) {
      if not @bots[who].is_uploading { _ = @hub.begin_upload(@ids[who], upload) }
      @bots[who].is_uploading = frame.ticks_left > 0
      if frame.ticks_left > 0 { return }
      @hub.finish_upload(edit @tx, @ids[who], upload.turn, Snapshot.new(frame.body))
      expect @hub.uploads.bytes() == 0 or @bots.any(bot => bot.is_uploading and bot.is_present())
    } else {
      parsed = request.parse(frame.line) else panic("{frame.line} wasn't understood")
      @hub.handle(edit @tx, @ids[who], parsed, @now)
    }

    _ = @bots[who].outgoing.remove(0)
  }
}

pub fn Party.leave(edit self, who: Int) {
  // It's judged by who was there when it was sent.
  for other in 0..@bots.size { @send_mail(other) }
  if not @is_connected(who) { return }
  @hub.disconnect(edit @tx, @ids[who])
  @bots[who].presence = :absent
  @bots[who].was_absent = true
}

fn Party.check(edit self, who: Int, frame: Frame) {
  (kind, rest) = frame.line.cut(' ')
  if kind == "bye" {
    panic("a player was dismissed for no good reason: {frame.line}")
  }

  if kind == "key" { return }
  numbers = (rest else "").words().map(word => number(word))
  me = @bots[who]
  match (kind, numbers[..]) {
    ("turn", [turn, count]) => {
      expect turn == me.turn() + 1
        and not me.is_paused
        and frame.body.count(c => c == '\n') == count
      if turn > @log.size { @log.push(frame) }
      expect @log[turn - 1] == frame
    }
    ("queued", [turn]) => {
      earliest = max(me.turn() + 1, me.promised.last()?.turn else 0)
      expect turn == max(me.unanswered[0].turn + me.delay, earliest)
    }
    ("agreed", [turn]) => {
      expect turn == me.agreed + 1
      expect @bots.all(other => not other.is_present() or other.history[turn] == me.history[turn])
    }

    // The suspect hears this before any restore, so its state is still the one that was searched.
    ("found", [turn, suspect, witness, id]) if suspect == who => {
      theirs = @bots[witness].history[turn]
      object = object_ids.find(id) else panic("there's no such object")
      expect me.history[turn][object] != theirs[object]
      expect me.history[turn][..object] == theirs[..object]
    }
    ("not-found", [_, suspect, witness]) =>
      expect @bots[suspect].was_absent or @bots[witness].was_absent
    ("probe", [turn, _, _]) | ("upload", [turn]) => expect turn > me.agreed
    ("restore", [turn, size]) => {
      expect size == frame.body.size and not me.is_paused
      expect turn == me.rejoined_at or @outvotes(world_in(frame.body), who, turn)
    }
    ("away", [seat]) => expect not me.absent.has(seat)
    ("back", [seat]) => expect me.absent.get(seat) == "away"
    ("gone", [seat]) => expect me.absent.get(seat) != "gone"
    else => {}
  }
}

pub fn Party.commands_played(self, who: Int) -> List<Command> {
  var played = List<Command>()
  for i, frame in @log {
    for line in frame.body.utf8_lossy().lines() {
      if line.strip_prefix("do {who} ") is some(text) { played.push(Command { turn: i + 1, text }) }
    }
  }

  played
}

pub fn Party.departures_played(self, who: Int) -> Int {
  @log.sum(frame => frame.body.utf8_lossy().count("left {who}\n"))
}

// Plays the steps, and then leaves time for the longest delay, every timeout and every repair.
pub fn Party.finish(edit self, steps: [Step]) {
  for step in steps { @step(step) }
  transfers = 2 * @bots.size * (@bots.map(bot => bot.transfer_ticks()).max() else 0)
  @play(60 + 15 * @bots.size + 45 * @bots.count(bot => bot.is_frozen) + transfers, none)

  for who, bot in @bots {
    if not bot.is_present() { continue }
    expect not bot.is_frozen and bot.unanswered.is_empty()
    expect @commands_played(who) == bot.promised.filter(command => command.turn <= bot.turn())
    if bot.is_paused {
      @check_pause(bot)
    } else {
      expect bot.promised.all(command => command.turn <= bot.turn())
      expect bot.agreed >= bot.turn() - 1
      expect @bots.all(other => not other.is_present() or other.world == bot.world)
      for seat, other in @bots {
        expect other.presence is not :rejoining and bot.absent.has(seat) != other.is_present()
        is_held = bot.absent.get(seat) == "away"
        expect not is_held or (@hold > 1s and not other.key.is_empty())
        expect @departures_played(seat)
          == if not other.is_present() and not is_held { 1 } else { 0 }
      }
    }
  }

  for who in 0..@bots.size { @leave(who) }
  expect @hub.client_count() == 0 and @hub.room_ids().is_empty() and @hub.held_seats == 0
}

// A pause is over a real difference, and this bot couldn't have ended it.
fn Party.check_pause(self, bot: Bot) {
  turn = bot.agreed + 1
  present = @bots.filter(other => other.is_present())
  allies = present.count(other => other.history[turn] == bot.history[turn])
  expect allies < present.size
  expect bot.is_liar or 2 * allies <= @bots.size
  expect @bots.any(other => other.was_absent or other.is_liar)
    or 2 * @bots.count(other => other.was_corrupted) >= @bots.size
}

pub fn Party.diverge(edit self, who: Int, turn: Int, object: Object = 1) {
  while @bots[who].turn() < turn - 1 { @play(1, none) }
  @act(who, :corrupt(object))
}

// Plays until the server has sent a bot this line, and returns how many ticks that took.
pub fn Party.play_until(edit self, who: Int, line: Str) -> Int {
  began = @ticks
  while not @was_sent(who, line) {
    expect @ticks < began + 3000
    @play(1, none)
  }

  @ticks - began
}

pub fn Party.was_sent(self, who: Int, line: Str) -> Bool { @bots[who].sent_at.has(line) }
