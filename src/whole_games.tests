// Bots play whole games over links that lag. Their states are corrupted, and some walk out, freeze
// or lie. The rules in NOTES.md are checked against the bytes that they get, and nothing inside the
// hub.
import shared_state { Tx }
import ./bot { Bot, Command, Frame, World, number, object_ids, world_in }
import ./game { Timing }
import ./hub { ClientId, Hub }
import ./output { bytes_of }
import ./request { Join, PlayerCount, Upload }
import ./snapshot { Snapshot }

type Who = Int where 0 <= it < 16  // It wraps around in a smaller game.
type Object = Int where 0 <= it < 3

// In `lag`, time passes while one player's link carries nothing. `run` is time enough for a search.
type Act = command | corrupt(Object) | read | write | lag | leave | freeze | lie | upload_late
type Step = tick | run | act(Who, Act)

type Party {
  hub: Hub,
  tx: Tx = Tx.for_test(),
  now: MonotonicTime,
  bots: List<Bot>,
  ids: List<ClientId> = [],
  log: List<Frame> = [],  // each turn as the first bot to get it saw it
  patience: Int,          // in ticks
  steps: Int = 0,
  ticks: Int = 0,
}

fn Party.new(players: PlayerCount, patience: Int) -> Party {
  var party = Party {
    hub: Hub.new(Timing { turn: 100ms, patience: 100ms * patience, hold: 2m }),
    patience,
    now: Clock.monotonic(),
    bots: List.filled(players, Bot {}),
  }

  for _ in 0..players {
    id = party.hub.join(edit party.tx, Join { name: "party", players }) else panic("wrong size")
    party.ids.push(id)
  }

  party
}

fn Party.step(edit self, step: Step) {
  @steps += 1
  match step {
    :tick => @tick()
    :run => @play(9, none)
    :act(who, act) => @act(who % @bots.size, act)
  }
}

fn Party.act(edit self, who: Int, act: Act) {
  match act {
    :command => @bots[who].command(" Command  {@steps} é ")
    :corrupt(object) => {
      @bots[who].world[object] += 1
      @bots[who].was_corrupted = true
    }
    :read => @read(who)
    :write => @write(who)
    :lag => @play(4, who)
    :leave => @leave(who)
    :freeze => @bots[who].is_frozen = true
    :lie => @bots[who].is_liar = true
    :upload_late => @bots[who].upload_late()
  }
}

fn Party.play(edit self, ticks: Int, lagging: Int?) {
  for _ in 0..ticks {
    @tick()
    for who in 0..@bots.size {
      if who == lagging or @bots[who].is_frozen { continue }
      @read(who)
      @write(who)
      edit bot = @bots[who]
      bot.caught_up_at = if bot.move_snapshots() { bot.caught_up_at + 1 } else { @ticks }
    }
  }
}

fn Party.tick(edit self) {
  @now += 100ms
  for room in @hub.room_ids() { @hub.tick(edit @tx, room, @now) }
  @ticks += 1
  @send_all_mail()
}

fn Party.send_all_mail(edit self) {
  for who in 0..@bots.size {
    @send_mail(who)
    if @bots[who].has_left { continue }
    if @bots[who].incoming.last()?.line == "bye timeout" { @time_out(who) }
    if @bots[who].incoming.last()?.line == "bye unstable" { @dismiss_unstable(who) }
  }
}

fn Party.time_out(edit self, who: Int) {
  expect @ticks - @bots[who].caught_up_at > @patience
  @write(who)  // Whatever was on its way arrives too late.
  @leave(who)
}

fn Party.dismiss_unstable(edit self, who: Int) {
  turn = @bots[who].disputed
  expect @bots[who].restores_before(turn) >= 3
  expect @bots.any(witness => not witness.has_left and @outvotes(witness.history[turn], who, turn))
  @leave(who)
}

// This bot had another state after `turn`, and `world` was that of more bots than remain against
// it.
fn Party.outvotes(self, world: World, who: Int, turn: Int) -> Bool {
  @bots[who].history[turn] != world
    and @bots.count(other => other.history.get(turn) == world)
      > @bots.count(other => not other.has_left and other.history[turn] != world)
}

// Puts a bot's mail on its link.
fn Party.send_mail(edit self, who: Int) {
  if @bots[who].has_left { return }
  for mail in @hub.take_mail(@ids[who]) {
    encoded = bytes_of([mail])
    (line, body) = encoded.cut('\n')
    var frame = Frame { line: line.utf8_lossy(), body: body else panic("a line has no end") }
    if mail is :diverged(turn) { @bots[who].disputed = turn }
    if mail is :restore(restoration) {
      expect @bots[who].restores_before(restoration.ballot.turn) < 3
      @bots[who].restored_to.push(restoration.ballot.turn)
      frame.ticks_left = @bots[who].transfer_ticks()
    }

    _ = @bots[who].sent_at.get_or_insert(frame.line, @ticks)
    @bots[who].incoming.push(frame)
  }
}

fn Party.read(edit self, who: Int) {
  @send_all_mail()
  if @bots[who].has_left or @bots[who].is_frozen { return }
  while @bots[who].incoming.first()?.ticks_left == 0 {
    frame = @bots[who].incoming.remove(0)
    @check(who, frame)
    @bots[who].hear(frame)
  }
}

fn Party.write(edit self, who: Int) {
  if @bots[who].has_left or @bots[who].is_frozen { return }
  while @bots[who].outgoing.first() is some(frame) {
    if request.parse_upload(frame.line) is some(upload) {
      if not @bots[who].is_uploading { _ = @hub.begin_upload(@ids[who], upload) }
      @bots[who].is_uploading = frame.ticks_left > 0
      if frame.ticks_left > 0 { return }
      @hub.finish_upload(edit @tx, @ids[who], upload.turn, Snapshot.new(frame.body))
      expect @hub.upload_bytes == 0 or @bots.any(bot => bot.is_uploading and not bot.has_left)
    } else {
      parsed = request.parse(frame.line) else panic("{frame.line} wasn't understood")
      @hub.handle(edit @tx, @ids[who], parsed, @now)
    }

    _ = @bots[who].outgoing.remove(0)
  }
}

fn Party.leave(edit self, who: Int) {
  if @bots[who].has_left { return }
  @hub.disconnect(edit @tx, @ids[who])
  @bots[who].has_left = true
}

fn Party.check(edit self, who: Int, frame: Frame) {
  (kind, rest) = frame.line.cut(' ')
  if kind == "bye" {
    panic("a player was dismissed for no good reason: {frame.line}")
  }

  numbers = (rest else "").words().map(word => number(word))
  me = @bots[who]
  match (kind, numbers[..]) {
    ("turn", [turn, count]) => {
      expect turn == me.turn() + 1
        and not me.is_paused
        and frame.body.count(c => c == '\n') == count
      if turn > @log.size { @log.push(frame) }
      expect @log[turn - 1] == frame
    }
    ("queued", [turn]) => {
      earliest = max(me.turn() + 1, me.promised.last()?.turn else 0)
      expect turn == max(me.unanswered[0].turn + me.delay, earliest)
    }
    ("agreed", [turn]) => {
      expect turn == me.agreed + 1
      expect @bots.all(other => other.has_left or other.history[turn] == me.history[turn])
    }

    // The suspect hears this before any restore, so its state is still the one that was searched.
    ("found", [turn, suspect, witness, id]) if suspect == who => {
      theirs = @bots[witness].history[turn]
      object = object_ids.find(id) else panic("there's no such object")
      expect me.history[turn][object] != theirs[object]
      expect me.history[turn][..object] == theirs[..object]
    }
    ("not-found", [_, suspect, witness]) =>
      expect @bots[suspect].has_left or @bots[witness].has_left
    ("probe", [turn, _, _]) | ("upload", [turn]) => expect turn > me.agreed
    ("restore", [turn, size]) => {
      expect size == frame.body.size and not me.is_paused
      expect @outvotes(world_in(frame.body), who, turn)
    }
    else => {}
  }
}

fn Party.commands_played(self, who: Int) -> List<Command> {
  var played = List<Command>()
  for i, frame in @log {
    for line in frame.body.utf8_lossy().lines() {
      if line.strip_prefix("do {who} ") is some(text) { played.push(Command { turn: i + 1, text }) }
    }
  }

  played
}

fn Party.departures_played(self, who: Int) -> Int {
  @log.sum(frame => frame.body.utf8_lossy().count("left {who}\n"))
}

// Plays the steps, and then leaves time for the longest delay, every timeout and every repair.
fn Party.finish(edit self, steps: [Step]) {
  for step in steps { @step(step) }
  transfers = 2 * @bots.size * (@bots.map(bot => bot.transfer_ticks()).max() else 0)
  @play(60 + 15 * @bots.size + 45 * @bots.count(bot => bot.is_frozen) + transfers, none)

  for who, bot in @bots {
    if bot.has_left { continue }
    expect not bot.is_frozen and bot.unanswered.is_empty()
    expect @commands_played(who) == bot.promised.filter(command => command.turn <= bot.turn())
    if bot.is_paused {
      @check_pause(bot)
    } else {
      expect bot.promised.all(command => command.turn <= bot.turn())
      expect bot.agreed >= bot.turn() - 1
      expect @bots.all(other => other.has_left or other.world == bot.world)
      for seat, other in @bots {
        expect @departures_played(seat) == if other.has_left { 1 } else { 0 }
      }
    }
  }

  for who in 0..@bots.size { @leave(who) }
  expect @hub.client_count() == 0 and @hub.room_ids().is_empty()
}

// A pause is over a real difference, and this bot couldn't have ended it.
fn Party.check_pause(self, bot: Bot) {
  turn = bot.agreed + 1
  present = @bots.filter(other => not other.has_left)
  allies = present.count(other => other.history[turn] == bot.history[turn])
  expect allies < present.size
  expect bot.is_liar or 2 * allies <= @bots.size
  expect @bots.any(other => other.has_left or other.is_liar)
    or 2 * @bots.count(other => other.was_corrupted) >= @bots.size
}

test "whatever happens in a game, its rules hold" (
  players: PlayerCount,
  steps: List<Step>,
  may_leave: Bool,
) {
  set_time_limit(120s)
  var party = Party.new(players, patience: 1_000_000)
  party.finish(
    steps.filter(
      step => step is not :act(_, :freeze) and (may_leave or step is not :act(_, :leave))
    )
  )
}

test "the rules hold as slow players are dismissed" (players: PlayerCount, steps: List<Step>) {
  set_time_limit(120s)
  var party = Party.new(players, patience: 10)
  party.finish(steps)
}

// Few generated steps lead as far as an upload, so these games begin in the middle of a repair.
test "the rules hold whatever happens during a repair" (
  players: PlayerCount,
  odd: Who,
  ticks: Who,
  steps: List<Step>,
) {
  set_time_limit(120s)
  var party = Party.new(players, patience: 30)
  party.step(:act(odd, :corrupt(1)))
  party.play(ticks % 11, none)
  party.finish(steps)
}

type Gap = Int where 1 <= it <= 50

// Two of the bots go wrong four times, with these gaps. The steps begin during the first one's last
// repair.
test "the rules hold when copies keep going wrong" (
  players: PlayerCount,
  faulty: [(Who, [Gap; 4]); 2],
  in_step: Bool,
  ticks: Who,
  steps: List<Step>,
) {
  set_time_limit(120s)
  var party = Party.new(players, patience: 30)
  for (who, own_gaps) in faulty {
    gaps = if in_step { faulty[0].1 } else { own_gaps }
    party.bots[who % players].faulty_turns = List.filled_by(4, i => gaps[..i + 1].sum())
  }

  party.play(faulty[0].1.sum() + ticks, none)
  party.finish(steps + List.filled(25, Step.run))
}

type SnapshotSize = Int where 32 <= it <= 200_000

// `time_out` doesn't hold the time that a bot spends on a snapshot against it. The games begin just
// before an upload or a restore, or during one.
test "nobody is timed out because of a snapshot that moves at 64 KiB a second" (
  snapshot_size: SnapshotSize,
  is_slow: [Bool; 5],
  odd: Who,
  ticks: Who,
  steps: List<Step>,
) {
  set_time_limit(120s)
  var party = Party.new(5, patience: 5)
  for who in 0..5 {
    party.bots[who] = Bot { snapshot_size, speed: if is_slow[who] { 64 << 10 } else { none } }
  }

  party.step(:act(odd, :corrupt(1)))
  party.play(8 + 2 * ticks, none)
  party.finish(steps)
}

test "a suspect's time starts again when a new witness restarts the search" {
  var party = Party.new(3, patience: 30)
  party.step(:act(0, :corrupt(1)))
  party.play(2, none)
  party.finish([:act(1, :leave), :act(0, :freeze)])
}

test "only a wanted upload takes memory, and a donor who leaves partway gives it back" {
  var party = Party.new(3, patience: 30)
  party.step(:act(2, :corrupt(1)))
  party.play(9, none)
  upload = Upload { turn: 1, size: 100 }
  expect not party.hub.begin_upload(party.ids[1], upload)
  expect party.hub.begin_upload(party.ids[0], upload)
  expect party.hub.upload_bytes == 100
  party.leave(0)
  expect party.hub.upload_bytes == 0
  party.finish([])
}

// Three players have a patience of 1 s. Seat 2 diverged at turn 10, and seat 0 has just been asked.
fn Party.asked_to_upload(snapshot_size: Size, speeds: [Size?]) -> Party {
  var party = Party.new(3, patience: 10)
  for who, speed in speeds { party.bots[who] = Bot { snapshot_size, speed } }
  party.diverge(2, turn: 10)
  _ = party.play_until(0, "upload 10")
  party
}

fn Party.diverge(edit self, who: Int, turn: Int, object: Object = 1) {
  while @bots[who].turn() < turn - 1 { @play(1, none) }
  @act(who, :corrupt(object))
}

// Plays until the server has sent a bot this line, and returns how many ticks that took.
fn Party.play_until(edit self, who: Int, line: Str) -> Int {
  began = @ticks
  while not @was_sent(who, line) {
    expect @ticks < began + 3000
    @play(1, none)
  }

  @ticks - began
}

fn Party.was_sent(self, who: Int, line: Str) -> Bool { @bots[who].sent_at.has(line) }

test "a snapshot of 256 KiB may take 2 s to upload or to download" {
  slow: Size? = 128 << 10
  var party = Party.asked_to_upload(262_144, each([slow, none, none], [none, none, slow]))
  expect 20 <= party.play_until(0, "agreed 10") <= 23
  party.play(60, none)
  expect party.was_sent(2, "restore 10 262144")
  for who in 0..3 {
    expect party.was_sent(who, "agreed 10") and not party.bots[who].has_left
  }
}

test "a donor who stops partway has 1 s, and another for each 64 KiB, rounded up" {
  (size, seconds) = each((32, 2), (65_536, 2), (65_537, 3), (262_144, 5))
  var party = Party.asked_to_upload(size, [1, none, none])
  party.play(1, none)
  party.act(0, :freeze)
  _ = party.play_until(0, "bye timeout")
  expect party.ticks - party.bots[0].sent_at["upload 10"] == 10 * seconds
  expect party.was_sent(1, "upload 10")
}

test "a player who never loads their restore has just as long" {
  var party = Party.asked_to_upload(262_144, [none, none, 1])
  party.act(2, :freeze)
  _ = party.play_until(2, "bye timeout")
  first_tick = party.bots[2].sent_at["restore 10 262144"] + 1  // It was sent between two ticks.
  expect party.ticks - first_tick == 50
}

test "a snapshot earns nothing for what's asked after it, or by being sent twice" {
  var party = Party.asked_to_upload(262_144, [none, none, none])
  party.play(2, none)
  who = each(0, 2)
  _ = party.hub.begin_upload(party.ids[who], Upload { turn: 10, size: 262_144 })
  party.act(who, :freeze)
  expect party.play_until(who, "bye timeout") == 12
}

test "an upload earns its time even if the odd player has left before it begins" {
  var party = Party.new(3, patience: 10)
  party.bots = List.filled(3, Bot { snapshot_size: 262_144, speed: 64 << 10 })
  party.diverge(2, turn: 10)
  party.play(9, none)
  party.leave(2)
  party.read(0)
  expect party.was_sent(0, "upload 10") and party.was_sent(0, "agreed 10")
  expect not party.bots[0].is_uploading
  party.finish([])
  expect not party.was_sent(0, "bye timeout")
}

test "a snapshot that wasn't asked for earns no time" {
  var party = Party.new(3, patience: 10)
  party.play(10, none)
  _ = party.hub.begin_upload(party.ids[0], Upload { turn: 10, size: 262_144 })
  party.act(0, :freeze)
  expect party.play_until(0, "bye timeout") == 12
}

// Seat 2 of three goes wrong in these turns, and has been restored to the first three.
fn Party.after_three_restores(faulty_turns: [Int]) -> Party {
  var party = Party.new(3, patience: 10)
  party.bots[2].faulty_turns = faulty_turns
  for turn in faulty_turns[..3] { _ = party.play_until(2, "restore {turn} 32") }
  party
}

test "a copy that keeps going wrong is searched a fourth time, and then dismissed" {
  var party = Party.after_three_restores([10, 11, 12, 13])
  party.play(20, none)
  for who in 0..3 {
    expect party.was_sent(who, "diverged 13") and party.was_sent(who, "found 13 2 0 77")
    expect not party.was_sent(who, "upload 13")
  }

  expect party.was_sent(2, "bye unstable") and party.departures_played(2) == 1
  for who in 0..2 {
    expect party.was_sent(who, "gone 2") and party.was_sent(who, "agreed 13")
  }
}

test "a restore counts against a player for 100 turns" {
  (turn, outcome) = each((110, "bye unstable"), (111, "restore 111 32"))
  var party = Party.after_three_restores([10, 20, 30, turn])
  _ = party.play_until(0, "agreed {turn}")
  expect party.was_sent(2, outcome)
}

test "nobody is unstable without a majority against them" {
  var party = Party.after_three_restores([10, 20, 30, 40])
  party.diverge(1, turn: 40, object: 0)
  party.play(60, none)
  for who in 0..3 {
    expect party.was_sent(who, "paused 40") and not party.bots[who].has_left
  }
}
