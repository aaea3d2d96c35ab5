// Bots play whole games over links that lag, while their states are corrupted and some walk out.
// The rules in NOTES.md are checked against the bytes that the bots get, and nothing inside the
// hub.
import shared_state { Tx }
import ./bot { Bot, Command, Frame, number, object_ids, world_in }
import ./game { Timing }
import ./hub { ClientId, Hub }
import ./request { Join }
import ./snapshot { Snapshot }

const players = 5

type Who = Int where 0 <= it < players
type Object = Int where 0 <= it < 3

// In `lag`, time passes while one player's link carries nothing.
type Step =
  | tick
  | command(Who)
  | corrupt(Who, Object)
  | read(Who)
  | write(Who)
  | lag(Who)
  | leave(Who)

type Party {
  hub: Hub,
  tx: Tx = Tx.for_test(),
  now: MonotonicTime,
  bots: List<Bot>,
  ids: List<ClientId> = [],
  log: List<Frame> = [],  // each turn as the first bot to get it saw it
  steps: Int = 0,
}

fn Party.new() -> Party {
  var party = Party {
    hub: Hub.new(Timing { turn: 100ms, patience: 24h }),
    now: Clock.monotonic(),
    bots: List.filled(players, Bot {}),
  }

  for _ in 0..players {
    id = party.hub.join(edit party.tx, Join { name: "party", players }) else panic("wrong size")
    party.ids.push(id)
  }

  party
}

fn Party.step(edit self, step: Step) {
  @steps += 1
  match step {
    :tick => @tick()
    :lag(who) => @play(4, who)
    :command(who) => @bots[who].command(" Command  {@steps} é ")
    :corrupt(who, object) => {
      @bots[who].world[object] += 1
      @bots[who].was_corrupted = true
    }
    :read(who) => @read(who)
    :write(who) => @write(who)
    :leave(who) => @leave(who)
  }
}

fn Party.play(edit self, ticks: Int, lagging: Int?) {
  for _ in 0..ticks {
    @tick()
    for who in 0..@bots.size {
      if who == lagging { continue }
      @read(who)
      @write(who)
    }
  }
}

fn Party.tick(edit self) {
  @now += 100ms
  for room in @hub.room_ids() { @hub.tick(edit @tx, room, @now) }
}

// Puts a bot's mail on its link.
fn Party.send_mail(edit self, who: Int) {
  if @bots[who].has_left { return }
  for mail in @hub.take_mail(@ids[who]) {
    encoded = mail.encode()
    (line, body) = encoded.cut('\n')
    frame = Frame { line: line.utf8_lossy(), body: body else panic("a line has no end") }
    @bots[who].incoming.push(frame)
  }
}

fn Party.read(edit self, who: Int) {
  @send_mail(who)
  if @bots[who].has_left { return }
  for frame in replace(edit @bots[who].incoming, []) {
    @check(who, frame)
    @bots[who].hear(frame)
  }
}

fn Party.write(edit self, who: Int) {
  if @bots[who].has_left { return }
  for frame in replace(edit @bots[who].outgoing, []) {
    if request.parse_upload(frame.line) is some(upload) {
      @hub.finish_upload(edit @tx, @ids[who], upload.turn, Snapshot.new(frame.body))
    } else {
      parsed = request.parse(frame.line) else panic("{frame.line} wasn't understood")
      @hub.handle(edit @tx, @ids[who], parsed, @now)
    }
  }
}

fn Party.leave(edit self, who: Int) {
  if @bots[who].has_left { return }
  @hub.disconnect(edit @tx, @ids[who])
  @bots[who].has_left = true
}

fn Party.check(edit self, who: Int, frame: Frame) {
  (kind, rest) = frame.line.cut(' ')
  if kind == "bye" { panic("an honest player was dismissed: {frame.line}") }
  numbers = (rest else "").words().map(word => number(word))
  me = @bots[who]
  match (kind, numbers[..]) {
    ("turn", [turn, count]) => {
      expect turn == me.turn() + 1
        and not me.is_paused
        and frame.body.count(c => c == '\n') == count
      if turn > @log.size { @log.push(frame) }
      expect @log[turn - 1] == frame
    }
    ("queued", [turn]) => {
      earliest = max(me.turn() + 1, me.promised.last()?.turn else 0)
      expect turn == max(me.unanswered[0].turn + me.delay, earliest)
    }
    ("agreed", [turn]) => {
      expect turn == me.agreed + 1
      expect @bots.all(other => other.has_left or other.history[turn] == me.history[turn])
    }

    // The suspect hears this before any restore, so its state is still the one that was searched.
    ("found", [turn, suspect, witness, id]) if suspect == who => {
      theirs = @bots[witness].history[turn]
      object = object_ids.find(id) else panic("there's no such object")
      expect me.history[turn][object] != theirs[object]
      expect me.history[turn][..object] == theirs[..object]
    }
    ("not-found", [_, suspect, witness]) =>
      expect @bots[suspect].has_left or @bots[witness].has_left
    ("probe", [turn, _, _]) | ("upload", [turn]) => expect turn > me.agreed
    ("restore", [turn, size]) => {
      world = world_in(frame.body)
      expect size == frame.body.size and me.history[turn] != world and not me.is_paused
      expect @bots.count(other => other.history.get(turn) == world)
        > @bots.count(other => not other.has_left and other.history[turn] != world)
    }
    else => {}
  }
}

fn Party.commands_played(self, who: Int) -> List<Command> {
  var played = List<Command>()
  for i, frame in @log {
    for line in frame.body.utf8_lossy().lines() {
      if line.strip_prefix("do {who} ") is some(text) { played.push(Command { turn: i + 1, text }) }
    }
  }

  played
}

test "whatever happens in a game, its rules hold" (steps: List<Step>, may_leave: Bool) {
  set_time_limit(120s)
  var party = Party.new()
  for step in steps {
    if may_leave or step is not :leave(_) { party.step(step) }
  }

  // This leaves time for the longest delay, and for every repair.
  party.play(120, none)

  can_pause = may_leave or 2 * party.bots.count(bot => bot.was_corrupted) > players
  for who, bot in party.bots {
    if bot.has_left { continue }
    expect bot.unanswered.is_empty()
    expect party.commands_played(who) == bot.promised.filter(command => command.turn <= bot.turn())
    if bot.is_paused {
      expect can_pause
    } else {
      expect bot.promised.all(command => command.turn <= bot.turn())
        and bot.agreed >= bot.turn() - 1
      expect party.bots.all(other => other.has_left or other.world == bot.world)
    }
  }
}
