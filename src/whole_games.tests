// Bots play whole games over links that lag, while their states are corrupted and some walk out.
// The rules in NOTES.md are checked against what the bots see, and nothing inside the game.
import bytes
import sha256
import ./game { Game, Timing }
import ./message { Message }
import ./request { Request }
import ./search { Span }
import ./snapshot { Snapshot }
import ./turns { Turn }

const players = 5
const object_ids: List<Int> = [0, 17, 0xffff_ffff]

type Who = Int where 0 <= it < players
type Object = Int where 0 <= it < 3

// In `lag`, time passes while one player's link carries nothing.
type Step =
  | tick
  | command(Who)
  | corrupt(Who, Object)
  | read(Who)
  | write(Who)
  | lag(Who)
  | leave(Who)

type World = List<u64>  // a value for each of `object_ids`
type Outgoing = request(Request) | snapshot(turn: Int, Snapshot)

type Bot {
  world: World = [0, 0, 0],
  history: List<World> = [[0, 0, 0]],  // the world after each turn, from turn 0
  outgoing: List<Outgoing> = [],
  unanswered: List<Text> = [],
  promised: List<(Int, Text)> = [],  // each accepted command, with its turn
  has_left: Bool = false,
  was_corrupted: Bool = false,
  is_paused: Bool = false,
  agreed: Int = 0,
}

fn Bot.turn(self) -> Int { @history.size - 1 }

fn Bot.say(edit self, request: Request) { @outgoing.push(:request(request)) }

fn Bot.finish_turn(edit self) {
  @history.push(@world)
  @say(:sum(@turn(), sha256.sha256(bytes.encode(@world))))
}

fn Bot.parts(self, turn: Int, span: Span) -> List<Text> {
  var parts = List.filled(16, Text())
  for i, id in object_ids {
    if 0 <= id - span.first < span.size {
      parts[(id - span.first) * 16 / span.size].add("{@history[turn][i]},")
    }
  }

  parts
}

// `log` has each turn as the first bot to get it saw it.
type Party { game: Game, now: MonotonicTime, bots: List<Bot>, log: List<Turn> = [], steps: Int = 0 }

fn Party.new() -> Party {
  Party {
    game: Game.new(players, Timing { turn: 100ms, patience: 24h }),
    now: Clock.monotonic(),
    bots: List.filled(players, Bot {}),
  }
}

fn Party.step(edit self, step: Step) {
  @steps += 1
  match step {
    :tick => {
      @now += 100ms
      @game.tick(@now)
    }
    :lag(who) => @play(4, who)
    :command(who) | :read(who) | :write(who) | :leave(who) if @bots[who].has_left => {}
    :command(who) => {
      text = "command {@steps}"
      edit bot = @bots[who]
      bot.unanswered.push(text)
      bot.say(:command(bot.turn(), Frozen.of(text)))
    }
    :corrupt(who, object) => {
      @bots[who].world[object] += 1
      @bots[who].was_corrupted = true
    }
    :read(who) => for mail in @game.take_mail(who) { @hear(who, mail) }
    :write(who) => for outgoing in replace(edit @bots[who].outgoing, []) {
      match outgoing {
        :request(request) => @game.handle(who, request, @now)
        :snapshot(turn, snapshot) => @game.take_snapshot(who, turn, snapshot)
      }
    }
    :leave(who) => {
      @game.leave(who)
      @bots[who].has_left = true
    }
  }
}

fn Party.play(edit self, ticks: Int, lagging: Int?) {
  for _ in 0..ticks {
    @step(:tick)
    for who in 0..players {
      if who == lagging { continue }
      @step(:read(who))
      @step(:write(who))
    }
  }
}

fn Party.hear(edit self, who: Who, mail: Message) {
  @check(who, mail)
  edit bot = @bots[who]
  match mail {
    :ping => bot.say(:pong)
    :queued(turn) => bot.promised.push((turn, bot.unanswered.remove(0)))
    :refused => _ = bot.unanswered.remove(0)
    :turn(turn) => {
      for seat, actions in turn.actions { bot.world[seat % 3] += u64(actions.size) }
      bot.finish_turn()
    }
    :probe(turn, span) => bot.say(:parts(turn, span, bot.parts(turn, span)))
    :upload(turn) =>
      bot.outgoing.push(:snapshot(turn, Snapshot.new(bytes.encode(bot.history[turn]))))
    :restore(restoration) => {
      bot.world =
        bytes.try_decode<World>(restoration.snapshot.bytes.value) else panic("bad snapshot")
      bot.history.truncate(restoration.ballot.turn)
      bot.finish_turn()
    }
    :paused(_) => bot.is_paused = true
    :agreed(turn) => {
      bot.agreed = turn
      bot.is_paused = false
    }
    else => {}
  }
}

fn Party.check(edit self, who: Who, mail: Message) {
  match mail {
    :turn(turn) => {
      expect turn.number == @bots[who].turn() + 1 and not @bots[who].is_paused
      if turn.number > @log.size { @log.push(turn.value) }
      expect @log[turn.number - 1] == turn.value
    }

    // The suspect hears this before any restore, so its state is still the one that was searched.
    :found(turn, suspect, witness, id) if suspect == who => {
      object = object_ids.find(id) else panic("there's no such object")
      expect @bots[suspect].history[turn][object] != @bots[witness].history[turn][object]
    }
    :not_found(_, suspect, witness) => expect @bots[suspect].has_left or @bots[witness].has_left
    :probe(turn, _) | :upload(turn) => expect turn > @bots[who].agreed
    :restore(restoration) => {
      turn = restoration.ballot.turn
      world = bytes.try_decode<World>(restoration.snapshot.bytes.value) else panic("bad snapshot")
      expect @bots[who].history[turn] != world and not @bots[who].is_paused
      expect @bots.count(bot => bot.history.get(turn) == world)
        > @bots.count(bot => not bot.has_left and bot.history[turn] != world)
    }
    :bye(farewell) => panic("an honest player was dismissed: {farewell}")
    else => {}
  }
}

fn Party.commands_played(self, who: Who) -> List<(Int, Text)> {
  var played = List<(Int, Text)>()
  for turn in @log {
    for action in turn.actions[who] {
      if action is :command(text) { played.push((turn.number, text.value)) }
    }
  }

  played
}

test "whatever happens in a game, its rules hold" (steps: List<Step>, may_leave: Bool) {
  set_time_limit(120s)
  var party = Party.new()
  for step in steps {
    if may_leave or step is not :leave(_) { party.step(step) }
  }

  // This leaves time for the longest delay, and for every repair.
  party.play(120, none)

  can_pause = may_leave or 2 * party.bots.count(bot => bot.was_corrupted) > players
  for who, bot in party.bots {
    if bot.has_left { continue }
    expect party.commands_played(who) == bot.promised.filter(((turn, _)) => turn <= bot.turn())
    if bot.is_paused {
      expect can_pause
    } else {
      expect bot.promised.all(((turn, _)) => turn <= bot.turn()) and bot.agreed >= bot.turn() - 1
      expect party.bots.all(other => other.has_left or other.world == bot.world)
    }
  }
}
