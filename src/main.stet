// Keeps the turns of lockstep games. README.md describes the protocol.

import cli
import net
import tasks
import server/listener
import ./game { Game, Timing }
import ./hub { Shared }
import ./pass { Pass }
import ./referee { Referee }
import ./reports { Reports }
import ./roster { Roster }
import ./talk
import ./talk/budget
import ./talk/writer
import ./ticker

// A game only says `bye` where it has to prove the reason for `bye unstable`.
claim never uses Roster.say_bye except [Game.remove]

// Every `upload` is recorded, so that its snapshot earns time.
claim never uses Roster.ask_for_snapshot except [Referee.ask_for_snapshot]

// A restore is only counted where it has to be proved that it's sent.
claim never uses Referee.take_snapshot except [Game.take_snapshot]

// A turn is only agreed, or said to be, where it has to be proved unanimous.
claim never uses Reports.agree except [Referee.compare_checksums]
claim never uses Roster.say_agreed except [Referee.compare_checksums]

// COUNT only goes up along with a `queued` or a `refused`.
claim never uses Pass.count_command except [Game.answer_command]

type TurnMilliseconds = Int where 1 <= it <= 60_000
type Patience = Duration where it > 0s
type Grace = Duration where it > 0s
type Hold = Duration where it >= 0s

data Options is cli.Cli {
  listen: net.Address,              // where players connect
  turn_ms: TurnMilliseconds = 100,  // the length of a turn, in milliseconds
  patience: Patience = 30s,         // how long a player may take over an answer
  grace: Grace = 2s,                // how long a player who can rejoin may keep a game waiting
  hold: Hold = 2m,                  // how long a seat is kept for a player who is away
}

// The exit code is 2 for a bad option, and 1 for any other failure.
fn main() {
  Options { listen: address, turn_ms, patience, grace, hold } = cli.read<Options>("turn-keeper")
  timing = Timing { turn: Duration.from_ms(turn_ms), patience, grace, hold }
  with Shared = hub.new(timing) {
    has_listened = listener.serve(
      address.host,
      address.port,
      budget.listener_options,
      port => Console.line("listening on {address.line_with_port(port)}"),
      connection => talk.handle_connection(edit connection),
      writer.send_goodbye,
      background: () => ticker.run(timing.turn),
    )
    if not has_listened { tasks.quit(1) }
  }
}
