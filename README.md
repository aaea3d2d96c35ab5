# Lockstep Turn Keeper

This is a TCP server for games that send only commands and let every machine compute the world. It
seals the players' commands into numbered turns, so that everyone plays the same ones in the same order,
and it fits the input delay to the slowest connection.

After each turn, it compares the checksums that the players report. When they disagree, it finds the
object that differs, and restores the odd player from a snapshot of the majority's state. Without a strict
majority, it pauses the game. A player who loses their connection can come back to their seat.

## Try it

Build the server and start it. It prints one line, and keeps running until you stop it with Ctrl-C.

    $ stet build
    $ tmp/main --listen 127.0.0.1:9000
    listening on 127.0.0.1:9000

Leave it running, and play the demo in a second terminal. demo/toy.py is a whole client, which plays all
three seats of a toy game and prints the news that the last seat gets.

    $ python3 demo/toy.py 9000
    diverged 5
    found 5 2 0 4242
    restore 5 39
    rejoining 2 3 100 1
    restore 11 39
    turn 20 is agreed: {7: 98, 4242: 99, 3000000000: 99}

Seat 2's copy goes wrong in turn 5. The server finds that it differs from seat 0's in unit 4242, and
restores it from a snapshot of 39 bytes. Later, that seat drops in the middle of a command that hits
unit 7. It rejoins, is restored to turn 11 (or a later one, on a busy machine), and sends the command
again. By turn 20, everyone has the same world.

With `python3 demo/toy.py 9000 2` there are two players, so there's no majority and the game pauses.

## An ordinary exchange

This is what the first of two players sends (`>`) and receives (`<`). The notes on the right aren't sent,
and the checksums are cut short.

    > join duel 2        Ask for a game of two that's named "duel".
    < waiting 1 2        One of the two has joined.
    < start 0 2 100      The other has too. You have seat 0, and a turn lasts 100 ms.
    < delay 2            A command is played two turns after the last that you've seen.
    > do 0 build farm    Give a command, having seen no turn yet.
    < queued 2           It will be played in turn 2.
    < ping               The server times your connection, to set the delay.
    < turn 1 0           Turn 1 is sealed, with no commands.
    > pong
    > sum 1 5f1c…        Play the turn, and report a checksum of your state.
    < agreed 1           Both players reported the same one.
    < turn 2 1           Turn 2 has one command,
    < do 0 build farm    which came from seat 0.
    > sum 2 a93e…
    < agreed 2

Two more things can happen in a game:

- **A repair.** If the checksums differ, everyone is told `diverged`. The server sends `probe` for
  checksums of smaller and smaller parts of the state, until it has `found` the object at fault. It then
  asks one of the majority to `upload` a *snapshot*, which is their whole state as bytes, and sends that
  to the odd player in a `restore`.
- **A rejoin.** A player can ask for their seat's *key*, which is a secret. If they then lose their
  connection, they're only *away*, and their seat is held. They send `rejoin` with the key on a new
  connection, and are restored in the same way.

## The protocol

Messages are lines of UTF-8. A client's are at most 2,048 bytes, with no byte below a space. Split
lines only at LF, since a command may hold a Unicode line separator. Seats count from 0, and turns
from 1. A client has to keep reading while it writes. Its answers count as they arrive, however much
it has yet to read, so a game slows to the pace of a slow reader.

| A client sends | Meaning |
|-|-|
| `join NAME PLAYERS` | The first line. The game starts when 1 to 16 PLAYERS have joined with this NAME, of up to 64 bytes. Send nothing more until `start`. |
| `rejoin KEY` | A first line in place of `join`, to get your seat back. Send nothing more until `restore`. |
| `do SEEN TEXT` | A command of up to 1,024 bytes. SEEN is the last turn that you played, or 0. |
| `sum TURN SHA256` | Send this after playing each turn: the SHA-256, in hex, of a snapshot of your state. Equal states must have equal snapshots. |
| `pong` | Answers `ping`. |
| `parts TURN FIRST SIZE C1 … C16` | Answers `probe`. Cut the SIZE ids from FIRST into 16 equal parts, and give a checksum of each part's objects as they were after TURN. Any word will do as a checksum. Ids have 32 bits. |
| `snapshot TURN SIZE` | Answers `upload`. The snapshot's SIZE raw bytes follow, at most 8 MiB. If you can't supply it, send an empty one. |
| `key` | Asks for your seat's key. From then on, a lost connection or `bye timeout` only leaves you away. |
| `leave` | Gives up your seat, and is answered with `bye left`. |

| The server sends | Meaning |
|-|-|
| `waiting JOINED PLAYERS` | The lobby isn't full yet. |
| `start SEAT PLAYERS TURN_MS` | The game has begun, and you have SEAT. |
| `rejoining SEAT PLAYERS TURN_MS COUNT` | Answers `rejoin`. COUNT of your seat's `do` lines have ever been queued or refused. Send any later ones again after `restore`. |
| `delay TURNS` | From now on, commands are booked for turn SEEN + TURNS. |
| `queued TURN` | Your command will be played in TURN. That's later than the delay says if it came late, or would overtake an earlier one of yours. |
| `refused` | Your command won't be played, since 128 of yours are waiting or the server is short of memory. |
| `turn TURN COUNT` | A sealed turn. COUNT lines follow, each `do SEAT TEXT` or `left SEAT`. Play them in order. |
| `ping` | Answer at once, since this sets the delay. |
| `key KEY` | Your seat's key, of 32 hex digits. It's always the same. |
| `away SEAT` | A player with a key has lost their connection or timed out. The game goes on without them, and they've left once `--hold` has passed. |
| `back SEAT` | A player who was away is present again. |
| `gone SEAT` | A player has left. This is for display: don't change the world until a turn says `left`. |
| `agreed TURN` | Everyone has the same state. Keep each turn's state until then. At most 50 turns are unagreed. |
| `diverged TURN` | The checksums differ. With a majority, turns go on during the repair, until 50 are unagreed. |
| `paused TURN` | There's no strict majority, or none of it supplied its snapshot. No turn is sealed until `agreed TURN`, which comes when the players who remain agree. |
| `probe TURN FIRST SIZE` | Asks for `parts`. |
| `found TURN SEAT WITNESS ID` | Object ID differs between these two seats. |
| `not-found TURN SEAT WITNESS` | Their parts all matched, or one of them left. |
| `upload TURN` | Asks for your `snapshot` of TURN. |
| `restore TURN SIZE` | SIZE raw bytes follow. Load them and send `sum TURN` again. The turns since then are sent again, to be played and reported as usual. |
| `bye REASON` | The connection is closing: `bad-request`, `wrong-size` (the lobby is for another number of players), `timeout`, `restore-failed`, `unstable`, `left`, `replaced`, `no-seat`, `no-snapshot`, `full`, `shutdown` or `server-error`. |

A player who differs from a strict majority, and was restored to three of the 100 turns before, is
searched as usual. Then, if one of the majority is present, they get `bye unstable` in place of a
fourth restore.

### Coming back

A key works five times, and after that its player leaves like one who has none. `rejoin` gets
`bye no-seat` if the key is unknown or spent, its seat has left or its game has ended. A game ends when
nobody is present, even if seats are away. If the seat's old connection is still open, it gets
`bye replaced`.

You then wait, and are still away, until a turn would be agreed that a strict majority reported. That
majority is asked for its snapshot, as in a repair. You get `delay`, `away` or `gone` for each seat that's
still absent, `restore` and the turns since, and the others get `back`. The turn is agreed once you've
reported it. This restore doesn't count towards `unstable`. If none of the majority supplies the
snapshot, you get `bye no-snapshot` and stay away.

If a turn is agreed without a strict majority, anyone who is away and reported it differently has left.

### Taking too long

You get `bye timeout` if you take longer than `--patience` over any answer. A snapshot earns its sender or
receiver one more second for each 64 KiB, rounded up, on every answer that they owe while it's on its way.
An upload only earns that if it was asked for, and once its `snapshot` line has arrived.

You keep the game waiting while 50 turns are unagreed, you haven't reported the oldest of them, and
someone else who is present has. After `--grace` of that you get `bye timeout` and are away, if you could
rejoin: you've asked for your key, it has a use left, and `--hold` isn't 0. The time starts afresh with
each turn that you report, and doesn't run while the server is stalled. `--patience` still applies, and
whichever runs out first counts.

`--grace` only runs while both of these are true. Otherwise it stops, and later goes on from there.

- At least half of the seats that haven't left are present and have reported the oldest unagreed turn.
- Every unagreed turn that anyone has reported has a strict majority.

So 2 of 3, or 15 of 16, who freeze get all of `--patience`. That doesn't keep a majority for good: after
a drop or a timeout, those who remain can still tie, or be a majority of one.

`--grace` doesn't cut a snapshot short. You still have all of `--patience` to begin an upload, which then
adds the time that it earns to `--grace` while it's on its way. During a restore, only `--patience`
applies.

## Running a server

| Option | Default | What it sets |
|-|-|-|
| `--listen` | none | The address and port that players connect to. |
| `--turn-ms` | `100` | The length of a turn, from 1 to 60,000 milliseconds. |
| `--patience` | `30s` | How long a player may take over an answer. |
| `--grace` | `2s` | How long a player who could rejoin may keep the game waiting. |
| `--hold` | `2m` | How long a seat is kept for a player who is away. |

Only `--hold` may be 0. The server exits with code 2 if an option is bad. Games are kept in memory, so they
end when it stops, and their players get `bye shutdown`.

**Trust.** There's no encryption or sign-in, so give a private game a name that nobody can guess. Anyone
who can read a player's traffic can take their seat with their key. The server also trusts its clients
in two ways:

- There are no quotas for a game, or for an address apart from the one below. A stranger who can reach the
  server can fill its memory, and everyone's commands are then refused.
- SEEN is taken at its word. A dishonest client that understates it gets its commands in ahead of the
  delay.

**Memory.** `STET_MEMORY` sets the server's limit, as in `STET_MEMORY=512M`, and otherwise it's the
container's or the machine's. Memory is short once the games, the uploads, 128 KB for each client and each
seat that's held, and 18 MB that's kept free for repairs take 70% of that limit. Commands are then refused,
and newcomers get `bye full`. With a limit under 26 MB, nobody can join.

**Connections.** The hard limit on open files sets how many connections there can be: 704 for a limit of
1,024, and about three quarters of a larger one. To allow more, raise `ulimit -Hn`, or `LimitNOFILE` under
systemd, before you start the server. Newcomers get `bye full` once the players and the held seats take
five sixths of those, and the rest are kept for rejoins.

Connections that haven't yet sent a first line may still crowd out a rejoin. So may other rejoins, if more
than that sixth replace open connections at once. It then gets `bye full`, which doesn't use up its key,
and should try again.

**Behind a proxy.** Once three quarters of the connections are in use, an Internet address that has half
of them gets no more, even for a rejoin. That keeps one stranger's silent connections from crowding out
everyone's rejoins. But if over half of a nearly full server's players share a public address, as they do
behind some proxies, a newcomer there can take a held seat's connection. The limit doesn't apply to private
addresses.

## What's proved

The compiler proves that the following hold of each game, whatever its players send. The proofs start once
the server has read a line. Apart from those about the wire, they end with each player's *mail*, the
messages that are queued for them.

A *tick* comes once in each turn's length. A *strict majority* is more than half of those who reported
that turn, so a player who reports it alone is one.

**Turns and commands**

- A sealed turn never changes, and its number is never used again.
- Each tick seals one turn, unless the game is paused or 50 turns are unagreed. That same turn is
  added once to the mail of every player who is present. The game never drops or reorders mail.
- If there's memory for a command and SEEN is sealed, it's only refused if 128 of that player's are
  waiting. Otherwise it's booked once, for the turn that the table above describes, and `queued` names
  that turn.
- Once a command is booked, it's sealed into the turn it was booked for and no other, after that
  player's earlier commands. Changing the delay doesn't touch booked commands.
- After each tick, the delay is the smallest from 2 to 50 turns that covers the last five timed pings
  of every player who is present, or 50 if none does. They're all told when it changes.

**Disagreements**

- A player's vote on a turn is the checksum that they sent for that turn. A report that's sent in
  order is counted, and never costs them their place, unless they've been restored. What happens to
  reports after a restore is only tested.
- A turn is only agreed, and `agreed` is only said, if all who are present reported the same checksum.
  Once they've all reported the oldest open turn, it's at once either agreed, disputed, or held back
  while someone is waiting to rejoin.
- If they differ and no checksum has a strict majority, no turn is sealed. That lasts for as long as
  two players who differ are present. If there's a majority and one of it is present, the dispute
  doesn't begin with a pause.
- `found` only names an object if those two players gave different checksums for that object alone,
  in their answers about the disputed turn.
- A restore is only addressed to a player who reported a different checksum or is waiting to rejoin,
  and only holds a snapshot whose SHA-256 has a strict majority of what was reported for that turn.
- If the snapshot that was asked for is the majority's, every odd player who is present and everyone
  who is waiting is sent it, and then each turn since, in order. One of another turn, or from a player
  who wasn't asked, changes nothing.
- A player is only told `bye unstable` if a strict majority of what was reported differs from them, one
  of that majority is present, and they were sent restores to three of the 100 turns before. The restore
  that ends a rejoin isn't counted.

**Rejoining**

- A rejoin only gets in with the seat's own key, and only if the game's record shows that the key was
  asked for and has one of its five uses left. It then takes a use. A key that isn't one of the game's
  changes nothing.
- COUNT comes from that seat's record, which counts a command along with its `queued` or `refused`.

That the record is otherwise right is only tested: a key is only marked as asked for by `key`, and its
uses and COUNT are never reset.

**Keeping the game waiting**

- `--grace` only times out a player while 50 turns are unagreed, they haven't reported the oldest, and
  someone else who is present has. Their wait has reached `--grace` by the game's count, but the counting
  is only tested.
- It only does so while at least half of the seats that haven't left are present and have reported the
  oldest turn, and every unagreed turn that anyone has reported has a strict majority.
- Just after such a timeout, their seat is held, their record shows a key that works, `--hold` isn't 0,
  and someone is still present. That doesn't promise that they get back in, since the game may then pause
  or end.

**On the wire**

- A command's text is read from its `do` line unchanged, and has no CR or LF. `turn` is written with
  every action in order, and each text unchanged.
- `queued`, `delay`, `agreed`, `found` and `restore` are written with the values above.
- Unless the connection fails, the library's calls that send are given exactly those bytes, once and in
  order, however messages are joined or cut into pieces. If a shutdown interrupts a write, only what the
  library says that it didn't send is given to it again. The proof ends at those calls.

The proofs are about calls that return, so they don't rule out a panic. Nor can they tell whether a
player's checksums are honest.

## What's only tested

Tests check the following, but no proof covers them.

- Requests get from a socket to the right game and seat, and mail gets back again, even during a slow
  upload. Answers are read while mail is waiting to go out. Lines other than `do` are read correctly, and
  the other messages are written correctly.
- A repair moves along. The right players are probed about the right ids, the lowest id is blamed, the
  right player is asked for a snapshot, and the next is asked after a false one. `diverged` and `paused`
  are announced.
- Only one connection at a time acts for a seat, a good key gets in, and keys are random.
- COUNT misses no answer, so sending the later commands again loses and doubles nothing.
- The right players are away or have left, including after `--hold` or a tie, and the others are told.
  A rejoin moves along: the right player is asked for a snapshot, and it's turned away if none comes.
- An unstable player is dismissed, and never gets a fourth restore.
- Pings are sent on time, and the right ones are timed. Lobbies fill and start their games, and turns keep
  their pace after a stall.
- Timeouts come when they should, counting the time that a snapshot earns and when a report's time begins.
  `--grace` runs, stops and starts afresh as described, and a player is timed out once it's up.
- Nobody is dismissed without cause. The proofs only cover the cases above: a report that's in order,
  `unstable` and `--grace`.
- A panic in a tick ends just that game.
- Commands and new players are refused when memory is short, and no accepted command is lost. Repairs and
  rejoins still finish then, one after another if need be, and nobody is cut off.
- Newcomers are turned away first when connections are short, and leave room for every held seat.

Besides examples, bots play generated games of 1 to 16 players in the protocol's own bytes, with lag,
corruption, departures, timeouts, and false, late and slow snapshots. In games of up to seven, they also
drop and rejoin, and in games of up to five they keep the others waiting. The built server is run with
800 players at once, with 16 players at the largest commands and snapshot, with 8 of 16 frozen, with its
memory full, over slow links, with slow readers, out of connections, and through a stall. With its
memory full, 30 players also rejoin from the largest snapshot, and all of the 31 or 32 games that fit in
128 MB need one at once.

The scripts in slow/ are run by hand. One moves 8 MiB each way at 64 KiB a second, in a little over two
minutes. The other has those games upload at 1 MiB a second, for repairs and then for rejoins, in about
eight minutes. It fails unless a donor waits in line for over a minute each time, which is longer than
`--patience` and than a client may be silent.

## What's only checked as it runs

The server checks its indexes and sums, that a request comes from a seat that's still in the game, and
that mail is encoded at most 16 KB at a time. If one of those checks fails, its change is dropped. In a
tick that ends the game, and otherwise it ends that connection. No test makes a request panic.
