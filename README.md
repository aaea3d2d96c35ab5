# Lockstep Turn Keeper

A TCP server for games that send only commands and let every machine compute the world. It seals
commands into numbered turns, fits the input delay to the slowest connection, and compares the
players' checksums. When they disagree, it finds the object that differs, and restores the odd player
from the majority's snapshot. Without a strict majority, it pauses the game.

    stet build
    tmp/main --listen 127.0.0.1:9000

`--turn-ms 100` sets the length of a turn, and `--patience 30s` how long a player may take over an
answer. Those are the defaults. Games are kept in memory. There's no encryption or sign-in, so give a
private game a name that nobody can guess.

demo/toy.py is a whole client. It plays three seats, and corrupts unit 4242 in the last one:

    $ python3 demo/toy.py 9000
    diverged 5
    found 5 2 0 4242
    restore 5 39
    turn 20 is agreed: {7: 99, 4242: 99, 3000000000: 99}

With `python3 demo/toy.py 9000 2` there are two players, so there's no majority and the game pauses.

## The protocol

Messages are lines of UTF-8. A client's are at most 2,048 bytes, with no byte below a space. Seats
count from 0, and turns from 1. A client has to keep reading while it writes.

| A client sends | Meaning |
|-|-|
| `join NAME PLAYERS` | The first line. The game starts when 1 to 16 PLAYERS have joined with this NAME, of up to 64 bytes. Send nothing more until `start`. |
| `do SEEN TEXT` | A command of up to 1,024 bytes. SEEN is the last turn that you played, or 0. |
| `sum TURN SHA256` | Send this after playing each turn: the SHA-256, in hex, of a snapshot of your state. Equal states must have equal snapshots. |
| `pong` | Answers `ping`. |
| `parts TURN FIRST SIZE C1 … C16` | Answers `probe`. Cut the SIZE ids from FIRST into 16 equal parts, and give a checksum of each part's objects as they were after TURN. Any word will do as a checksum. Ids have 32 bits. |
| `snapshot TURN SIZE` | Answers `upload`. The snapshot's SIZE raw bytes follow, at most 8 MiB. If you can't supply it, send an empty one. |

| The server sends | Meaning |
|-|-|
| `waiting JOINED PLAYERS` | The lobby isn't full yet. |
| `start SEAT PLAYERS TURN_MS` | The game has begun, and you have SEAT. |
| `delay TURNS` | From now on, commands are booked for turn SEEN + TURNS. |
| `queued TURN` | Your command will be played in TURN. That's later than the delay says if it came late, or would overtake an earlier one of yours. |
| `refused` | Your command won't be played, since 128 of yours are waiting or the server is short of memory. |
| `turn TURN COUNT` | A sealed turn. COUNT lines follow, each `do SEAT TEXT` or `left SEAT`. Play them in order. |
| `ping` | Answer at once, since this sets the delay. |
| `gone SEAT` | A player has left. This is for display: don't change the world until a turn says `left`. |
| `agreed TURN` | Everyone has the same state. Keep each turn's state until then. At most 50 turns are unagreed. |
| `diverged TURN` | The checksums differ. With a majority, turns go on during the repair. |
| `paused TURN` | There's no strict majority, or none of it supplied its snapshot. No turn is sealed until `agreed TURN`, which comes when the players who remain agree. |
| `probe TURN FIRST SIZE` | Asks for `parts`. |
| `found TURN SEAT WITNESS ID` | Object ID differs between these two seats. |
| `not-found TURN SEAT WITNESS` | Their parts all matched, or one of them left. |
| `upload TURN` | Asks for your `snapshot` of TURN. |
| `restore TURN SIZE` | SIZE raw bytes follow. Load them and send `sum TURN` again. The turns since then are sent again, to be played and reported as usual. |
| `bye REASON` | The connection is closing: `bad-request`, `wrong-size` (the lobby is for another number of players), `timeout`, `restore-failed`, `full`, `shutdown` or `server-error`. |

## What's proved

- A sealed turn never changes, and its number is never used again.
- When a turn is sealed, that same turn is added once to the mail of every player in the game.
- Once a command is booked, it's sealed into the turn it was booked for and no other, after that
  player's earlier commands. Changing the delay doesn't touch booked commands.
- The delay that's chosen is the smallest, from 2 to 50 turns, that covers the measured round trips.
- A restore is only addressed to a player who reported a different checksum, and only holds a
  snapshot whose SHA-256 has a strict majority of the turn's votes. If there's such a majority, the
  count finds it.
- No turn is sealed while a disputed turn has no strict majority.
- A search only blames an object if the two answers about that object differ.

## What's only tested

Reading and writing the protocol, carrying mail to the sockets, collecting reports into votes and
noticing that they differ, matching answers to searches, sending the turns after a restore, measuring
round trips, lobbies and timeouts. Besides examples, bots play generated games with lag, corruption
and departures. The built server is run with 800 players at once, and with 16 players at the largest
commands and snapshot.

Refusing work when memory is short, and ending one game after a panic, are neither proved nor tested.
