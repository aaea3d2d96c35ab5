# Reviews

## 2027-01-07, of f0f967e

I read all of the program, and ran the built server over loopback. Options are the defaults unless given.

### Bug: a player on a slow link is timed out for turns that they've already reported

**Input.** Three players join, and answer everything at once. After each turn, seats 0 and 1 each send 32
commands of 1,024 bytes. Seat 2 sends no commands. It reads its socket without a break but at a limited
speed, and sends each `sum` as soon as it has read that turn.

| Seat 2 | Reads at | What seat 2 did | What the server did |
|-|-|-|-|
| has no key | 98 KiB/s | Sent `sum 1` to `sum 48`, each within 26 s of its turn being sealed | At 30.6 s, `gone 2`, so the seat is lost for good. The last turn agreed was 4. |
| has a key | 256 KiB/s | Sent `sum 1` to `sum 31`, never more than 0.4 s apart | At 7.8 s, `bye timeout` and `away 2`. The last turn agreed was 7. |

**The right answer.** Seat 2 stays, and the game slows to its pace.

- In the first row, no answer took the 30 s of `--patience`, and NOTES.md gives each report all of it.
- In the second, seat 2 had reported the oldest unagreed turn and 23 more. README.md says that `--grace`
  only runs while "you haven't reported the oldest", and "starts afresh with each turn that you report".
  So this breaks rule 13, the ticket's "must hold". Without its key, the same player was still playing
  after two minutes.

The second row happened in every run. It also happened with 8 commands each and a reader at 64 KiB/s:
after 40 s, or, with an Ethernet-sized link (`TCP_MAXSEG` 1460, `SO_RCVBUF` 64 KiB), after 9.5 s in one
of two runs. The first row also happened with `--patience 10s` at 256 KiB/s, when no report was over
6.5 s old. I only saw either when turns came faster than the player could read them.

### For the owner to decide

README.md or NOTES.md allows each of these, but they could hurt a player. I saw all of them.

1. **One wrong copy can overwrite two right ones.** Seats 0 and 1 have keys, and freeze for 8 s at turn 11,
   just as seat 2 goes wrong. `--grace` times them out, and seat 2 is then a majority of one. Both rejoin
   to its state, and nobody is told `diverged`. Should a majority be of all the seats that are held?
2. **`--grace` can turn a repair into a pause with no end.** Seat 1 goes wrong at turn 11, and seat 2
   freezes there for 8 s. Without a key, seat 2 breaks the tie and seat 1 is repaired. With one, it's timed
   out, the game pauses at 1–1, and its rejoin waits until someone leaves. I watched for 45 s. Is that
   "my key can still bring me back"?
3. **A majority that drops during a repair loses its seats.** If seats 0 and 1 lose their links while seat
   2 is being searched, they're `gone` at once despite their keys, and seat 2's state is agreed.
4. **A blip that hits everyone ends the game,** whatever `--hold` is. Both of two players dropped, and a
   rejoin 0.1 s later got `bye no-seat`. A lone player who rejoins ends their own game.
5. **A link that dies during a restore freezes the rest.** With a 4 MiB snapshot they stood still for 89 s,
   since the time that it earns is added to `--patience`. This is the open question in NOTES.md.
6. **A stranger can stop everyone's commands.** With `STET_MEMORY=40MB`, about 70 idle connections in lobbies
   were enough for `refused` in a running game. Lobbies never expire.
7. **Understating SEEN pays.** With a delay of 11, `do 0 x` was queued for turn 31, and an honest command
   sent at the same time for turn 41.

### Tried, with no bug found

- 200 random games of 2 to 6 players, 20 at once, with corruption, freezes, drops, rejoins and false
  snapshots. None panicked or stuck outside a pause, and all players got the same turns.
- The edges of names, commands, lines and numbers, CR LF, odd Unicode, and tiny and huge options.
- 24 repairs of 8 MiB from one donor, and 180 MB of commands on one connection. Memory stayed low.
- A command cut in two across a restore of 8 MiB at 66 KiB/s. It was queued once.
- Floods of commands, `key` lines and unwanted snapshots. Another game kept its pace.
- A rejoin with memory full and 500 silent connections open. It got in at once.
- A `snapshot` line in a lobby or while waiting for `restore` is ignored, though NOTES.md says that
  speaking while waiting loses the seat. That harms nobody.

### What's called proved

In a scratch copy, `stet prove` still passed with all of these slips at once: a key works without being
asked for, `key` resets the five uses and COUNT to 0, and a restore's checksum is expected of every later
turn. README.md read as if the proofs ruled those out.

## 2027-01-07, second review, of a2fe127

The code is the same as above, so that bug is still open. I read all of the program, and ran the built
server at its limits and for longer. Options are the defaults unless given.

### Bug: on a full server, repairs and rejoins that come together freeze their games for good

**Input.** Start the server with `STET_MEMORY=128M`, and join games of 16 until someone gets `bye full`.
That makes 32 games. Everyone asks for their key, answers at once and sends no commands. Snapshots are
8 MiB, and donors upload at 1 MiB/s as soon as they're asked. After 3 s, seat 15 of every game starts
reporting a wrong checksum, as it might if they all shared a fault.

**The right answer.** All 32 are repaired, one after another if need be. README.md says that when memory
is short, "repairs and rejoins still finish". NOTES.md keeps 18 MB free for them, and rule 7 says that a
shortage that keeps new players out doesn't stop a rejoin. NOTES.md does let an upload wait for room, but
here every game that's waiting waits for ever, with no other upload or restore on its way.

**What it did.** One game was repaired. The other 31 got `diverged`, `found` and `upload`, stopped at 50
unagreed turns, and were still there 12 minutes later. Nobody was told `paused` or timed out, so players
can't tell why the game has stopped. The process was using 27 MB.

| Changed from that input | Games stuck at the end | Watched for |
|-|-|-|
| Seat 15 drops and rejoins, and nobody diverges | 31 of 32, with `rejoining` but no `restore` | 130 s |
| Only 16 of the games diverge | 15 of 16 | 40 s |
| Donors upload as fast as loopback allows | 19 of 32 | 20 s |
| Games of 4 | 127 of 128 | 30 s |
| 12 players of the repaired game then leave | 31 of 32 | 160 s |
| `STET_MEMORY=256M`, with snapshots of 6 MiB | 71 of 72 | 40 s |

It needs a server that's full, and large snapshots. With 31 games at 128M the repairs kept coming, and at
256M they all finished with snapshots of 4 MiB. At 64M it stuck in one run of three.

### For the owner to decide

8. **A server that's out of connections gives a held seat's place to a newcomer.** With a hard limit of
   1,024 open files, it took 704 players. One with a key froze and was timed out by `--grace`, and a new
   player got in. All six tries to rejoin got `bye full`, and the seat was `gone` after `--hold`. That's
   the server library's limit, and rule 7 is about memory, but rule 13 says that the key can still bring
   them back. Should held seats keep a connection too, or README.md say to raise the limit?

### Tried, with no bug found

- A lobby, a pause and a rejoin that each waited over 11 minutes, and a player who always had half a line
  on its way for that long.
- Restores of 8 MiB at 66 and 128 KiB/s, begun up to 55 s late with `--patience 2m`, and one at 66 KiB/s
  begun 28 s late with the default. Each ran with both default and Ethernet-sized socket settings.
- Stalls of 50 s and 65 s in the middle of uploads. No donor was cut off.
- 4,000 players who each sent a command a turn. Turns slowed to under three a second, but nobody was timed
  out, even after a burst of 128 commands. 300 lobbies that flooded `snapshot 0 0` didn't slow a game.
- 12,000 short games with drops, rejoins, corruption and resets. The server had room for as many players
  afterwards as before.
- 80 repairs at once while commands filled the memory, and one repair on a full server whose other 127
  games were paused. The 80 kept coming, and the one finished.
- A shutdown during a game, a pause, an upload and a lobby. Everyone got `bye shutdown`.
