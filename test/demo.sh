#!/bin/sh
# Runs the demo's client against the built server, as README.md does.
set -e
toy="$(dirname "$0")/../demo/toy.py"

mkfifo ready
"$PROGRAM" --listen "127.0.0.1:$PORT" > ready &
trap 'kill $!' EXIT
read -r _ < ready

timeout 30 python3 "$toy" "$PORT" > output
timeout 30 python3 "$toy" "$PORT" 2 >> output

# On a busy machine, the rejoin may arrive after turn 11 is agreed.
sed 's/^restore 1[1-7] /restore 11 /' output > steady
diff - steady <<'END'
diverged 5
found 5 2 0 4242
restore 5 39
rejoining 2 3 100 1
restore 11 39
turn 20 is agreed: {7: 98, 4242: 99, 3000000000: 99}
diverged 5
paused 5
found 5 1 0 4242
the game is paused
END
