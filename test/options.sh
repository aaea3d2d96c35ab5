#!/bin/sh
# The built server exits with code 2 for an option that's out of range, or isn't a time.
for option in "--turn-ms 0" "--turn-ms 60001" "--patience 0s" "--hold -1s" \
  "--grace 0s" "--grace -1s" "--grace soon"; do
  timeout 10 "$PROGRAM" --listen "127.0.0.1:$PORT" $option
  [ $? -eq 2 ] || exit 1
done
