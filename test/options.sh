#!/bin/sh
# The built server exits with code 2 for a grace that isn't a time, or isn't more than 0.
for grace in 0s -1s soon; do
  timeout 10 "$PROGRAM" --listen "127.0.0.1:$PORT" --grace "$grace"
  [ $? -eq 2 ] || exit 1
done
