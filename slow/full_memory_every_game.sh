#!/bin/sh
# Has the donors of a full server upload at 1 MiB a second, one after another, which takes about
# eight minutes. It fails unless one of them waits in line for over a minute.
# usage: PROGRAM=tmp/main PORT=9000 slow/full_memory_every_game.sh
exec "$(dirname "$0")/../test/full_memory_every_game.py" 1048576
