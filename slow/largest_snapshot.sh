#!/bin/sh
# Uploads and restores 8 MiB at 64 KiB a second, which takes over two minutes.
# usage: PROGRAM=tmp/main PORT=9000 slow/largest_snapshot.sh
exec "$(dirname "$0")/../test/slow_links.py" 8388608 65536
