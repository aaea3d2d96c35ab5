#!/bin/sh
# Asks for slow donors who are too fast to keep anyone waiting. The check has to fail, and say why.
if "$(dirname "$0")/full_memory_every_game.py" 1073741824 2> errors; then exit 1; fi
cat errors
grep -q "^AssertionError: nobody waited for over a minute" errors
