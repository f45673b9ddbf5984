#!/bin/sh
# Runs test/run.py with every item at its limit of shares, and then with a million ids, which takes
# about six minutes. Run it in an empty folder, with the built program's path in PROGRAM and a
# free port in PORT.
set -e
exec "$(dirname "$0")/../test/run.py" --full
