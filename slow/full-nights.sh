#!/bin/sh
# Plays test/night.py at its full length of eight hours a night, which takes about five minutes.
# Run it in an empty folder, with the built server in PROGRAM and a free port in PORT.
set -e
exec "$(dirname "$0")/../test/night.py" 480
