#!/bin/sh
# Runs the fleet test with everything at its limit, in about five minutes and 6 GB of memory.
# Start it in an empty folder, with the built server's path in PROGRAM and a free port in PORT.
set -e
exec "$(dirname "$0")/../test/large_fleet.py" --largest
