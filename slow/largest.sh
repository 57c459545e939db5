#!/bin/sh
# Runs test/load.py with as many operators and nets as the server takes. It needs PROGRAM and PORT,
# an empty folder to run in, and several minutes.
set -e
"$(dirname "$0")/../test/load.py" 10000 50
