#!/bin/sh
# Runs test/absences.py with 1,000 operators. It needs PROGRAM and PORT, an empty folder to run in, and
# a few minutes.
set -e
"$(dirname "$0")/../test/absences.py" 1000
