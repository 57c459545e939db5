#!/bin/sh
# Runs test/stalls.py with 4,000 full meetings on each net, and then with 10,000 operators. It needs PROGRAM
# and PORT, an empty folder to run in, and several minutes.
set -e
script="$(cd "$(dirname "$0")/../test" && pwd)/stalls.py"
mkdir fuller larger
(cd fuller && "$script" 1000 4)
(cd larger && "$script" 10000 1)
