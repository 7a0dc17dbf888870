#!/bin/sh
# Runs the built server at its limits. PROGRAM and PORT have to be set.
set -e
tests="$(dirname "$0")/../test"

# The least memory that's allowed, filled.
"$tests/memory.py" 32M

# The quota of ten million events, on common routes and then on routes that all differ.
"$tests/load.py" usual 1000000
"$tests/load.py" wandering 1000000

# As many of the most tangled cases as WORKFLOW gets through in about a minute.
"$tests/load.py" tangled 400

# The quota again, with cases that ask about hundreds of topics.
"$tests/load.py" asking 1000000
"$tests/load.py" demanding 10000
"$tests/load.py" doubtful 10000

# The quota again, with notes that are set aside.
"$tests/load.py" noted 1000000
