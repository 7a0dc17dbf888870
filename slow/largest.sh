#!/bin/sh
# Fills the built server to its quota of ten million events, on common routes and then on
# different ones, and then tries as many of the most tangled cases as a report gets through in about
# a minute. Last, it fills the quota three times with cases that ask about hundreds of topics, and
# once with cases whose notes are set aside. Before all that, it fills the least memory that's allowed.
# PROGRAM and PORT have to be set.
set -e
"$(dirname "$0")/../test/memory.py" 32M
load="$(dirname "$0")/../test/load.py"
"$load" usual 1000000
"$load" wandering 1000000
"$load" tangled 400
"$load" asking 1000000
"$load" demanding 10000
"$load" doubtful 10000
"$load" noted 1000000
