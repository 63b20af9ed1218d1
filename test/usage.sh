#!/bin/sh
# Gives the built program, PROGRAM, its command lines, with no terminal.
set -ex

"$PROGRAM" --help </dev/null >out 2>errors
head -n 1 out | grep -q '^usage: oracle'

status=0
"$PROGRAM" x </dev/null >out 2>errors || status=$?
test "$status" = 2
test ! -s out
grep -q "doesn't take any operands" errors
