#!/bin/sh
# Tests the command line of the built program, $PROGRAM. It runs in an empty folder.
set -eu

"$PROGRAM" --help | grep -q usage

code=0
"$PROGRAM" nonsense 2> /dev/null || code=$?
test $code = 125
