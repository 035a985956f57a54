#!/bin/sh
# Runs the built program, $PROGRAM, with the real C library. It starts in an empty folder.
set -eu

printf '?1\n' > map
"$PROGRAM" trace 2024 map | od -An -v -tx1 | tr -d ' \n' > actual
outline=000000010001000000000004 steps=63
printf %s "42504f3107e800000002" "5300000001$outline$steps" "5000000001$outline$steps" > expected
cmp expected actual

# A report that can't be written mustn't pass for one that lists no problem.
if [ -c /dev/full ]; then
  "$PROGRAM" trace 2024 map > survey
  code=0
  "$PROGRAM" report survey > /dev/full 2> error || code=$?
  [ "$code" -eq 3 ]
  grep -q 'the output is incomplete' error
fi

# Nor may output that its reader stopped taking. This survey is larger than any pipe's buffer.
awk 'BEGIN { for (y = 0; y < 20000; y++) print "1.1.1.1.1.1.1.1.1.1\n" }' > map
{ "$PROGRAM" trace 2024 map 2> error || echo $? > code; } | true
[ "$(cat code)" -eq 141 ]
[ ! -s error ]
