#!/bin/sh
# Plays the built program, $PROGRAM. It runs in an empty folder.
set -eu

# "off" answers a friend's line, "1" the player's and "yes" the question at the end of a night.
awk 'BEGIN { for (i = 0; i < 20000; i++) print "off\n1\nyes" }' | "$PROGRAM" --seed 7 > out
grep -q '^=== Night 1000: ' out
[ -z "$(awk 'length > 78' out)" ]
[ "$(tail -n 1 out)" = 'The goodbyes take another forty minutes.' ]

# A huge line that isn't even text is just a typo.
{ head -c 10000000 /dev/zero | tr '\0' '\377'; printf '\nquit\n'; } | "$PROGRAM" > out
[ "$(grep -c 'Three blank looks' out)" = 1 ]

# Input that can't be read, here a folder, exits with 2 and says why.
status=0
"$PROGRAM" < . > out 2> err || status=$?
[ "$status" = 2 ]
grep -q '^mittens-off: ' err
