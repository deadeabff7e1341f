#!/bin/sh
# Tries --save on a real disk, with the built program, $PROGRAM. It runs in an empty folder.
set -eu

moves() { awk -v rounds="$1" 'BEGIN { for (i = 0; i < rounds; i++) print "off\n1\nyes" }'; }

# Without --save, no file is made.
moves 20 | "$PROGRAM" > /dev/null
[ -z "$(ls -A)" ]

# A long sitting prints the same with a save as without, and other runs never get in between its
# moves. Its input stays open until they've finished trying.
mkfifo typed
"$PROGRAM" --seed 7 --save stop.sav < typed > saved.out &
player=$!
exec 3> typed
tries=0
until [ -s saved.out ]; do
  tries=$((tries + 1))
  [ "$tries" -lt 300 ]
  sleep 0.1
done

moves 400 >&3
for _ in $(seq 200); do
  status=0
  echo off | "$PROGRAM" --save stop.sav > out 2> err || status=$?
  [ "$status" = 2 ]
  [ ! -s out ]
  grep -q stop.sav err
done

exec 3>&-
wait "$player"
moves 400 | "$PROGRAM" --seed 7 | cmp - saved.out
[ "$(wc -c < stop.sav)" -lt 4096 ]

# A move that can't be written isn't shown, and leaves the save as it was.
cp stop.sav before.sav
printed=$(ulimit -f 1; moves 1 | "$PROGRAM" --save stop.sav 2>&1 || echo "exit $?")
case "$printed" in *stop.sav*"exit 2") ;; *) exit 1 ;; esac
cmp stop.sav before.sav

# Output that goes to a full disk stops the game, and the save stays at the line that was last seen.
echo | "$PROGRAM" --seed 11 --save unseen.sav > /dev/null
status=0
printf 'off\noff\n1\n' | "$PROGRAM" --save unseen.sav > /dev/full 2> err || status=$?
"$PROGRAM" --save unseen.sav < /dev/null | grep -q '^--- Line 2, '
[ "$status" = 101 ]
grep -q 'output' err

# A closed pipe still ends it quietly.
moves 400 | { "$PROGRAM" --save piped.sav 2> err || echo "$?" > status; } | head -n 1 > /dev/null
[ "$(cat status)" = 141 ]
[ ! -s err ]

# A refusal gives the real reason, for a file that's named as a folder, or a link into a missing one.
refused() {
  status=0
  echo off | "$PROGRAM" --save "$1" > out 2> err || status=$?
  [ "$status" = 2 ]
  [ "$(cat err)" = "mittens-off: \"$1\": $2" ]
}

refused stop.sav/ "it isn't a folder"
cmp stop.sav before.sav
ln -s moved/stop.sav link.sav
refused link.sav 'no such file or folder'
