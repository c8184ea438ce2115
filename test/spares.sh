#!/bin/sh
# 100 offices each check 100 of 200 services over one dead link. No spare can settle that, so spares
# are run until the round ends, and every agent has news to plan by in every tick.
set -eu

# The argument is how many spares each office has, to the services that it doesn't check.
offices() {
  awk -v spares="$1" 'BEGIN {
    print "link core edge"
    for (s = 0; s < 200; s++) print "link edge v" s
    for (a = 0; a < 100; a++) {
      print "link o" a " core\nagent o" a
      for (s = 0; s < 100 + spares; s++) {
        print (s < 100 ? "check" : "spare"), "c" a "-" s, "o" a, "core edge v" (a + s) % 200
      }
    }
    print "round\ndown core edge"
  }'
}

# Runs the program this many times, and saves the last report and the processor time that they took.
run() {
  count=$1
  shift
  for _ in $(seq "$count"); do
    timeout 120 "$PROGRAM" "$@" > "$1.out" || { echo "$* failed, or was too slow"; exit 1; }
  done
  times > "$1.times"
}

seconds() { awk -F '[ms ]' 'NR == 2 { print 60 * $1 + $2 + 60 * $4 + $5 }' "$1.times"; }

# The first argument is the checksum of the report, and the rest are the program's. A run with the
# spares should take at most about as long as three without, and a fourth allows for noise. They run
# side by side, so that a busy machine slows both.
expect_pace() {
  checksum=$1
  name=$2
  shift 2
  grep -v '^spare' "$name" > none
  run 4 none "$@" &
  without=$!
  (run 1 "$name" "$@") || { wait; exit 1; }
  wait "$without"
  echo "$name $*: $(seconds "$name") s, and $(seconds none) s for four runs without the spares"
  awk "BEGIN { exit !($(seconds "$name") <= $(seconds none)) }"
  [ "$(cksum < "$name.out")" = "$checksum" ] || { echo "$name's report has changed"; exit 1; }
}

offices 100 > many-spares
expect_pace '4097325195 32898' many-spares
