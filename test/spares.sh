#!/bin/sh
# 100 offices each check 100 services over one dead link. No spare can settle that, so spares are
# run until the round ends, and the agents keep getting news to plan by.
set -eu

expected=$(dirname "$0")/expected

# The argument is how many spares each office has, to those of 200 services that it doesn't check.
offices() {
  awk -v spares="$1" 'BEGIN {
    print "link core edge"
    for (s = 0; s < 200; s++) print "link edge v" s
    for (a = 0; a < 100; a++) {
      print "link o" a " core\nagent o" a
      for (s = 0; s < 100 + spares; s++) {
        print (s < 100 ? "check" : "spare"), "c" a "-" s, "o" a, "core edge v" (a + s) % 200
      }
    }
    print "round\ndown core edge"
  }'
}

# Runs the program this many times, and saves the last report and the processor time that they took.
run() {
  count=$1
  shift
  for _ in $(seq "$count"); do
    timeout 120 "$PROGRAM" "$@" > "$1.out" || { echo "$* failed, or was too slow"; exit 1; }
  done
  times > "$1.times"
}

seconds() { awk -F '[ms ]' 'NR == 2 { print 60 * $1 + $2 + 60 * $4 + $5 }' "$1.times"; }

# A run with the spares mustn't outlast this many without. They run side by side, so that a busy
# machine slows both. Then come the scenario, whose report is in expected/, and any options.
expect_pace() {
  limit=$1
  name=$2
  shift 2
  grep -v '^spare' "$name" > none
  run "$limit" none "$@" &
  without=$!
  (run 1 "$name" "$@") || { wait; exit 1; }
  wait "$without"
  echo "$name $*: $(seconds "$name") s, and $(seconds none) s for $limit runs without the spares"
  awk "BEGIN { exit !($(seconds "$name") <= $(seconds none)) }"
  awk -f "$expected/unfold.awk" "$expected/$name.txt" | diff - "$name.out"
}

# It should take at most about three times as long, and a fourth run allows for noise.
offices 100 > many-spares
expect_pace 4 many-spares

# With rechecks, gossip carries a tick for each probe, so spares cost more even if none is run.
offices 100 > rechecked-spares
expect_pace 6 rechecked-spares --recheck 10

# Each request has to travel to another agent.
offices 1 > one-spare
expect_pace 4 one-spare

# The agents are further apart in what they know.
{ offices 100; printf 'loss 30%%\ndelay 5\n'; } > poor-gossip
expect_pace 4 poor-gossip

# Each office has its own services, and a spare that passes, which changes a hundred clues.
awk 'BEGIN {
  print "link core edge"
  for (a = 0; a < 100; a++) {
    print "link o" a " r" a "\nlink r" a " core\nagent o" a "\nspare n" a, "o" a, "r" a
    for (s = 100 * a; s < 100 * (a + 1); s++) {
      print "link edge v" s "\ncheck c" s, "o" a, "r" a, "core edge v" s
    }
  }
  print "round\ndown core edge"
}' > passing-spares
expect_pace 4 passing-spares
