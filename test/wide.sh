#!/bin/sh
# 100 agents each check 100 services of their own, so 10,000 failed checks have 10,000 suspects.
# Each run takes a few seconds. The limit is only there for work that grows with the square of that.
set -eu

# The first argument says whether the probes of the shared links are checks or spares.
network() {
  awk -v kind="$1" 'BEGIN {
    print "link core edge"
    for (a = 0; a < 100; a++) {
      print "link office" a " core\nagent office" a
      print kind, "near" a, "office" a, "core\n" kind, "far" a, "office" a, "core edge"
      for (s = 100 * a; s < 100 * (a + 1); s++) {
        print "link edge service" s "\ncheck c" s, "office" a, "core edge service" s
      }
    }
    print "round"
  }'
}

# The scenario's verdicts have to be just the links that it says are down.
expect_found() {
  timeout 45 "$PROGRAM" "$1" > out || { echo "$1 failed, or took over 45 seconds"; exit 1; }
  sed -n 's/^down \(.*\) \(.*\)/    Broken: \1~\2/p' "$1" > expected
  grep -E '[Bb]roken|Partial|Contradiction' out | diff expected -
}

{ network spare; echo "down core edge"; } > one-fault
expect_found one-fault

network check > many-faults
awk 'BEGIN { for (s = 0; s < 10000; s++) print "down edge service" s }' >> many-faults
expect_found many-faults

# Every service is out, and --impact adds nothing but the list of them.
mv out plain
timeout 45 "$PROGRAM" --impact many-faults > out || { echo "--impact failed, or was slow"; exit 1; }
sed '/^    Reports: /a\
    Out of service: service0, service1, service2, service3 and 9996 more' plain | diff - out
