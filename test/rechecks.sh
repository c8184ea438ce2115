#!/bin/sh
# 100 agents recheck 10,000 failed checks. Outages end all through the round, so there's news to
# plan by in nearly every tick. Each run takes seconds. The limit is only there to rule out minutes.
set -eu

expect_lines() {
  timeout 120 "$PROGRAM" --recheck 10 "$1" > out || { echo "$1 failed, or was too slow"; exit 1; }
  grep -E 'Rechecks|Reports|[Bb]roken|Unconfirmed|Partial|Contradiction' out | diff expected -
}

# Each check has a dead link of its own, and one in ten of those comes back.
awk 'BEGIN {
  print "link core edge"
  for (a = 0; a < 100; a++) {
    print "link office" a " core\nagent office" a
    for (s = 100 * a; s < 100 * (a + 1); s++) {
      print "link edge service" s "\ncheck c" s, "office" a, "core edge service" s
    }
  }
  print "round\ndelay 3"
  for (s = 0; s < 10000; s++) {
    print "down edge service" s, s % 10 ? "" : "until " (1 + int(s / 100) % 80)
  }
}' > many-faults

# A link that stays down fails 11 rechecks, and the others fail 2,900 between them.
{
  echo "    Rechecks: 1000 passed, 101900 failed"
  echo "    Reports: 1000 passed, 9000 failed, 0 never arrived"
  sed -n 's/^down \([^ ]*\) \([^ ]*\) $/    Broken: \1~\2/p' many-faults
} > expected
expect_lines many-faults

# The checks all go to the same services over one dead link, and each office's printer comes back.
awk 'BEGIN {
  print "link core edge"
  for (s = 0; s < 100; s++) print "link edge service" s
  for (a = 0; a < 100; a++) {
    print "link office" a " core\nlink office" a " printer" a "\nagent office" a
    print "check printer" a, "office" a, "printer" a
    print "spare core" a, "office" a, "core\nspare edge" a, "office" a, "core edge"
    for (s = 0; s < 100; s++) print "check c" a "-" s, "office" a, "core edge service" s
  }
  print "round\ndown core edge"
  for (a = 0; a < 100; a++) print "down office" a, "printer" a, "until", 1 + a
}' > one-fault

cat > expected <<'END'
    Rechecks: 100 passed, 110461 failed
    Reports: 101 passed, 10001 failed, 0 never arrived
    Broken: core~edge
END
expect_lines one-fault
