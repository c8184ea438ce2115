#!/bin/sh
# 100 agents in ten regions check 100 services in ten racks, which makes 10,000 routine checks.
set -eu

awk 'BEGIN {
  print "link core edge"
  for (n = 0; n < 10; n++) print "link region" n " core\nlink edge rack" n
  for (n = 0; n < 100; n++) {
    print "link office" n " region" int(n / 10) "\nlink rack" int(n / 10) " service" n
    print "agent office" n
  }
  for (a = 0; a < 100; a++) {
    to_core = "office" a " region" int(a / 10) " core"
    print "spare core" a, to_core
    print "spare edge" a, to_core, "edge"
    for (s = 0; s < 100; s++) print "check c" a "-" s, to_core, "edge rack" int(s / 10), "service" s
  }
  print "round\ndown core edge\nloss 20%"
  print "round\ndown rack3 service33\ndown rack5 service51\ndelay 5"
}' > scenario

"$PROGRAM" scenario > out

cat > expected <<'END'
Round 1
    Routine checks: 0 passed, 10000 failed
    Broken: core~edge
Round 2
    Routine checks: 9800 passed, 200 failed
    Broken: rack3~service33
    Broken: rack5~service51
END
grep -E '^Round|Routine checks|[Bb]roken|Partial|Contradiction' out | diff expected -
