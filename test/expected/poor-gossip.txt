Round 1
  What happened
    Damage: core~edge down, 30% of gossip lost, gossip up to 5 ticks late
    Routine checks: 0 passed, 10000 failed
    Tick {15..30}: o0 ran c0-{100..115} on request, and it failed
    Tick 30: o1 ran c1-100 on request, and it failed
    Tick {31..34}: o0 ran c0-{116..119} on request, and it failed
    Tick {36..115}: o0 ran c0-{120..199} on request, and it failed
    Gossip: 36000 sent, 10821 lost
  Partial diagnosis by o0, o11, o29, o88
    Reports: 0 passed, 10101 failed, 1 never arrived
    Likely broken: core~edge
      Other suspects: edge~v{0..199}, o{0..99}~core
      Explains 10,101 failures: c0-0, c0-1, c0-2, c0-3 and 10097 more
      Could narrow it down, but the round ended first: c1-101, c1-102, c1-103, c1-104 and 9895
          more
    Never arrived, so not counted: c1-101
  Partial diagnosis by o1, o32, o55, o70
    Reports: 0 passed, 10098 failed, 1 never arrived
    Likely broken: core~edge
      Other suspects: edge~v{0..198}, o{0..99}~core
      Explains 10,098 failures: c0-0, c0-1, c0-2, c0-3 and 10094 more
      Could narrow it down, but the round ended first: c0-197, c0-198, c0-199, c1-101 and 9898
          more
    Never arrived, so not counted: c0-197
  Partial diagnosis by o2, o3, o4, o7, o10, o15, o17, o20, o23, o24, o31, o34, o38, o39, o47,
      o49, o51, o53, o57, o58, o59, o63, o69, o73, o76, o77, o79, o80, o81, o82, o93, o94, o95, o96,
      o98, o99
    Reports: 0 passed, 10095 failed, 1 never arrived
    Likely broken: core~edge
      Other suspects: edge~v{0..198}, o{0..99}~core
      Explains 10,095 failures: c0-0, c0-1, c0-2, c0-3 and 10091 more
      Could narrow it down, but the round ended first: c0-194, c0-195, c0-196, c0-197 and 9901
          more
    Never arrived, so not counted: c0-194
  Partial diagnosis by o5
    Reports: 0 passed, 10093 failed, 1 never arrived
    Likely broken: core~edge
      Other suspects: edge~v{0..198}, o{0..99}~core
      Explains 10,093 failures: c0-0, c0-1, c0-2, c0-3 and 10089 more
      Could narrow it down, but the round ended first: c0-192, c0-193, c0-194, c0-195 and 9903
          more
    Never arrived, so not counted: c0-192
  Partial diagnosis by o6, o9, o22, o25, o26, o30, o35, o37, o40, o41, o42, o46, o50, o68, o71,
      o72, o75, o78, o83, o84, o85, o87, o91
    Reports: 0 passed, 10099 failed, 1 never arrived
    Likely broken: core~edge
      Other suspects: edge~v{0..198}, o{0..99}~core
      Explains 10,099 failures: c0-0, c0-1, c0-2, c0-3 and 10095 more
      Could narrow it down, but the round ended first: c0-198, c0-199, c1-101, c1-102 and 9897
          more
    Never arrived, so not counted: c0-198
  Partial diagnosis by o8, o14, o18, o66
    Reports: 0 passed, 10094 failed, 1 never arrived
    Likely broken: core~edge
      Other suspects: edge~v{0..198}, o{0..99}~core
      Explains 10,094 failures: c0-0, c0-1, c0-2, c0-3 and 10090 more
      Could narrow it down, but the round ended first: c0-193, c0-194, c0-195, c0-196 and 9902
          more
    Never arrived, so not counted: c0-193
  Partial diagnosis by o12, o13, o19, o27, o28, o48, o52, o54, o61, o62, o67, o74, o90, o92, o97
    Reports: 0 passed, 10096 failed, 1 never arrived
    Likely broken: core~edge
      Other suspects: edge~v{0..198}, o{0..99}~core
      Explains 10,096 failures: c0-0, c0-1, c0-2, c0-3 and 10092 more
      Could narrow it down, but the round ended first: c0-195, c0-196, c0-197, c0-198 and 9900
          more
    Never arrived, so not counted: c0-195
  Partial diagnosis by o16, o21, o36, o44, o60, o86
    Reports: 0 passed, 10092 failed, 1 never arrived
    Likely broken: core~edge
      Other suspects: edge~v{0..198}, o{0..99}~core
      Explains 10,092 failures: c0-0, c0-1, c0-2, c0-3 and 10088 more
      Could narrow it down, but the round ended first: c0-191, c0-192, c0-193, c0-194 and 9904
          more
    Never arrived, so not counted: c0-191
  Partial diagnosis by o33, o45, o65, o89
    Reports: 0 passed, 10100 failed, 1 never arrived
    Likely broken: core~edge
      Other suspects: edge~v{0..198}, o{0..99}~core
      Explains 10,100 failures: c0-0, c0-1, c0-2, c0-3 and 10096 more
      Could narrow it down, but the round ended first: c0-199, c1-101, c1-102, c1-103 and 9896
          more
    Never arrived, so not counted: c0-199
  Partial diagnosis by o43, o56
    Reports: 0 passed, 10091 failed, 1 never arrived
    Likely broken: core~edge
      Other suspects: edge~v{0..198}, o{0..99}~core
      Explains 10,091 failures: c0-0, c0-1, c0-2, c0-3 and 10087 more
      Could narrow it down, but the round ended first: c0-190, c0-191, c0-192, c0-193 and 9905
          more
    Never arrived, so not counted: c0-190
  Partial diagnosis by o64
    Reports: 0 passed, 10090 failed, 1 never arrived
    Likely broken: core~edge
      Other suspects: edge~v{0..198}, o{0..99}~core
      Explains 10,090 failures: c0-0, c0-1, c0-2, c0-3 and 10086 more
      Could narrow it down, but the round ended first: c0-189, c0-190, c0-191, c0-192 and 9906
          more
    Never arrived, so not counted: c0-189
