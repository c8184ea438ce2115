Round 1
  What happened
    Damage: core~edge down
    Routine checks: 0 passed, 10000 failed
    Tick {6..105}: o0 ran c0-{100..199} on request, and it failed
    Tick {109..119}: o1 ran c1-{100..110} on request, and it failed
    Rechecks: 0 passed, 110591 failed
    Gossip: 36000 sent, 0 lost
  Partial diagnosis by o0, o8, o10, o13, o18, o37, o60, o84, o88, o92
    Reports: 0 passed, 10106 failed, 1 never arrived
    Likely broken: core~edge
      Other suspects: edge~v{0..199}, o{0..99}~core
      Explains 10,106 failures: c0-0, c0-1, c0-2, c0-3 and 10102 more
      Could narrow it down, but the round ended first: c1-106, c1-107, c1-108, c1-109 and 9890
          more
    Never arrived, so not counted: c1-106
  Partial diagnosis by o1
    Reports: 0 passed, 10111 failed, 1 never arrived
    Likely broken: core~edge
      Other suspects: edge~v{0..199}, o{0..99}~core
      Explains 10,111 failures: c0-0, c0-1, c0-2, c0-3 and 10107 more
      Could narrow it down, but the round ended first: c1-111, c1-112, c1-113, c1-114 and 9885
          more
    Never arrived, so not counted: c1-111
  Partial diagnosis by o2, o14, o22, o33, o35, o46, o52, o53, o62, o70, o77, o86
    Reports: 0 passed, 10109 failed, 1 never arrived
    Likely broken: core~edge
      Other suspects: edge~v{0..199}, o{0..99}~core
      Explains 10,109 failures: c0-0, c0-1, c0-2, c0-3 and 10105 more
      Could narrow it down, but the round ended first: c1-109, c1-110, c1-111, c1-112 and 9887
          more
    Never arrived, so not counted: c1-109
  Partial diagnosis by o3, o4, o7, o9, o17, o19, o20, o26, o31, o32, o39, o42, o44, o54, o55,
      o58, o64, o65, o73, o75, o76, o79, o81, o82, o83, o85, o93
    Reports: 0 passed, 10108 failed, 1 never arrived
    Likely broken: core~edge
      Other suspects: edge~v{0..199}, o{0..99}~core
      Explains 10,108 failures: c0-0, c0-1, c0-2, c0-3 and 10104 more
      Could narrow it down, but the round ended first: c1-108, c1-109, c1-110, c1-111 and 9888
          more
    Never arrived, so not counted: c1-108
  Partial diagnosis by o5, o6, o11, o12, o15, o16, o21, o23, o24, o25, o27, o28, o29, o30, o34,
      o36, o38, o40, o41, o45, o47, o48, o49, o50, o51, o57, o59, o61, o63, o66, o67, o69, o71, o72,
      o78, o80, o87, o89, o91, o94, o95, o96, o97, o98, o99
    Reports: 0 passed, 10107 failed, 1 never arrived
    Likely broken: core~edge
      Other suspects: edge~v{0..199}, o{0..99}~core
      Explains 10,107 failures: c0-0, c0-1, c0-2, c0-3 and 10103 more
      Could narrow it down, but the round ended first: c1-107, c1-108, c1-109, c1-110 and 9889
          more
    Never arrived, so not counted: c1-107
  Partial diagnosis by o43, o68, o90
    Reports: 0 passed, 10110 failed, 1 never arrived
    Likely broken: core~edge
      Other suspects: edge~v{0..199}, o{0..99}~core
      Explains 10,110 failures: c0-0, c0-1, c0-2, c0-3 and 10106 more
      Could narrow it down, but the round ended first: c1-110, c1-111, c1-112, c1-113 and 9886
          more
    Never arrived, so not counted: c1-110
  Partial diagnosis by o56, o74
    Reports: 0 passed, 10105 failed, 1 never arrived
    Likely broken: core~edge
      Other suspects: edge~v{0..199}, o{0..99}~core
      Explains 10,105 failures: c0-0, c0-1, c0-2, c0-3 and 10101 more
      Could narrow it down, but the round ended first: c1-105, c1-106, c1-107, c1-108 and 9891
          more
    Never arrived, so not counted: c1-105
