Round 1
  What happened
    Damage: core~edge down
    Routine checks: 0 passed, 10000 failed
    Tick 6: o0 ran c0-100 on request, and it failed
    Tick 10: o1 ran c1-100 on request, and it failed
    Tick 13: o2 ran c2-100 on request, and it failed
    Tick 17: o3 ran c3-100 on request, and it failed
    Tick 20: o4 ran c4-100 on request, and it failed
    Tick 24: o5 ran c5-100 on request, and it failed
    Tick 27: o6 ran c6-100 on request, and it failed
    Tick 29: o7 ran c7-100 on request, and it failed
    Tick 32: o8 ran c8-100 on request, and it failed
    Tick 37: o9 ran c9-100 on request, and it failed
    Tick 40: o10 ran c10-100 on request, and it failed
    Tick 44: o11 ran c11-100 on request, and it failed
    Tick 48: o12 ran c12-100 on request, and it failed
    Tick 53: o13 ran c13-100 on request, and it failed
    Tick 57: o14 ran c14-100 on request, and it failed
    Tick 62: o15 ran c15-100 on request, and it failed
    Tick 65: o16 ran c16-100 on request, and it failed
    Tick 68: o17 ran c17-100 on request, and it failed
    Tick 71: o18 ran c18-100 on request, and it failed
    Tick 74: o19 ran c19-100 on request, and it failed
    Tick 78: o20 ran c20-100 on request, and it failed
    Tick 81: o21 ran c21-100 on request, and it failed
    Tick 84: o22 ran c22-100 on request, and it failed
    Tick 88: o23 ran c23-100 on request, and it failed
    Tick 90: o24 ran c24-100 on request, and it failed
    Tick 93: o25 ran c25-100 on request, and it failed
    Tick 97: o26 ran c26-100 on request, and it failed
    Tick 100: o27 ran c27-100 on request, and it failed
    Tick 103: o28 ran c28-100 on request, and it failed
    Tick 105: o29 ran c29-100 on request, and it failed
    Tick 110: o30 ran c30-100 on request, and it failed
    Tick 112: o31 ran c31-100 on request, and it failed
    Tick 116: o32 ran c32-100 on request, and it failed
    Tick 119: o33 ran c33-100 on request, and it failed
    Gossip: 36000 sent, 0 lost
  Partial diagnosis by o0, o2, o3, o5, o6, o10, o11, o12, o15, o16, o17, o18, o21, o22, o23,
      o29, o34, o35, o36, o37, o39, o40, o45, o46, o47, o48, o49, o51, o53, o56, o57, o60, o62, o69,
      o71, o73, o74, o77, o79, o80, o81, o85, o87, o88, o89, o91, o92, o94, o95, o96, o97, o99
    Reports: 0 passed, 10032 failed, 1 never arrived
    Likely broken: core~edge
      Other suspects: edge~v{0..198}, o{0..99}~core
      Explains 10,032 failures: c0-0, c0-1, c0-2, c0-3 and 10028 more
      Could narrow it down, but the round ended first: c32-100, c33-100, c34-100, c35-100 and 64
          more
    Never arrived, so not counted: c32-100
  Partial diagnosis by o1, o4, o7, o8, o9, o13, o14, o19, o20, o24, o25, o26, o27, o28, o30,
      o31, o32, o38, o41, o42, o43, o44, o50, o52, o54, o55, o58, o59, o61, o63, o64, o65, o66, o67,
      o68, o70, o72, o75, o76, o78, o82, o83, o84, o86, o90, o93, o98
    Reports: 0 passed, 10033 failed, 1 never arrived
    Likely broken: core~edge
      Other suspects: edge~v{0..198}, o{0..99}~core
      Explains 10,033 failures: c0-0, c0-1, c0-2, c0-3 and 10029 more
      Could narrow it down, but the round ended first: c33-100, c34-100, c35-100, c36-100 and 63
          more
    Never arrived, so not counted: c33-100
  Partial diagnosis by o33
    Reports: 0 passed, 10034 failed, 1 never arrived
    Likely broken: core~edge
      Other suspects: edge~v{0..198}, o{0..99}~core
      Explains 10,034 failures: c0-0, c0-1, c0-2, c0-3 and 10030 more
      Could narrow it down, but the round ended first: c34-100, c35-100, c36-100, c37-100 and 62
          more
    Never arrived, so not counted: c34-100
