Round 1
  What happened
    Damage: core~edge down
    Routine checks: 0 passed, 10000 failed
    Tick 6: o0 ran n0 on request, and it passed
    Tick 10: o1 ran n1 on request, and it passed
    Tick 13: o2 ran n2 on request, and it passed
    Tick 17: o3 ran n3 on request, and it passed
    Tick 20: o4 ran n4 on request, and it passed
    Tick 24: o5 ran n5 on request, and it passed
    Tick 27: o6 ran n6 on request, and it passed
    Tick 29: o7 ran n7 on request, and it passed
    Tick 32: o8 ran n8 on request, and it passed
    Tick 37: o9 ran n9 on request, and it passed
    Tick 40: o10 ran n10 on request, and it passed
    Tick 44: o11 ran n11 on request, and it passed
    Tick 48: o12 ran n12 on request, and it passed
    Tick 53: o13 ran n13 on request, and it passed
    Tick 57: o14 ran n14 on request, and it passed
    Tick 62: o15 ran n15 on request, and it passed
    Tick 65: o16 ran n16 on request, and it passed
    Tick 68: o17 ran n17 on request, and it passed
    Tick 71: o18 ran n18 on request, and it passed
    Tick 74: o19 ran n19 on request, and it passed
    Tick 78: o20 ran n20 on request, and it passed
    Tick 81: o21 ran n21 on request, and it passed
    Tick 84: o22 ran n22 on request, and it passed
    Tick 88: o23 ran n23 on request, and it passed
    Tick 90: o24 ran n24 on request, and it passed
    Tick 93: o25 ran n25 on request, and it passed
    Tick 97: o26 ran n26 on request, and it passed
    Tick 100: o27 ran n27 on request, and it passed
    Tick 103: o28 ran n28 on request, and it passed
    Tick 105: o29 ran n29 on request, and it passed
    Tick 110: o30 ran n30 on request, and it passed
    Tick 112: o31 ran n31 on request, and it passed
    Tick 116: o32 ran n32 on request, and it passed
    Tick 119: o33 ran n33 on request, and it passed
    Gossip: 36000 sent, 0 lost
  Partial diagnosis by o0, o2, o3, o5, o6, o10, o11, o12, o15, o16, o17, o18, o21, o22, o23,
      o29, o34, o35, o36, o37, o39, o40, o45, o46, o47, o48, o49, o51, o53, o56, o57, o60, o62, o69,
      o71, o73, o74, o77, o79, o80, o81, o85, o87, o88, o89, o91, o92, o94, o95, o96, o97, o99
    Reports: 32 passed, 10000 failed, 1 never arrived
    Likely broken: core~edge
      Other suspects: r0~core, edge~v{0..99}, r1~core, edge~v{100..199}, r2~core, edge~v{200..299},
          r3~core, edge~v{300..399}, r4~core, edge~v{400..499}, r5~core, edge~v{500..599}, r6~core,
          edge~v{600..699}, r7~core, edge~v{700..799}, r8~core, edge~v{800..899}, r9~core,
          edge~v{900..999}, r10~core, edge~v{1000..1099}, r11~core, edge~v{1100..1199}, r12~core,
          edge~v{1200..1299}, r13~core, edge~v{1300..1399}, r14~core, edge~v{1400..1499}, r15~core,
          edge~v{1500..1599}, r16~core, edge~v{1600..1699}, r17~core, edge~v{1700..1799}, r18~core,
          edge~v{1800..1899}, r19~core, edge~v{1900..1999}, r20~core, edge~v{2000..2099}, r21~core,
          edge~v{2100..2199}, r22~core, edge~v{2200..2299}, r23~core, edge~v{2300..2399}, r24~core,
          edge~v{2400..2499}, r25~core, edge~v{2500..2599}, r26~core, edge~v{2600..2699}, r27~core,
          edge~v{2700..2799}, r28~core, edge~v{2800..2899}, r29~core, edge~v{2900..2999}, r30~core,
          edge~v{3000..3099}, r31~core, edge~v{3100..3199}, o32~r32, r32~core, edge~v{3200..3299},
          o33~r33, r33~core, edge~v{3300..3399}, o34~r34, r34~core, edge~v{3400..3499}, o35~r35,
          r35~core, edge~v{3500..3599}, o36~r36, r36~core, edge~v{3600..3699}, o37~r37, r37~core,
          edge~v{3700..3799}, o38~r38, r38~core, edge~v{3800..3899}, o39~r39, r39~core,
          edge~v{3900..3999}, o40~r40, r40~core, edge~v{4000..4099}, o41~r41, r41~core,
          edge~v{4100..4199}, o42~r42, r42~core, edge~v{4200..4299}, o43~r43, r43~core,
          edge~v{4300..4399}, o44~r44, r44~core, edge~v{4400..4499}, o45~r45, r45~core,
          edge~v{4500..4599}, o46~r46, r46~core, edge~v{4600..4699}, o47~r47, r47~core,
          edge~v{4700..4799}, o48~r48, r48~core, edge~v{4800..4899}, o49~r49, r49~core,
          edge~v{4900..4999}, o50~r50, r50~core, edge~v{5000..5099}, o51~r51, r51~core,
          edge~v{5100..5199}, o52~r52, r52~core, edge~v{5200..5299}, o53~r53, r53~core,
          edge~v{5300..5399}, o54~r54, r54~core, edge~v{5400..5499}, o55~r55, r55~core,
          edge~v{5500..5599}, o56~r56, r56~core, edge~v{5600..5699}, o57~r57, r57~core,
          edge~v{5700..5799}, o58~r58, r58~core, edge~v{5800..5899}, o59~r59, r59~core,
          edge~v{5900..5999}, o60~r60, r60~core, edge~v{6000..6099}, o61~r61, r61~core,
          edge~v{6100..6199}, o62~r62, r62~core, edge~v{6200..6299}, o63~r63, r63~core,
          edge~v{6300..6399}, o64~r64, r64~core, edge~v{6400..6499}, o65~r65, r65~core,
          edge~v{6500..6599}, o66~r66, r66~core, edge~v{6600..6699}, o67~r67, r67~core,
          edge~v{6700..6799}, o68~r68, r68~core, edge~v{6800..6899}, o69~r69, r69~core,
          edge~v{6900..6999}, o70~r70, r70~core, edge~v{7000..7099}, o71~r71, r71~core,
          edge~v{7100..7199}, o72~r72, r72~core, edge~v{7200..7299}, o73~r73, r73~core,
          edge~v{7300..7399}, o74~r74, r74~core, edge~v{7400..7499}, o75~r75, r75~core,
          edge~v{7500..7599}, o76~r76, r76~core, edge~v{7600..7699}, o77~r77, r77~core,
          edge~v{7700..7799}, o78~r78, r78~core, edge~v{7800..7899}, o79~r79, r79~core,
          edge~v{7900..7999}, o80~r80, r80~core, edge~v{8000..8099}, o81~r81, r81~core,
          edge~v{8100..8199}, o82~r82, r82~core, edge~v{8200..8299}, o83~r83, r83~core,
          edge~v{8300..8399}, o84~r84, r84~core, edge~v{8400..8499}, o85~r85, r85~core,
          edge~v{8500..8599}, o86~r86, r86~core, edge~v{8600..8699}, o87~r87, r87~core,
          edge~v{8700..8799}, o88~r88, r88~core, edge~v{8800..8899}, o89~r89, r89~core,
          edge~v{8900..8999}, o90~r90, r90~core, edge~v{9000..9099}, o91~r91, r91~core,
          edge~v{9100..9199}, o92~r92, r92~core, edge~v{9200..9299}, o93~r93, r93~core,
          edge~v{9300..9399}, o94~r94, r94~core, edge~v{9400..9499}, o95~r95, r95~core,
          edge~v{9500..9599}, o96~r96, r96~core, edge~v{9600..9699}, o97~r97, r97~core,
          edge~v{9700..9799}, o98~r98, r98~core, edge~v{9800..9899}, o99~r99, r99~core,
          edge~v{9900..9999}
      Explains 10,000 failures: c0, c1, c2, c3 and 9996 more
      Could narrow it down, but the round ended first: n32, n33, n34, n35 and 64 more
    Never arrived, so not counted: n32
  Partial diagnosis by o1, o4, o7, o8, o9, o13, o14, o19, o20, o24, o25, o26, o27, o28, o30,
      o31, o32, o38, o41, o42, o43, o44, o50, o52, o54, o55, o58, o59, o61, o63, o64, o65, o66, o67,
      o68, o70, o72, o75, o76, o78, o82, o83, o84, o86, o90, o93, o98
    Reports: 33 passed, 10000 failed, 1 never arrived
    Likely broken: core~edge
      Other suspects: r0~core, edge~v{0..99}, r1~core, edge~v{100..199}, r2~core, edge~v{200..299},
          r3~core, edge~v{300..399}, r4~core, edge~v{400..499}, r5~core, edge~v{500..599}, r6~core,
          edge~v{600..699}, r7~core, edge~v{700..799}, r8~core, edge~v{800..899}, r9~core,
          edge~v{900..999}, r10~core, edge~v{1000..1099}, r11~core, edge~v{1100..1199}, r12~core,
          edge~v{1200..1299}, r13~core, edge~v{1300..1399}, r14~core, edge~v{1400..1499}, r15~core,
          edge~v{1500..1599}, r16~core, edge~v{1600..1699}, r17~core, edge~v{1700..1799}, r18~core,
          edge~v{1800..1899}, r19~core, edge~v{1900..1999}, r20~core, edge~v{2000..2099}, r21~core,
          edge~v{2100..2199}, r22~core, edge~v{2200..2299}, r23~core, edge~v{2300..2399}, r24~core,
          edge~v{2400..2499}, r25~core, edge~v{2500..2599}, r26~core, edge~v{2600..2699}, r27~core,
          edge~v{2700..2799}, r28~core, edge~v{2800..2899}, r29~core, edge~v{2900..2999}, r30~core,
          edge~v{3000..3099}, r31~core, edge~v{3100..3199}, r32~core, edge~v{3200..3299}, o33~r33,
          r33~core, edge~v{3300..3399}, o34~r34, r34~core, edge~v{3400..3499}, o35~r35, r35~core,
          edge~v{3500..3599}, o36~r36, r36~core, edge~v{3600..3699}, o37~r37, r37~core,
          edge~v{3700..3799}, o38~r38, r38~core, edge~v{3800..3899}, o39~r39, r39~core,
          edge~v{3900..3999}, o40~r40, r40~core, edge~v{4000..4099}, o41~r41, r41~core,
          edge~v{4100..4199}, o42~r42, r42~core, edge~v{4200..4299}, o43~r43, r43~core,
          edge~v{4300..4399}, o44~r44, r44~core, edge~v{4400..4499}, o45~r45, r45~core,
          edge~v{4500..4599}, o46~r46, r46~core, edge~v{4600..4699}, o47~r47, r47~core,
          edge~v{4700..4799}, o48~r48, r48~core, edge~v{4800..4899}, o49~r49, r49~core,
          edge~v{4900..4999}, o50~r50, r50~core, edge~v{5000..5099}, o51~r51, r51~core,
          edge~v{5100..5199}, o52~r52, r52~core, edge~v{5200..5299}, o53~r53, r53~core,
          edge~v{5300..5399}, o54~r54, r54~core, edge~v{5400..5499}, o55~r55, r55~core,
          edge~v{5500..5599}, o56~r56, r56~core, edge~v{5600..5699}, o57~r57, r57~core,
          edge~v{5700..5799}, o58~r58, r58~core, edge~v{5800..5899}, o59~r59, r59~core,
          edge~v{5900..5999}, o60~r60, r60~core, edge~v{6000..6099}, o61~r61, r61~core,
          edge~v{6100..6199}, o62~r62, r62~core, edge~v{6200..6299}, o63~r63, r63~core,
          edge~v{6300..6399}, o64~r64, r64~core, edge~v{6400..6499}, o65~r65, r65~core,
          edge~v{6500..6599}, o66~r66, r66~core, edge~v{6600..6699}, o67~r67, r67~core,
          edge~v{6700..6799}, o68~r68, r68~core, edge~v{6800..6899}, o69~r69, r69~core,
          edge~v{6900..6999}, o70~r70, r70~core, edge~v{7000..7099}, o71~r71, r71~core,
          edge~v{7100..7199}, o72~r72, r72~core, edge~v{7200..7299}, o73~r73, r73~core,
          edge~v{7300..7399}, o74~r74, r74~core, edge~v{7400..7499}, o75~r75, r75~core,
          edge~v{7500..7599}, o76~r76, r76~core, edge~v{7600..7699}, o77~r77, r77~core,
          edge~v{7700..7799}, o78~r78, r78~core, edge~v{7800..7899}, o79~r79, r79~core,
          edge~v{7900..7999}, o80~r80, r80~core, edge~v{8000..8099}, o81~r81, r81~core,
          edge~v{8100..8199}, o82~r82, r82~core, edge~v{8200..8299}, o83~r83, r83~core,
          edge~v{8300..8399}, o84~r84, r84~core, edge~v{8400..8499}, o85~r85, r85~core,
          edge~v{8500..8599}, o86~r86, r86~core, edge~v{8600..8699}, o87~r87, r87~core,
          edge~v{8700..8799}, o88~r88, r88~core, edge~v{8800..8899}, o89~r89, r89~core,
          edge~v{8900..8999}, o90~r90, r90~core, edge~v{9000..9099}, o91~r91, r91~core,
          edge~v{9100..9199}, o92~r92, r92~core, edge~v{9200..9299}, o93~r93, r93~core,
          edge~v{9300..9399}, o94~r94, r94~core, edge~v{9400..9499}, o95~r95, r95~core,
          edge~v{9500..9599}, o96~r96, r96~core, edge~v{9600..9699}, o97~r97, r97~core,
          edge~v{9700..9799}, o98~r98, r98~core, edge~v{9800..9899}, o99~r99, r99~core,
          edge~v{9900..9999}
      Explains 10,000 failures: c0, c1, c2, c3 and 9996 more
      Could narrow it down, but the round ended first: n33, n34, n35, n36 and 63 more
    Never arrived, so not counted: n33
  Partial diagnosis by o33
    Reports: 34 passed, 10000 failed, 1 never arrived
    Likely broken: core~edge
      Other suspects: r0~core, edge~v{0..99}, r1~core, edge~v{100..199}, r2~core, edge~v{200..299},
          r3~core, edge~v{300..399}, r4~core, edge~v{400..499}, r5~core, edge~v{500..599}, r6~core,
          edge~v{600..699}, r7~core, edge~v{700..799}, r8~core, edge~v{800..899}, r9~core,
          edge~v{900..999}, r10~core, edge~v{1000..1099}, r11~core, edge~v{1100..1199}, r12~core,
          edge~v{1200..1299}, r13~core, edge~v{1300..1399}, r14~core, edge~v{1400..1499}, r15~core,
          edge~v{1500..1599}, r16~core, edge~v{1600..1699}, r17~core, edge~v{1700..1799}, r18~core,
          edge~v{1800..1899}, r19~core, edge~v{1900..1999}, r20~core, edge~v{2000..2099}, r21~core,
          edge~v{2100..2199}, r22~core, edge~v{2200..2299}, r23~core, edge~v{2300..2399}, r24~core,
          edge~v{2400..2499}, r25~core, edge~v{2500..2599}, r26~core, edge~v{2600..2699}, r27~core,
          edge~v{2700..2799}, r28~core, edge~v{2800..2899}, r29~core, edge~v{2900..2999}, r30~core,
          edge~v{3000..3099}, r31~core, edge~v{3100..3199}, r32~core, edge~v{3200..3299}, r33~core,
          edge~v{3300..3399}, o34~r34, r34~core, edge~v{3400..3499}, o35~r35, r35~core,
          edge~v{3500..3599}, o36~r36, r36~core, edge~v{3600..3699}, o37~r37, r37~core,
          edge~v{3700..3799}, o38~r38, r38~core, edge~v{3800..3899}, o39~r39, r39~core,
          edge~v{3900..3999}, o40~r40, r40~core, edge~v{4000..4099}, o41~r41, r41~core,
          edge~v{4100..4199}, o42~r42, r42~core, edge~v{4200..4299}, o43~r43, r43~core,
          edge~v{4300..4399}, o44~r44, r44~core, edge~v{4400..4499}, o45~r45, r45~core,
          edge~v{4500..4599}, o46~r46, r46~core, edge~v{4600..4699}, o47~r47, r47~core,
          edge~v{4700..4799}, o48~r48, r48~core, edge~v{4800..4899}, o49~r49, r49~core,
          edge~v{4900..4999}, o50~r50, r50~core, edge~v{5000..5099}, o51~r51, r51~core,
          edge~v{5100..5199}, o52~r52, r52~core, edge~v{5200..5299}, o53~r53, r53~core,
          edge~v{5300..5399}, o54~r54, r54~core, edge~v{5400..5499}, o55~r55, r55~core,
          edge~v{5500..5599}, o56~r56, r56~core, edge~v{5600..5699}, o57~r57, r57~core,
          edge~v{5700..5799}, o58~r58, r58~core, edge~v{5800..5899}, o59~r59, r59~core,
          edge~v{5900..5999}, o60~r60, r60~core, edge~v{6000..6099}, o61~r61, r61~core,
          edge~v{6100..6199}, o62~r62, r62~core, edge~v{6200..6299}, o63~r63, r63~core,
          edge~v{6300..6399}, o64~r64, r64~core, edge~v{6400..6499}, o65~r65, r65~core,
          edge~v{6500..6599}, o66~r66, r66~core, edge~v{6600..6699}, o67~r67, r67~core,
          edge~v{6700..6799}, o68~r68, r68~core, edge~v{6800..6899}, o69~r69, r69~core,
          edge~v{6900..6999}, o70~r70, r70~core, edge~v{7000..7099}, o71~r71, r71~core,
          edge~v{7100..7199}, o72~r72, r72~core, edge~v{7200..7299}, o73~r73, r73~core,
          edge~v{7300..7399}, o74~r74, r74~core, edge~v{7400..7499}, o75~r75, r75~core,
          edge~v{7500..7599}, o76~r76, r76~core, edge~v{7600..7699}, o77~r77, r77~core,
          edge~v{7700..7799}, o78~r78, r78~core, edge~v{7800..7899}, o79~r79, r79~core,
          edge~v{7900..7999}, o80~r80, r80~core, edge~v{8000..8099}, o81~r81, r81~core,
          edge~v{8100..8199}, o82~r82, r82~core, edge~v{8200..8299}, o83~r83, r83~core,
          edge~v{8300..8399}, o84~r84, r84~core, edge~v{8400..8499}, o85~r85, r85~core,
          edge~v{8500..8599}, o86~r86, r86~core, edge~v{8600..8699}, o87~r87, r87~core,
          edge~v{8700..8799}, o88~r88, r88~core, edge~v{8800..8899}, o89~r89, r89~core,
          edge~v{8900..8999}, o90~r90, r90~core, edge~v{9000..9099}, o91~r91, r91~core,
          edge~v{9100..9199}, o92~r92, r92~core, edge~v{9200..9299}, o93~r93, r93~core,
          edge~v{9300..9399}, o94~r94, r94~core, edge~v{9400..9499}, o95~r95, r95~core,
          edge~v{9500..9599}, o96~r96, r96~core, edge~v{9600..9699}, o97~r97, r97~core,
          edge~v{9700..9799}, o98~r98, r98~core, edge~v{9800..9899}, o99~r99, r99~core,
          edge~v{9900..9999}
      Explains 10,000 failures: c0, c1, c2, c3 and 9996 more
      Could narrow it down, but the round ended first: n34, n35, n36, n37 and 62 more
    Never arrived, so not counted: n34
