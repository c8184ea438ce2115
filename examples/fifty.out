Round 1
  What happened
    Damage: pop1~pop2 down
    Routine checks: 1 passed, 50 failed
    Tick 2: denver ran denver-pop2 on request, and it failed
    Tick 4: boston ran boston-pop1 on request, and it passed
    Gossip: 1800 sent, 0 lost
  Diagnosis by albany, boston, camden, denver, eugene
    Reports: 2 passed, 51 failed, 0 never arrived
    Broken: pop1~pop2
      Explains 51 failures: albany-web, albany-mail, albany-dns, albany-files and 47 more
    Not cleared, but not needed to explain a failure: camden~east, eugene~west, pop2~pop3,
        pop3~edge and 13 more

Round 2
  What happened
    Damage: pop3~edge down, 30% of gossip lost, gossip up to 3 ticks late
    Routine checks: 1 passed, 50 failed
    Tick 5: denver ran denver-pop2 on request, and it passed
    Tick 7: camden ran camden-edge on request, and it failed
    Tick 10: eugene ran eugene-spine on request, and it failed
    Gossip: 1800 sent, 565 lost, 15 from an earlier round ignored
  Diagnosis by albany, boston, camden, denver, eugene
    Reports: 2 passed, 52 failed, 0 never arrived
    Likely broken: pop2~pop3 or pop3~edge
      Other suspects: camden~east, eugene~west, edge~spine, spine~rack1, spine~rack2, rack1~web,
          rack1~mail, rack1~dns, rack1~files, rack1~wiki, rack2~crm, rack2~chat, rack2~vpn,
          rack2~git, rack2~backup
      Explains 52 failures: albany-web, albany-mail, albany-dns, albany-files and 48 more
      No available probe can tell apart: pop2~pop3, pop3~edge
      No available probe can narrow this down.
    Not cleared, but not needed to explain a failure: boston~east

Round 3
  What happened
    Damage: pop1~pop2 down, denver stopped
    Routine checks: 1 passed, 40 failed
    Tick 16: boston ran boston-pop1 on request, and it passed
    Tick 17: camden ran camden-edge on request, and it failed
    Tick 18: eugene ran eugene-spine on request, and it failed
    Gossip: 1440 sent, 358 lost, 19 from an earlier round ignored
  Partial diagnosis by albany, boston, camden, eugene
    Reports: 2 passed, 42 failed, 10 never arrived
    Likely broken: pop1~pop2 or pop2~pop3 or pop3~edge
      Other suspects: camden~east, eugene~west, edge~spine, spine~rack1, spine~rack2, rack1~web,
          rack1~mail, rack1~dns, rack1~files, rack1~wiki, rack2~crm, rack2~chat, rack2~vpn,
          rack2~git, rack2~backup
      Explains 42 failures: albany-web, albany-mail, albany-dns, albany-files and 38 more
      No available probe can tell apart: pop1~pop2, pop2~pop3, pop3~edge
      No available probe can narrow this down.
      Could narrow it down, but out of reach: denver-pop2
    Never arrived, so not counted: denver-web, denver-mail, denver-dns, denver-files and 6 more
  Stopped, so no diagnosis: denver

Round 4
  What happened
    Damage: rack1~mail down, eugene~west down
    Routine checks: 37 passed, 14 failed
    Tick 16: eugene ran eugene-spine on request, and it failed
    Gossip: 1800 sent, 720 lost, 12 from an earlier round ignored
  Partial diagnosis by albany, boston, camden, denver
    Reports: 37 passed, 4 failed, 10 never arrived
    Broken: rack1~mail
      Explains 4 failures: albany-mail, boston-mail, camden-mail, denver-mail
    Never arrived, so not counted: eugene-web, eugene-mail, eugene-dns, eugene-files and 6 more
  Partial diagnosis by eugene
    Reports: 0 passed, 11 failed, 41 never arrived
    Broken: at least one of eugene~west, west~core, core~pop1, pop1~pop2, pop2~pop3, pop3~edge,
        edge~spine
      Explains 11 failures: eugene-web, eugene-mail, eugene-dns, eugene-files and 7 more
      No available probe can tell apart: eugene~west, west~core, core~pop1, pop1~pop2,
          pop2~pop3, pop3~edge, edge~spine
      Could narrow it down, but out of reach: albany-web, albany-mail, albany-dns, albany-files
          and 40 more
    Not cleared, but not needed to explain a failure: spine~rack1, spine~rack2, rack1~web,
        rack1~mail and 8 more
    Never arrived, so not counted: albany-web, albany-mail, albany-dns, albany-files and 37 more
