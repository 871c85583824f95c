2026-09-01 enroll ann year9
2026-09-01 enroll bo year9
2026-09-01 enroll cy year11
2026-09-01 add L1 regular shelf
2026-09-01 add L2 regular shelf
2026-09-01 add L3 regular shelf
2026-09-01 add L4 regular shelf
2026-09-01 add X1 loaner shelf
2026-09-01 add X2 loaner shelf

2026-09-02 handout L1 ann
2026-09-02 check L1 ok
2026-09-02 handout L2 bo
2026-09-02 check L2 ok
2026-09-02 handout L3 cy
2026-09-02 check L3 scratched-lid  # It came like that.
2026-09-02 diagnose L3 scratched-lid minor-damage

# Bo's battery fails, and later fails again. That's the machine.
2026-10-05 check L2 dead-battery
2026-10-05 diagnose L2 dead-battery defect
2026-10-05 repair L2 dead-battery
2026-10-05 check L2 ok
2026-11-09 check L2 dead-battery
2026-11-09 swap L2 X1 bench due 2026-11-16
2026-11-09 check X1 ok
2026-11-10 diagnose L2 dead-battery defect

# Ann drops hers. That's Ann.
2026-11-12 check L1 cracked-screen
2026-11-12 swap L1 X2 vendor due 2026-11-26
2026-11-17 diagnose L1 cracked-screen major-damage
2026-11-19 repair L1 cracked-screen
2026-11-19 move L1 shelf

2026-11-20 check L3 scratched-lid loose-hinge
2026-11-20 enroll di year7
