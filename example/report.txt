Standing on 2026-11-20

Take-home privileges
Student  Minor   Major   May take home
ann      0 of 1  1 of 0  nothing (over allowance until 2027-05-11)
bo       0 of 1  0 of 0  own laptop
cy       0 of 2  0 of 1  any laptop
di       0 of 2  0 of 1  nothing

Loaners
Laptop  Student  Due         Due back now
X1      bo       2026-11-16  yes, overdue
X2      ann      2026-11-26  yes, a laptop is ready for them

Machines to retire
Laptop  Repeat faults  Where
L2      1              at bench

Who gets what next
Student  Gets
di       L4 as their own
cy       waits, as nothing is free
bo       still needs their loaner
ann      L1, their own, back

Checks to do
Laptop  Where
X2      with ann

Students' damage records
Student  Found       Laptop  Symptom         Diagnosis     Last sound
ann      2026-11-12  L1      cracked-screen  major damage  2026-09-02
cy       2026-11-20  L3      loose-hinge     pending       2026-09-02

Laptops' fault records
Laptop  Found       Symptom        Diagnosis     Repaired  Put down to
L2      2026-10-05  dead-battery   defect        yes       the device
L2      2026-11-09  dead-battery   defect        no        the device
L3      2026-09-02  scratched-lid  minor damage  no        the device (no earlier check)

Inventory
Laptop  Where     Condition   Defects  Repeat faults
L1      at shelf  usable      0        0
L2      at bench  to retire   2        1
L3      with cy   needs work  0        0
L4      at shelf  usable      0        0
X1      with bo   usable      0        0
X2      with ann  usable      0        0

Open appeals: none
