# Notes

## Open questions about the spec
- **Does a check just before a handout, or just after a return, count as "during their sole custody"?** Not here. Both checks have to be logged while the student holds the laptop, which is the reading that can't wrong a student.
- **Where does damage go if the laptop changed hands between the checks?** The spec offers a period of custody or the device. No one period can be shown, so it goes on the device's record, where it counts neither against a student nor toward retirement.
- **Does a problem count before it's diagnosed?** Not here, since it may turn out to be a defect.
- **Can a defect be diagnosed again as damage?** Not here, since the spec says "never". A mistaken line has to be corrected in the log.
- **What is a repeat fault?** Here, a defect with the same symptom as another defect of that laptop, not counting the first. Three dead batteries are two repeats.

## Rules that must always hold
1. Damage counts against a student only if it arose between two condition checks during their sole custody.
2. A fault diagnosed as a defect never uses a student's allowance.
3. Each laptop has exactly one holder or location at any time.
4. A student within their allowances isn't suspended from taking a laptop home, and one over them is.
5. A machine is listed for retirement when its repeat faults reach the technician's number, and never for a student's damage.
6. No machine is offered to two students, and nobody is offered one that is in use, broken or due to retire.
7. An entry that's refused changes nothing.
