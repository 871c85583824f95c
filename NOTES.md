# Notes

## Rules that must always hold
1. Damage counts against a student only if it arose between two condition checks during their sole custody.
2. A fault diagnosed as a defect never uses a student's allowance.
3. Each laptop has exactly one holder or location at any time.
4. An entry that's refused changes nothing.
5. A student within their allowances isn't suspended from taking a laptop home, and one over them is.
6. Damage that has lapsed or been waived never uses an allowance again, whatever is logged later.
7. Neither of a student's counts is ever raised by logging an appeal or a waiver, or by adding `one-charge-per-check`.
8. With `one-charge-per-check`, what one check finds never uses more than one allowance.
9. Once another student has held a laptop with a diagnosed problem unrepaired, no later diagnosis raises what that problem costs the first student, taken by itself. With `one-charge-per-check`, it can still come to count in place of a worse one whose diagnosis is made milder.
10. A diagnosis without `found DATE` never charges anyone while two appearances of that symptom on the laptop are undiagnosed.
11. When a diagnosis makes damage start to count, there's the full time to appeal it, unless a denial bars that.
12. Appeals, denials and waivers change no laptop's condition, fault record or retirement, and no offer or loan.
13. A statement names no other student, and its rows that count add up to the allowances that it shows as used.
14. A machine is listed for retirement when its repeat faults reach the technician's number, and never for a student's damage.
15. No machine is offered to two students, and nobody is offered one that is in use, broken or due to retire.
16. A student with no sound machine in hand always has a turn, and is never told that they still need a broken loaner. One who holds no machine is served before any who holds one.

## Other rules

### Whose problem it is
- A problem is the device's if it's wear, if the laptop's first check found it, or if the laptop was moved or repaired since the check before. A repair may have failed, or caused it.
- Damage to a loaner counts like any other. Moving a laptop to a place named `lost` uses no allowance.

### Diagnoses
- A diagnosis of damage needs `found DATE` for two appearances even if both are the device's. If the open problem came back, the refusal tells of the missing repair, even if that problem is already diagnosed or an earlier one isn't.
- A harsher diagnosis is refused after another student has had the laptop even if the first has left, or the damage is waived, under appeal or too old to count today, since it would still go on their record.
- A milder diagnosis is accepted whoever has had the laptop. The two allowances are separate, so changing major damage to minor suspends a student who has no minor allowance left.

### Appeals and waivers
- Waived damage that's diagnosed again as wear or a defect is the device's, and isn't marked as waived. If the wear becomes damage again, it's still waived.
- An appeal that a change to wear closed isn't reopened if the wear becomes damage again. The damage counts, and can be appealed afresh.
- An appeal stays open when its damage lapses or its student leaves. Appeals of one day are equally old, in whatever order they were logged.
- "If denied" is "over allowance" for a student who is over it already, even if that damage has lapsed.
- "Same incident as" names the problem that counts. If all of the check's major damage is excused, it names the first of that, in whatever order the damage was diagnosed and excused.

### Students and groups
- A damage record outlasts leaving, and what hasn't lapsed is judged by the student's present group.
- An `enroll` goes by its own date, so one that's typed in late, but dated before some damage lapsed, puts that damage under the new group. Even a group that a student is in for less than a day lapses their old damage for good, so a mistaken `enroll` has to be corrected in its own line, and not by another.

### Offers and loans
- A student may hold several laptops. A laptop has to be moved to a place before it goes to another student.
- A student's own laptop is kept for them even while they hold it and it needs work, or while it's lent to someone else. It isn't recalled for their sake.
- A student with no laptop to wait for gets a spare, or else a loan. Spares are lent once the loaners run out. The machine with the fewest defects goes first, and then by tag.
- A suspension doesn't change what a student is offered, only whether it may go home.
- Offers are advice. The log accepts a handout of any free regular laptop that hasn't been retired.
- If a loaner is due back for several reasons, the one given is the first of these: its date has come, the student has a sound laptop of their own, one is ready for them, it's due to retire, and it needs work.

### Reports and statements
- A report or a statement for an earlier day uses only what was logged by then, but the whole log has to be valid.
- A table that has no rows is printed as "none".
- A day that would fall past the end of the calendar never comes, so a statement says "counts" or "yes" in its place.
