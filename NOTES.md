# Notes

## Rules that must always hold
1. Damage counts against a student only if it arose between two condition checks during their sole custody.
2. A fault diagnosed as a defect never uses a student's allowance.
3. Each laptop has exactly one holder or location at any time.
4. A student within their allowances isn't suspended from taking a laptop home, and one over them is.
5. A machine is listed for retirement when its repeat faults reach the technician's number, and never for a student's damage.
6. No machine is offered to two students, and nobody is offered one that is in use, broken or due to retire.
7. An entry that's refused changes nothing.
8. Once another student has held a laptop with a diagnosed problem unrepaired, no later diagnosis raises what that problem costs the first student, taken by itself. With `one-charge-per-check`, it can still come to count in place of a worse one whose diagnosis is made milder, whoever has had the laptop.
9. A student with no sound machine in hand always has a turn, and is never told that they still need a broken loaner.
10. A student who holds no machine is served before any who holds one.
11. Waived damage never uses an allowance again, whatever is logged later, and logging an appeal or a waiver never raises either of a student's counts.
12. Appeals, denials and waivers change no laptop's condition, fault record or retirement, and no offer or loan.
13. A statement names no other student, and its rows that count add up to the allowances that it shows as used.
14. With `one-charge-per-check`, what one check finds never uses more than one allowance.
15. Adding `one-charge-per-check` never raises either of a student's counts, and without it nothing is "same incident".
16. A diagnosis without `found DATE` never charges anyone while two appearances of that symptom on the laptop are undiagnosed.
17. Damage that has lapsed never counts again, whatever is logged later.
18. When a diagnosis makes damage start to count, there's the full time to appeal it, unless a denial bars that.

## Other rules
- Both checks must be logged while the student holds the laptop, so one just before a handout or just after a return doesn't count. Damage across a change of hands is the device's, and doesn't count toward retirement.
- Checks record no severity.
- An undiagnosed problem uses no allowance.
- A defect is final. A mistaken line has to be corrected in the log.
- A repeat fault is a defect with the same symptom as an earlier defect of that laptop. Three dead batteries are two repeats.
- Moving a laptop to a place named `lost` uses no allowance.
- A diagnosis of damage needs `found DATE` for two appearances even if both are the device's. If the open problem came back, the refusal tells of the missing repair, even if that problem is already diagnosed or an earlier one isn't.
- A repair interrupts sole custody. What the next check finds is the device's, since the repair may have failed or caused it.
- What a laptop's first check finds is the device's. So is wear, which doesn't count toward retirement.
- A harsher diagnosis is refused after another student has had the laptop even if the first has left, or the damage is waived, under appeal or too old to count today, since it would still go on their record.
- A milder diagnosis is accepted whoever has had the laptop. The two allowances are separate, so changing major damage to minor suspends a student who has no minor allowance left.
- Each symptom is its own problem, so without `one-charge-per-check`, one drop can use two allowances unless one is waived. Damage to a loaner counts like any other.
- With `one-charge-per-check`, an appeal or a waiver is still about one problem. If it's the one that counted, the next that's just as severe counts in its place, with no more time to appeal it. Minor damage never takes the place of excused major damage, in whatever order they were diagnosed and excused.
- "Same incident as" names the problem that counts. If all of the check's major damage is excused, it names the first of that.
- Waived damage that's diagnosed again as wear or a defect is the device's, and isn't marked as waived. If the wear becomes damage again, it's still waived.
- An appeal that a change to wear closed isn't reopened if the wear becomes damage again. The damage counts, and can be appealed afresh.
- An appeal stays open when its damage lapses or its student leaves. Appeals of one day are equally old, in whatever order they were logged.
- "If denied" is "over allowance" for a student who is over it already, even if that damage has lapsed.
- A day that would fall past the end of the calendar never comes, so a statement says "counts" or "yes" in its place.
- A statement's table that has no rows is printed as "none", like the report's.
- A report or a statement for an earlier day uses only what was logged by then, but the whole log has to be valid.
- A name is one student for good. A damage record outlasts leaving, and what hasn't lapsed is judged by the student's present group.
- An `enroll` goes by its own date. One that's typed in late, but dated before some damage lapsed, puts that damage under the new group.
- Even a group that a student is in for less than a day lapses their old damage for good. So a mistaken `enroll` has to be corrected in its own line, and not by another.
- A student may hold several laptops. A laptop has to be moved to a place before it goes to another student.
- A student's wait isn't restarted when they return a loaner or change group, or when a machine in their hands comes to need work or be due to retire.
- A student's own laptop is the last one handed out to them since they joined, so only the later of two handouts is kept. It's kept for them while they need one, even if they hold it while it needs work or it's lent in the meantime, unless it's retired, due to retire or handed out to someone else. Until it's ready, they're offered only a loan.
- A laptop that's lent out isn't recalled for its owner's sake.
- A student with no laptop to wait for gets a spare, or else a loan. Spares are lent once the loaners run out. The machine with the fewest defects goes first, and then by tag.
- A suspension doesn't change what a student is offered, only whether it may go home.
- Offers are advice. The log accepts a handout of any free regular laptop that hasn't been retired.
- A loaner is due back from its due date, or sooner if the student has a sound laptop of their own, one is ready for them, the loaner is due to retire, or it needs work. The reason given is the first of those that applies.
