# Reviews
The owner has since decided all the cases below. Numbers 1, 2, 10, 11 and 12 are mended, and the others keep their answers.

## After "One drop counts once" (6f76aa6)
**No bug found.**

### What was tried
- 10,000 random logs under random policies, through the built program, against a separate model that was written for this review. It compared the report's tables but the laptops' fault records, every statement, and refused diagnoses, appeals, denials and waivers. Three in four had `one-charge-per-check`, and half had entries after `--on`. Nothing differed.
- The largest numbers, the ends of the calendar, bad dates, time zones, odd names, repeated options, and files that are empty, swapped, linked, piped or not UTF-8. Output to a full disk exits with 3.
- The library from another project, with an empty tag, a symptom named twice, a three-way tie and a refused swap. A standing for a day before the last event panics, as README.md says.
- A million entries of daily loans, 100,000 appeals by one student, and 200,000 students in the queue each take about a second. One laptop with 20,000 problems takes 4 seconds.

### For the owner to decide
Each of these follows README.md or NOTES.md, but could hurt someone. All were seen with example/policy.txt, where Ann and Bo are in year9 and Ann was handed L1 and it was checked ok. Numbers 2 to 4 add `one-charge-per-check`.

1. **Ann can be suspended for Bo's damage, even after two clean checks.** A check in her hands finds `cracked-screen`, which nobody diagnoses. Her next check is `ok`, and so is Bo's when he gets L1. A month later his check finds `cracked-screen`, and `diagnose L1 cracked-screen major-damage` suspends Ann, with no warning, and leaves Bo's record empty. Should a late first diagnosis need `found DATE` once another student has had the laptop?
2. **Damage can start to count when it's too late to appeal.** Ann has used her minor allowance. On October 5, one check's `cracked-screen` is diagnosed as major and its `loose-hinge` as minor, so the hinge is "same incident". On November 1 the screen is changed to a defect. The hinge now suspends her, and "May appeal" is "no", as its 14 days ran out while it didn't count. Only a waiver helps. Should they run from when it starts to count?
3. **Winning an appeal can change nothing.** The screen and the hinge are both major. Ann appeals the screen, the only one that her statement says counts. The hinge counts in its place, so she's suspended during the appeal, and after the waiver on October 25, when it's too late to appeal the hinge. Should excusing the worst excuse its check?
4. **Waiving major damage also lets off that check's minor damage,** even if it's diagnosed after the waiver. It also means that a harsher diagnosis can lower a count: if both are minor and the screen is waived, the hinge counts until the screen is changed to major, and then nothing does.
5. **A repair that isn't logged hides what comes next.** Ann's `missing-key` is diagnosed, and replaced without a `repair` line. Bo's checks are `ok` and then `missing-key`, and nothing is recorded against him. In the same way, a dead battery that comes back after a clean check isn't a repeat fault. Should the report point out an open problem that a check left out?
6. **A student isn't charged if a check is missed.** A screen that's found cracked on the line after `swap`, and not the line before, is the device's. So is one that's found a month after a key was repaired in Ann's hands, with no check between.
7. **A milder diagnosis can suspend a student.** In year11, with two minor problems and one major, Ann is within her allowances. Changing the major one to minor suspends her.
8. **A mistaken name in `enroll` gives no warning.** A new student under a leaver's name gets that suspension, and a statement that shows the leaver's damage. And `ann` with a pasted no-break space after it is a second student who prints just like the first, so the change of group that was meant doesn't happen.
9. **A lost laptop costs nothing, and is still kept for its student,** who's offered only a loan until it's retired.

## A second look at the same code (0c1c541)
**No bug found.**

### What was tried
- 3,000 random logs through the built program, against a new model of what the first review left out: the laptops' fault records, and 24,000 entries that should be refused, such as handouts, loans, swaps, repairs and retirements. Nothing differed.
- Following each of those reports. Its offers are accepted in any order, and doing its checks empties that list. A suspension ends on just the day given, and an appeal is accepted on its "May appeal" day and refused on the next.
- The example's files cut short within each line, 6,000 copies with words changed or added, a log given twice, tabs, NULs, and names with wide, combining or control characters. Nothing panicked, and `-` is refused as a file.
- A student with 100,000 laptops or periods, 100,000 who leave and rejoin, 200,000 machines to offer, a check of a million words, and 500,000 lines that end in CR. Each takes under 2 seconds.
- The library from another project, run and tested, with line breaks in names. Changing a copy of a school leaves the original alone.

### For the owner to decide
None of these breaks a written rule, but each could hurt someone. They use the same policy and students as above, and the numbers carry on.

10. **A comment can hide the next entry, with no warning.** Ann is suspended for her screen. The log ends with `# Knocked off her desk.`, a soft line break (U+2028 or a vertical tab, which a word processor can leave), and her `waive` entry. The waiver is taken as part of the comment, so she stays suspended. Should those characters end a line, or be refused?
11. **Bo can be suspended by a diagnosis meant for Ann.** Her `cracked-screen` is repaired before it's diagnosed. Bo gets L1, and his checks are `ok` and then `cracked-screen`. The vendor's verdict on her screen, logged as `diagnose L1 cracked-screen major-damage`, suspends Bo and leaves hers pending. Should it need `found DATE` when two such problems await diagnosis?
12. **Moving up a year can bring back a suspension that has ended.** Ann's three minor problems of 2026-10-05 suspend her until 2027-04-03. `2027-09-01 enroll ann year11` suspends her again until 2027-10-05, since damage counts for longer there. Should lapsed damage stay lapsed?
13. **Lines that are pasted twice count twice.** One day's `check`, `diagnose ... defect` and `repair` of a dead battery, given twice, list L1 to retire. The same for a key's minor damage, with a closing `check L1 ok`, suspends Ann, even with `one-charge-per-check`.
14. **A fault that's repaired but never diagnosed doesn't retire a laptop.** After five such dead batteries, L1 is "usable", has no repeat faults, and is offered back to Ann.
15. **Shortening `appeal-within` can stop every report.** Ann appealed on the tenth day of 14. With the limit changed to 7, that old line is refused, even for an `--on` before it. Should a new limit apply only from some date?
16. **A student can keep two sound loaners while another has nothing.** With L1 on the bench, Ann holds X1 and X2. Neither is due back, and Bo "waits, as nothing is free".
17. **Swapping a student's own laptop back makes it a loan.** After `swap X1 L1 shelf due DATE`, Ann holds her own sound L1, but "still needs their loaner", and L1 goes overdue.
18. **A leaver can't be given a statement,** even with an appeal still open. `--student ann` exits with 2, as the ticket asked.
19. **A log that's cut short in its last word can name the wrong student.** With both enrolled, `handout L2 s12` cut to `handout L2 s1` is accepted. Should a last line with no line ending get a warning?
