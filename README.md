# Student Laptop Repair Standing

A library, with a small command, that tells careless handling from a bad laptop. It replays a school's log of handouts, checks, loaner swaps and diagnoses, and assigns each problem to a period of custody or to the device. Then it lists take-home privileges, loaners due back, machines to retire, and who gets what machine next.

    stet build
    tmp/main example/policy.txt example/log.txt --on 2026-11-20
    tmp/main example/policy.txt example/log.txt --show loaners --show next

The first prints [example/report.txt](example/report.txt). Without `--on`, the report is for today. `--help` lists the sections. The exit code is 1 for a mistake in the policy or the log, which is named by its line, 2 for a bad option or a file that can't be read, and 3 if the report can't be written.

## The policy
Names are single words, and case matters. A comment is a line that begins with `#`, or follows a lone `#`.

| Line | Meaning |
|-|-|
| `retire-after N` | N repeat faults retire a machine. A repeat is a defect whose symptom has been a defect on that laptop before, so with 1, a second bad battery retires it. |
| `group NAME minor N major N home RULE [for N days]` | How much minor and major damage a student is allowed. Within both, they may take home `nothing`, their `own-laptop`, or `any-laptop`, which includes a loaner. Over either, they may take nothing. Damage counts for that many days from when it was found, or else for good. |
| `stock PLACE...` | Places whose laptops can be offered to students. |
| `aside PLACE...` | Other places, such as a bench, a vendor or `lost`. |
| `symptoms NAME...` | What a check can find. A laptop has one open problem for each, so give a scratched screen and a cracked one different names. |

## The log
Each line begins with its date, as in `2026-09-02 handout L1 ann`, and lines go in the order that things happened.

| Entry | Meaning |
|-|-|
| `enroll STUDENT GROUP` | Adds a student, or changes their group. |
| `leave STUDENT` | A student who holds no laptop leaves. |
| `add LAPTOP regular\|loaner PLACE` | Adds a laptop. |
| `handout LAPTOP STUDENT` | A regular laptop goes from a place to a student, as their own. |
| `lend LAPTOP STUDENT due DATE` | Any laptop goes from a place to a student, on loan. |
| `swap LAPTOP LOANER PLACE due DATE` | A student's laptop goes to the place, and they're lent the loaner. |
| `extend LAPTOP due DATE` | Changes a loan's due date. |
| `move LAPTOP PLACE` | A laptop is returned, or goes to another place. |
| `check LAPTOP ok\|SYMPTOM...` | A condition check, with all that it found. |
| `diagnose LAPTOP SYMPTOM defect\|wear\|minor-damage\|major-damage [found DATE [number N]]` | Diagnoses an open problem. For one that's already repaired or diagnosed, give the date of the check that first found it. If the symptom was found, repaired and found again on that day, also say which problem, counting from 1. |
| `repair LAPTOP SYMPTOM` | Closes a problem. |
| `retire LAPTOP` | Takes a laptop out of service, or writes off a lost one. |

**A name is one student for good.** A new student who's enrolled under a leaver's name gets that damage record, with no warning. So use school IDs as names.

**Log a check just after a laptop goes out, and just before it comes back.** Damage counts against a student only if they held the laptop at the check that found it, at the check before, and all the time between. The report's "Checks to do" lists the laptops that still need the first of those.

**If unrepaired damage gets worse, log that as another symptom.** A diagnosis counts against whoever had the laptop when the problem was first found. So once another student has held the laptop with that problem unrepaired, even on loan, a diagnosis is refused if it would count against a student and is harsher than the present one, in the order wear, minor damage, major damage. If the earlier diagnosis was a mistake, correct its line.

**Diagnose a problem before the laptop goes to another student.** A first diagnosis is accepted however late it comes. Checks record no severity, so the log can't tell whether the damage got worse in the meantime, and all of it counts against the first student.

## The library
The library is all of src/ but main.stet, and reads no file or clock. To use it in another project, run `stet add DIR/src laptops/school` there, where DIR is this folder. Then import `laptops/school` for `School`, and any other module as in `laptops/school/standing`.

`policy_text.parse` and `log_text.replay` read the text above, or you can apply events yourself:

```stet
var school = School.new(policy)
school.apply(today, :enroll("ann", "year9"))  // This fails with a Refusal if it can't have happened.
school.apply(today, :add("L1", :regular, "shelf"))
standing = Standing.of(school, today)  // It has privileges, loans, machines, turns and findings.
expect standing.turns[0].offer == :spare("L1")
```

## What's proved, and what's only tested
These are proved of the library, for any policy and any events.

**Events**
- An event is accepted exactly when it can have happened: it's in date order, what it names exists, and the laptop, loan or problem is in a state that allows it. One that's refused changes nothing.
- Each laptop has one holder or place. An event moves the laptops that it names to where it says, and no others.
- A move, check or repair goes on the record of the laptop that it names, with its date. A repair closes just the problem that it names, and a diagnosis changes just the one that it names. Only a line with `found DATE` can change an earlier diagnosis. One that could mean either of two problems is refused, and every problem can be named.
- Only a handout makes a laptop a student's own. A student's wait starts when they enroll, and restarts only when they give up a laptop that was handed out.

**Damage and faults**
- A problem uses a student's allowance only if it's diagnosed as damage, one check didn't show it and a later one did, and that student held the laptop from the one to the other. A problem that first appears between two checks in a student's hands, with no move or repair between them, is always charged once it's diagnosed as damage.
- The "Last sound" date is that of the check just before the one that found the problem, in the same custody.
- A problem that's recorded as a defect stays one, and uses nobody's allowance.
- Once another student has held a laptop with a diagnosed problem unrepaired, nothing raises what the first is charged for it, in the order nothing, minor damage, major damage.
- A student is suspended exactly when the charges that still count exceed one of their group's allowances.
- Each problem is on a student's record or else on its laptop's, and the two have as many rows as there are problems. The damage on a student's record is just what they're charged for.
- A machine in service is listed to retire exactly when its repeat faults reach the policy's number. Only defects are counted.
- A laptop needs a check exactly when a student holds it, and it hasn't had one since it was last moved or repaired.

**Offers and loans**

A machine needs work if it has an unrepaired problem that's undiagnosed, a defect or major damage. It's sound if it neither needs work nor is due to retire. A student needs a laptop unless they hold a sound one that was handed out. The laptop that's kept for a student is only the last one handed out to them.
- Each student who needs a laptop has one turn, and nobody else has any. They're served in three bands: those who hold no machine, then those whose machines all need work or are due to retire, and then those with a sound loaner. Within a band, the order is by longest wait and then by name.
- Once a student has had to wait, those who are served later are offered no machine but their own.
- A student with no sound machine in hand always has a turn, and is never told that they still need their loaner.
- No machine is offered twice. One that's offered is in stock, isn't retired or due to be, and has nothing unrepaired but wear or minor damage.
- While a student needs their own laptop, it's offered to nobody else, and is offered to them once it's ready. Until then they're offered only a loan.
- If anyone has to wait, every machine that's ready has been offered. If a student with no laptop to wait for is left with a loan, every regular laptop that's ready has been offered.
- Each loan is listed once. It's due back exactly when its date has come, the student has a sound laptop of their own or is offered one, or the loaner is due to retire or needs work, and the reason given is true.

**Where the proofs stop.** They run from `School.apply` to the `Standing`, and on to the rows of the two record tables. They cover the calls that return, and don't rule out a panic. Of the text log, they say only that a replay applies nothing after its day.

These are only tested:
- Reading the policy and the log, and that a replay has all the entries up to its day.
- The words and layout of the tables, the rows of the other six, the order of every list but the turns, and the exit codes.
- Which reason is given for refusing an event, and which for recalling a loaner if several are true.
- The date on which a suspension ends.
- Which of the free machines goes to which student.
- The inventory's counts, and its conditions other than "to retire".

The tests compare the whole standing with a separate model, on random logs under random policies, both event by event and replayed from text to an earlier day. They also run a district of 50,000 students, whose million entries take about a second and 210 MB. Time grows with the square of the problems on any one laptop, and of the times that one problem's diagnosis is made harsher, which starts to show at about 10,000.

Asking the library for a standing on a day before the school's last event is checked at run time, and panics.
