# Student Laptop Repair Standing

A library, with a small command, that tells careless handling from a bad laptop. It replays a school's log of handouts, checks, loaner swaps and diagnoses, and assigns each problem to a period of custody or to the device. Then it lists take-home privileges, loaners due back, machines to retire, and who gets what machine next.

    stet build
    tmp/main example/policy.txt example/log.txt --on 2026-11-20
    tmp/main example/policy.txt example/log.txt --show loaners --show next

The first prints [example/report.txt](example/report.txt). Without `--on`, the report is for today. `--help` lists the sections. The exit code is 1 for a mistake in the policy or the log, which is named by its line, 2 for a bad option or a file that can't be read, and 3 if the report can't be written.

## The policy
Names are single words, and case matters. A comment is a line that begins with `#`, or follows a lone `#`.

| Line | Meaning |
|-|-|
| `retire-after N` | N repeat faults retire a machine. A repeat is a defect whose symptom has been a defect on that laptop before, so with 1, a second bad battery retires it. |
| `group NAME minor N major N home RULE [for N days]` | How much minor and major damage a student is allowed. Within both, they may take home `nothing`, their `own-laptop`, or `any-laptop`, which includes a loaner. Over either, they may take nothing. Damage counts for that many days from when it was found, or else for good. |
| `stock PLACE...` | Places whose laptops can be offered to students. |
| `aside PLACE...` | Other places, such as a bench, a vendor or `lost`. |
| `symptoms NAME...` | What a check can find. A laptop has one open problem for each, so give a scratched screen and a cracked one different names. |

## The log
Each line begins with its date, as in `2026-09-02 handout L1 ann`, and lines go in the order that things happened.

| Entry | Meaning |
|-|-|
| `enroll STUDENT GROUP` | Adds a student, or changes their group. |
| `leave STUDENT` | A student who holds no laptop leaves. |
| `add LAPTOP regular\|loaner PLACE` | Adds a laptop. |
| `handout LAPTOP STUDENT` | A regular laptop goes from a place to a student, as their own. |
| `lend LAPTOP STUDENT due DATE` | Any laptop goes from a place to a student, on loan. |
| `swap LAPTOP LOANER PLACE due DATE` | A student's laptop goes to the place, and they're lent the loaner. |
| `extend LAPTOP due DATE` | Changes a loan's due date. |
| `move LAPTOP PLACE` | A laptop is returned, or goes to another place. |
| `check LAPTOP ok\|SYMPTOM...` | A condition check, with all that it found. |
| `diagnose LAPTOP SYMPTOM defect\|wear\|minor-damage\|major-damage [found DATE]` | Diagnoses an open problem. For one that's already repaired or diagnosed, give the date of the check that first found it. |
| `repair LAPTOP SYMPTOM` | Closes a problem. |
| `retire LAPTOP` | Takes a laptop out of service, or writes off a lost one. |

**Log a check just after a laptop goes out, and just before it comes back.** Damage counts against a student only if they held the laptop at the check that found it, at the check before, and all the time between. The report's "Checks to do" lists the laptops that still need the first of those.

## The library
The library is all of src/ but main.stet, and reads no file or clock. `policy_text.parse` and `log_text.replay` read the text above, or you can apply events yourself:

```stet
var school = School.new(policy)
school.apply(today, :enroll("ann", "year9"))  // This fails with a Refusal if it can't have happened.
school.apply(today, :add("L1", :regular, "shelf"))
standing = Standing.of(school, today)  // It has privileges, loans, machines, turns and findings.
expect standing.turns[0].offer == :spare("L1")
```

## What's proved, and what's only tested
These are proved of the library, for any events:
- A problem uses a student's allowance only if it's diagnosed as damage, one check didn't show it and a later one did, and that student held the laptop from the one to the other. A problem that first appears between two checks in a student's hands, with no move or repair between them, is always charged once it's diagnosed as damage.
- A problem that's recorded as a defect stays one, and uses nobody's allowance.
- Each laptop has one holder or place. An event moves the laptops that it names to where it says, and no others.
- A student is suspended exactly when the charges that still count exceed one of their group's allowances.
- A machine in service is listed to retire exactly when its repeat faults reach the policy's number. Only defects are counted.
- No machine is offered twice. One that's offered is in stock, isn't retired or due to be, and has nothing unrepaired but wear or minor damage.
- An event that's refused changes nothing.

These are only tested: reading the text and printing the tables, which events are refused, that a check, diagnosis or repair reaches the right laptop and problem, the date on which a suspension ends, the loaners due back, and that offers go to the right students in the right order. The tests include random logs that are compared with a separate model, and a district of 50,000 students, whose million entries take about a second and 210 MB.

Asking the library for a standing on a day before the school's last event is checked at run time, and panics.
