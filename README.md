# Student Laptop Repair Standing

This program helps a school's technician tell careless handling from a bad laptop. You write a policy, and keep a log of handouts, condition checks, loaner swaps, diagnoses and repairs. The program replays the log, and puts each problem down to a period of custody or to the device. It then lists take-home privileges, loaners due back, machines to retire, and who gets what machine next. It also keeps track of appeals and waivers, and writes a statement for one student's family.

It's a library with a small command. The library's main rules are proved, such as that a defect never counts against a student, while reading the files and laying out the tables are only tested. [The last section](#whats-proved-and-whats-only-tested) says just which is which.

## A first report
The [example's policy](example/policy.txt) allows Ann and Bo no major damage, and retires a machine at its first repeat fault. In the [example's log](example/log.txt), Bo's battery fails twice, and these lines tell how Ann cracked her screen:

    2026-09-02 handout L1 ann
    2026-09-02 check L1 ok
    2026-11-12 check L1 cracked-screen
    2026-11-12 swap L1 X2 vendor due 2026-11-26
    2026-11-17 diagnose L1 cracked-screen major-damage

Build the command in this folder, and ask for three sections of the report:

    stet build
    tmp/main example/policy.txt example/log.txt --on 2026-11-20 --show privileges --show retire --show next

It prints this:

    Standing on 2026-11-20

    Take-home privileges
    Student  Minor   Major   May take home
    ann      0 of 1  1 of 0  nothing (over allowance until 2027-05-11)
    bo       0 of 1  0 of 0  own laptop
    cy       0 of 2  0 of 1  any laptop
    di       0 of 2  0 of 1  nothing

    Machines to retire
    Laptop  Repeat faults  Where
    L2      1              at bench

    Who gets what next
    Student  Gets
    di       L4 as their own
    cy       waits, as nothing is free
    bo       still needs their loaner
    ann      L1, their own, back

Ann's screen cracked between two checks in her hands, so she's suspended from taking a laptop home. Bo's batteries were defects, so they cost him nothing, and his laptop, L2, is to be retired.

Without `--show`, you get [the whole report](example/report.txt), whose sections `--help` lists. Without `--on`, the report is for today. The exit code is 1 for a mistake in the policy or the log, which is named by its line. It's 2 for a bad option, a `--student` who isn't enrolled or a file that can't be read, and 3 if the report can't be written.

## The policy
In both the policy and the log, names are single words, and case matters. A comment is a line that begins with `#`, or follows a lone `#`. Use ordinary line breaks. Any line, even a comment, is refused if it has a vertical tab, a form feed, U+0085, U+2028 or U+2029, which a word processor can leave.

| Line | Meaning |
|-|-|
| `retire-after N` | N repeat faults retire a machine. A repeat is a defect whose symptom has been a defect on that laptop before, so with 1, a second bad battery retires it. |
| `appeal-within N days` | An appeal is allowed through the Nth day after the diagnosis was made or last changed. Without this line, no appeal is late. |
| `one-charge-per-check` | Of the damage that one `check` line first finds, only the worst counts. It also changes the time to appeal. See [One drop counts once](#one-drop-counts-once). |
| `group NAME minor N major N home RULE [for N days]` | How much minor and major damage a student is allowed. Within both, they may take home `nothing`, their `own-laptop`, or `any-laptop`, which includes a loaner. Over either, they may take nothing. Damage counts for that many days from when it was found, or else for good. |
| `stock PLACE...` | Places whose laptops can be offered to students. |
| `aside PLACE...` | Other places, such as a bench, a vendor or `lost`. |
| `symptoms NAME...` | What a check can find. A laptop has one open problem for each, so give a scratched screen and a cracked one different names. |

A changed policy applies to the whole log. So a shorter `appeal-within` can refuse an old appeal, and then no report is printed, even for an earlier day.

## The log
Each line begins with its date, and lines go in the order that things happened.

### Students
| Entry | Meaning |
|-|-|
| `enroll STUDENT GROUP` | Adds a student, or changes their group. |
| `leave STUDENT` | A student who holds no laptop leaves. |

A name is one student for good, so use school IDs as names. A new student who's enrolled under a leaver's name gets that damage record, with no warning.

Damage that has lapsed never counts again. On the day of an `enroll`, whatever is already too old to count under the student's previous group stays so. This goes by the day found, even if the damage is diagnosed, or its appeal is denied, later. A leaver's previous group is the one that they left. Newer damage follows the new group.

### Laptops and loans
| Entry | Meaning |
|-|-|
| `add LAPTOP regular\|loaner PLACE` | Adds a laptop. |
| `handout LAPTOP STUDENT` | A regular laptop goes from a place to a student, as their own. |
| `lend LAPTOP STUDENT due DATE` | Any laptop goes from a place to a student, on loan. |
| `swap LAPTOP LOANER PLACE due DATE` | A student's laptop goes to the place, and they're lent the loaner. |
| `extend LAPTOP due DATE` | Changes a loan's due date. |
| `move LAPTOP PLACE` | A laptop is returned, or goes to another place. |
| `retire LAPTOP` | Takes a laptop out of service, or writes off a lost one. |

### Checks and repairs
| Entry | Meaning |
|-|-|
| `check LAPTOP ok\|SYMPTOM...` | A condition check, with all that it found. |
| `repair LAPTOP SYMPTOM` | Closes a problem. |

Log a check just after a laptop goes out, and just before it comes back. Damage counts against a student only if they held the laptop at the check that found it, at the check before, and all the time between. The report's "Checks to do" lists the laptops that still need the first of those checks.

Log every repair. Until you do, a symptom that comes back is still the old problem, even after clean checks and in another student's hands.

Take care when you paste. A check, diagnosis and repair that are pasted twice count twice, which can retire a laptop or suspend a student.

### Diagnoses
| Entry | Meaning |
|-|-|
| `diagnose LAPTOP SYMPTOM defect\|wear\|minor-damage\|major-damage [found DATE [number N]]` | Diagnoses an open problem, or the one that the date names. A defect is final, so correct a mistaken one in its own line. |

Diagnose every problem. Until you do, it uses no allowance, and a fault that's repaired but never diagnosed doesn't count toward retirement.

Diagnose it before the laptop goes to another student. A first diagnosis is accepted however late it comes, and checks record no severity, so damage that got worse in the meantime all counts against the first student.

Add `found DATE`, the date of the check that first found the problem, in these three cases:
- The problem that you mean is already repaired or diagnosed.
- You're diagnosing damage, and an earlier problem with that symptom on that laptop was repaired but still awaits its diagnosis.
- You're diagnosing damage, and a check has left the open problem out and a later one has named it again. If this is really a new problem, insert the missing repair instead.

In the last two, the line could mean either of two appearances, so it's refused without the date. If the symptom was found, repaired and found again on the day that you give, also add `number N`, counting from 1.

If unrepaired damage gets worse, log that as another symptom, since a diagnosis counts against whoever had the laptop when the problem was first found. Once another student has held the laptop with that problem unrepaired, even on loan, a diagnosis is refused if it would count against a student and is harsher than the present one, in the order wear, minor damage, major damage. If the earlier diagnosis was a mistake, correct its line.

### Appeals and waivers
These entries name a problem as a diagnosis does. It must be diagnosed damage on a student's record, even a leaver's or too old to count, and not already waived.

| Entry | Meaning |
|-|-|
| `appeal LAPTOP SYMPTOM found DATE [number N]` | Opens an appeal, during which the damage uses no allowance. It's refused if it's late, one is open, or one was denied since the diagnosis last changed. |
| `deny LAPTOP SYMPTOM found DATE [number N]` | Closes an open appeal. The damage counts again, and lapses when it always would have. |
| `waive LAPTOP SYMPTOM found DATE [number N]` | Excuses the damage for good, at any time, and closes any appeal. |

Changing the diagnosis to a defect or wear also closes an appeal. A change between minor and major leaves it open, and repeating a diagnosis changes nothing. Don't excuse anyone by a false diagnosis, since wear offers a smashed laptop for use, and a defect can retire it.

## An appeal, from start to end
In the example, Ann's cracked screen was diagnosed as major damage on November 17, and she's suspended. The report names other students, so give her family the statement that `--on 2026-11-20 --student ann` prints in its place. That can't be used with `--show`.

    Statement for ann on 2026-11-20

    Take-home privileges
    Student  Minor   Major   May take home
    ann      0 of 1  1 of 0  nothing (over allowance until 2027-05-11)

    Laptops held
    Laptop  From        To
    L1      2026-09-02  2026-11-12
    X2      2026-11-12  now

    Problems
    Found       Laptop  Symptom         Diagnosis     Last sound  Status                   May appeal
    2026-11-12  L1      cracked-screen  major damage  2026-09-02  counts until 2027-05-11  by 2026-12-01

It has each problem that was first found while she held the laptop. The Status is the first that applies of "the device's", "awaits diagnosis", "waived", "under appeal", "lapsed", "same incident as SYMPTOM" and "counts", with the first day that it won't, if there is one. "May appeal" is "no", "by" the last day allowed, or "yes" if there's no limit.

Her parents say that someone knocked the laptop off her desk, so log their appeal:

    2026-11-23 appeal L1 cracked-screen found 2026-11-12

She may take her laptop home while it's open. Her record says "major damage, under appeal", and `--show appeals` says where she'd stand if that appeal alone were denied:

    Open appeals
    Student  Appealed    Found       Laptop  Symptom         Diagnosis     If denied
    ann      2026-11-23  2026-11-12  L1      cracked-screen  major damage  over allowance

End it with one of these:

    2026-11-25 waive L1 cracked-screen found 2026-11-12
    2026-11-25 deny L1 cracked-screen found 2026-11-12

After the waiver, her record says "major damage, waived", and it never counts again. After the denial, she's suspended until 2027-05-11, as before.

## One drop counts once
Each symptom is its own problem, so a single drop that caused two symptoms counts twice. Either waive one of them, or put `one-charge-per-check` in the policy.

With that setting, when one `check` line first finds several problems that would count against a student, only the worst does: major damage before minor, and then the symptom named first on that line. The counts, suspensions and "If denied" all follow from that. The other damage stays on the student's record, marked "same incident" unless it's under appeal or waived, and a statement names the worst, as in "same incident as cracked-screen".

- The log can't tell one accident from two. Unrelated damage also counts once if a single check finds it all. Separate check lines count separately, even on one day, and a problem that's seen again belongs to the check that first found it.
- The choice follows the present diagnoses, whoever has had the laptop since. If the worst turns out to be a defect or wear, the next counts.
- The time to appeal is shared. It runs from the latest day that a diagnosis was made or changed for any problem first found by the same check, so the setting can make an appeal timely that would be late without it. Repeating a diagnosis restarts nothing, nor does an appeal, a denial or a waiver. A denial still bars another appeal until that problem's own diagnosis changes.
- An appeal or a waiver is about one problem. The next that's just as severe then counts in its place, so excuse each of those to excuse the whole drop.
- Minor damage never takes the place of major damage that's under appeal or waived, since excusing a student mustn't raise their minor count. So if you've waived the major half of a drop to make it count once, adding the setting leaves neither half counting.

## Who gets what next
A machine needs work if it has an unrepaired problem that's undiagnosed, a defect or major damage. It's sound if it neither needs work nor is due to retire. A student needs a laptop unless they hold a sound one that was handed out. Their own laptop is the last one handed out to them since they joined. They no longer have one to wait for once it's retired, due to retire or handed out to someone else.

- Each student who needs a laptop has one turn, and nobody else has any. They're served in three bands: those who hold no machine, then those whose machines all need work or are due to retire, and then those with a sound loaner. Within a band, the order is by longest wait and then by name.
- Only a handout makes a laptop a student's own. A student's wait starts when they enroll, and restarts only when they give up a laptop that was handed out.
- Once a student has had to wait, those who are served later are offered no machine but their own.
- A student with no sound machine in hand always has a turn, and is never told that they still need their loaner.
- No machine is offered twice. One that's offered is in stock, isn't retired or due to be, and has nothing unrepaired but wear or minor damage.
- While a student needs their own laptop, it's offered to nobody else, and is offered to them once it's ready. Until then they're offered only a loan.
- If anyone has to wait, every machine that's ready has been offered. If a student with no laptop to wait for is left with a loan, every regular laptop that's ready has been offered.
- Each loan is listed once. It's due back exactly when its date has come, the student has a sound laptop of their own or is offered one, or the loaner is due to retire or needs work, and the reason given is true.

## The library
The library is all of src/ but main.stet, and reads no file or clock. To use it in another project, run `stet add DIR/src laptops/school` there, where DIR is this folder. Then import `laptops/school` for `School`, and any other module as in `laptops/school/standing`.

`policy_text.parse` and `log_text.replay` read the text above, or you can apply events yourself:

```stet
var school = School.new(policy)
school.apply(today, :enroll("ann", "year9"))
school.apply(today, :add("L1", :regular, "shelf"))
standing = Standing.of(school, today)
expect standing.turns[0].offer == :spare("L1")
```

| Call | What it does |
|-|-|
| `School.new(policy)` | Makes an empty school. The policy's `one_charge_per_check` turns on one charge per check. |
| `school.apply(date, event)` | Applies one entry, such as an `:appeal`, a `:deny` or a `:waive`. It fails with a `Refusal` if that can't have happened, such as `:came_back` or `:earlier_undiagnosed` for damage that needs its date. |
| `Standing.of(school, today)` | Gives the `privileges`, `loans`, `machines`, `turns`, `findings` and `appeals`. A privilege's `lapsed_through` is the last day whose damage no longer counts against that student. A finding that's "same incident" has the worst's symptom in `same_incident_as`. |
| `Statement.of(school, "ann", today)` | Gives her statement, or none if she isn't enrolled. Each problem has a status, such as `:same_incident`. `report.statement_text` lays the tables out. |

Asking for a standing or a statement on a day before the school's last event is checked at run time, and panics.

## What's proved, and what's only tested

### Proved
These are proved of the library, for any policy and any events. Damage is "charged" if it uses a student's allowance, or would but for its age.

**Events**
- An event is accepted exactly when it's in date order, what it names exists, and the laptop, loan or problem is in a state that allows it. One that's refused changes nothing.
- Each laptop has one holder or place. An event moves just the laptops that it names, to where it says, and a move, check or repair goes into that laptop's history with its date.
- A repair or a diagnosis changes just the problem that it names. Only a line with `found DATE` can change an earlier diagnosis. A date that fits two problems is refused without a number, and every problem can be named.
- A diagnosis without `found DATE` changes nobody's charges while two appearances of that symptom on the laptop are undiagnosed.

**Damage**
- A problem uses a student's allowance only if it's diagnosed as damage, one check didn't show it and a later one did, and that student held the laptop from the one to the other. Its "Last sound" date is that of the check just before, in the same custody.
- A new problem that appears between two checks in a student's hands, with no move or repair between them, is always charged once it's diagnosed as damage, unless it's under appeal, waived or "same incident".
- A defect stays one, and uses nobody's allowance.
- Once another student has held a laptop with a problem unrepaired, its diagnosis can't be changed to one that costs the first student more. A first diagnosis or a denied appeal can still charge them, and with `one-charge-per-check` the problem can come to count in place of another.
- A student is suspended exactly when the charges that still count exceed one of their group's allowances.
- A charge has lapsed exactly when it's too old under the student's present group, or was too old under their previous group on the day of an `enroll`. Once it has, no event on that day or later makes it count again.
- Each problem has one row, on a student's record or else on its laptop's. A student is charged for just the damage on their record that isn't under appeal, waived or "same incident".

**Appeals, waivers and statements**
- An appeal, a denial or a waiver is accepted exactly when the rules above allow it, and changes only whether the problem that it names is under appeal, denied or waived. It changes no laptop's holder, loan, history, diagnoses or repeat faults, or whether it needs work or is retired.
- When a diagnosis makes any damage start to be charged, or changes its charge, there's the full time from that day to appeal it, unless a denial bars that.
- Damage uses no allowance while it's under appeal, and never again once it's waived. An appeal or a waiver never raises either count of any student.
- Just the enrolled students have statements. Each has the student's own minor and major counts, and its problems that count add up to those. Every problem on it was found while that student held the laptop.

**One charge per check**
- With `one-charge-per-check`, at most one of the problems that a check first finds is charged. Without it, nothing is "same incident".
- It lets damage off in just two cases. The damage is minor, and the same check first found major damage, even if that's under appeal or waived. Or the same check first found damage that's just as severe, is recorded ahead of it, and isn't under appeal or waived.
- For the same problems, diagnoses and appeals, adding it never raises either count of any student.

**Machines, offers and loans**
- A machine in service is listed to retire exactly when its repeat faults reach the policy's number. Only defects are counted.
- A laptop needs a check exactly when a student holds it, and it hasn't had one since it was last moved or repaired.
- The turns, offers and loans follow every rule that's listed under [Who gets what next](#who-gets-what-next).

The proofs run from `School.apply` to the `Standing` and the `Statement`, and on to which of the report's two record tables lists each problem. They cover the calls that return, and don't rule out a panic. Of the text log, they say only that a replay applies nothing after its day.

### Only tested
The tests cover these, and no proof does:
- Reading the policy and the log, with the line breaks that are refused, and that a replay has all the entries up to its day.
- What the two record tables print under "Diagnosis", "Repaired" and "Put down to", including the marks "under appeal", "waived" and "same incident".
- The rows of the report's other seven tables and of a statement, the layout of all of them, the order of every list but the turns, and the exit codes.
- Which reason is given for refusing an event, and which for recalling a loaner if several are true.
- The date on which a suspension ends.
- That a log gives the very same offers and recalls without its appeals, denials and waivers.
- That a check's problems are recorded in the order that its line names them, so that a tie goes to the symptom named first. Also which rows say "same incident", and the symptom that they name.
- That `one-charge-per-check` changes no machine, offer or loan, nothing else on the records, and no refusal but of a late appeal.
- The list of open appeals, with its "If denied".
- That a statement's text names no other student and leaves out none of the student's problems, its laptops held, the dates and "May appeal" in its rows, and the reason that it gives for a problem that doesn't count.
- Which of the free machines goes to which student.
- The inventory's counts, and its conditions other than "to retire".

The tests compare the whole standing and each statement with a separate model, on random logs under random policies, both event by event and replayed from text to an earlier day. They also run a district of 50,000 students, whose million entries take about a second and 235 MB. Time grows with the square of the problems on any one laptop, and of the times that one problem's diagnosis is made harsher, which starts to show at about 10,000.
