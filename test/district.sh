#!/bin/sh
# Replays four years of a large district, with 50,000 students and a million entries.
set -eu

cat > policy <<END
retire-after 2
group all minor 1 major 0 home own-laptop
stock shelf
symptoms crack battery
END

# One student in ten cracks a screen each year, and another one in ten has a bad battery each year.
# At the end, one in two leaves.
awk -v n=50000 'BEGIN {
  for (i = 0; i < n; i++) print "2020-08-01 enroll s" i " all\n2020-08-01 add L" i " regular shelf"
  for (year = 2020; year < 2024; year++) {
    for (i = 0; i < n; i++) print year "-09-01 handout L" i " s" i "\n" year "-09-01 check L" i " ok"
    for (i = 0; i < n; i++) {
      if (i % 10 > 1) continue
      problem = "L" i (i % 10 ? " battery" : " crack")
      print year "-11-01 check " problem
      print year "-11-01 diagnose " problem (i % 10 ? " defect" : " minor-damage")
      print year "-11-01 repair " problem
    }
    for (i = 0; i < n; i++) print year + 1 "-06-30 check L" i " ok\n" year + 1 "-06-30 move L" i " shelf"
  }
  for (i = n / 2; i < n; i++) print "2024-07-01 leave s" i
}' > log

"$PROGRAM" policy log --on 2024-07-01 > out
test "$(grep -c 'over allowance' out)" = 2500
test "$(grep -c ' to retire  ' out)" = 5000
test "$(grep -c 'their own, back' out)" = 22500
test "$(grep -c 'as their own' out)" = 2500

# Every crack but the last year's is appealed, and the first year's is then waived.
awk -v n=50000 'BEGIN {
  for (i = 0; i < n; i += 10) {
    for (year = 2020; year < 2023; year++) print "2024-07-02 appeal L" i " crack found " year "-11-01"
    print "2024-07-02 waive L" i " crack found 2020-11-01"
  }
}' >> log

"$PROGRAM" policy log --on 2024-07-02 > out
test "$(grep -c '1 of 1  0 of 0  own laptop$' out)" = 2500
test "$(grep -c ', waived' out)" = 5000
test "$(grep -c 'over allowance$' out)" = 5000
test "$(grep -c 'has left$' out)" = 5000

"$PROGRAM" policy log --on 2024-07-02 --student s10 > out
test "$(grep -c '^L10 ' out)" = 4
test "$(grep -c ' under appeal ' out)" = 2
test "$(grep -c ' counts ' out)" = 1

# Each student who's still there drops a loaner, and one in ten of them appeals the worst of it.
awk -v n=50000 'BEGIN {
  for (i = 0; i < n / 2; i++) {
    print "2024-09-01 add X" i " loaner shelf\n2024-09-01 lend X" i " s" i " due 2024-12-01"
    print "2024-09-01 check X" i " ok\n2024-09-01 check X" i " battery crack"
    print "2024-09-01 diagnose X" i " battery minor-damage"
    print "2024-09-01 diagnose X" i " crack major-damage"
    if (i % 10 == 5) print "2024-09-01 appeal X" i " crack found 2024-09-01"
  }
}' >> log
echo one-charge-per-check >> policy

"$PROGRAM" policy log --on 2024-09-01 > out
test "$(grep -c ' battery  *minor damage, same incident ' out)" = 25000
test "$(grep -c '0 of 1  1 of 0  nothing' out)" = 20000
test "$(grep -c '1 of 1  1 of 0  nothing' out)" = 2500
test "$(grep -c '0 of 1  0 of 0  own laptop$' out)" = 2500

"$PROGRAM" policy log --on 2024-09-01 --student s10 > out
test "$(grep -c ' same incident as crack ' out)" = 1

# A year on, the leavers rejoin, and everyone passes through a group where just the drops still count.
# One drop in five turns out to have had a defective screen, so its battery counts.
awk -v n=50000 'BEGIN {
  for (i = 0; i < n; i++) print "2025-09-01 enroll s" i " brief\n2025-09-01 enroll s" i " all"
  for (i = 0; i < n / 2; i += 5) print "2025-09-01 diagnose X" i " crack defect found 2024-09-01"
}' >> log
echo 'group brief minor 1 major 0 home own-laptop for 400 days' >> policy
echo 'appeal-within 1400 days' >> policy

"$PROGRAM" policy log --on 2025-09-01 > out
test "$(grep -c '0 of 1  1 of 0  nothing' out)" = 20000
test "$(grep -c '1 of 1  0 of 0  own laptop$' out)" = 5000
test "$(grep -c '0 of 1  0 of 0  own laptop$' out)" = 25000

"$PROGRAM" policy log --on 2025-09-01 --student s10 > out
test "$(grep -c ' lapsed ' out)" = 1
test "$(grep -c ' battery .* counts  *by 2029-07-02$' out)" = 1
