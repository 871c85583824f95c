#!/bin/sh
# Tests the built program, $PROGRAM, with the real clock and time zones. It runs in an empty folder.
set -eu

cat > policy <<END
retire-after 1
group all minor 0 major 0 home own-laptop
stock shelf
symptoms crack
END

cat > log <<END
2020-09-01 enroll ann all
2020-09-01 add L1 regular shelf
2020-09-01 handout L1 ann
2020-09-01 check L1 ok
2020-09-05 check L1 crack
2020-09-05 diagnose L1 crack minor-damage
END

# These zones are 26 hours apart, so they never have the same date. Midnight may pass during a run.
for zone in EAST-14 WEST+12; do
  before=$(TZ=$zone date +%F)
  TZ=$zone "$PROGRAM" policy log > out
  after=$(TZ=$zone date +%F)
  grep -qx -e "Standing on $before" -e "Standing on $after" out
  grep -qx 'ann  *1 of 0  0 of 0  nothing (over allowance)' out
done

# The machine's own zone is used if TZ isn't set.
(unset TZ; "$PROGRAM" policy log > out)

# A report that can't be written doesn't pass for a complete one.
if [ -w /dev/full ]; then
  code=0
  "$PROGRAM" policy log > /dev/full 2> err || code=$?
  test "$code" = 3
  grep -q '^laptops: the output is incomplete: ' err
fi

echo '2020-09-06 handout L1 ann' >> log
code=0
"$PROGRAM" policy log > out 2> err || code=$?
test "$code" = 1
test ! -s out
grep -qx 'laptops: log:7: ann still has L1, so move it to a place first' err
