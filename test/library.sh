#!/bin/sh
# Uses the library from another project, as README.md describes. It runs in an empty folder.
set -eu

top=$(cd "$(dirname "$0")/.." && pwd)
stet new caller tool empty
cd caller
stet add "$top/src" laptops/school

cat > src/main.stet <<'END'
import time { Date }
import laptops/school { School }
import laptops/school/policy_text
import laptops/school/standing { Standing }

fn main() {
  policy = policy_text.parse("retire-after 1\ngroup year9 minor 1 major 0 home nothing\nstock shelf")
  today = Date { year: 2026, month: 9, day: 1 }
  var school = School.new(policy)
  school.apply(today, :enroll("ann", "year9"))
  school.apply(today, :add("L1", :regular, "shelf"))
  if Standing.of(school, today).turns[0].offer is :spare(tag) { Console.print(tag) }
}
END

test "$(stet run)" = L1
