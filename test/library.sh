#!/bin/sh
# Uses the library from another project, as README.md describes. It runs in an empty folder.
set -eu

top=$(cd "$(dirname "$0")/.." && pwd)
stet new caller tool empty
cd caller
stet add "$top/src" laptops/school

cat > src/main.stet <<'END'
import time { Date }
import laptops/school { School }
import laptops/school/policy_text
import laptops/school/standing { Standing }

fn main() {
  policy = policy_text.parse("retire-after 1\ngroup year9 minor 1 major 0 home nothing\nstock shelf")
  today = Date { year: 2026, month: 9, day: 1 }
  var school = School.new(policy)
  school.apply(today, :enroll("ann", "year9"))
  school.apply(today, :add("L1", :regular, "shelf"))
  if Standing.of(school, today).turns[0].offer is :spare(tag) { Console.print(tag) }
}
END

test "$(stet run)" = L1

# All that the command does, a caller can do, and a caller can name the types of every module.
sed 's|^import \./|import laptops/school/|' "$top/src/main.stet" > src/main.stet
for file in "$top"/src/*.stet; do
  module=$(basename "$file" .stet)
  case $module in main | school) continue ;; esac
  echo "import laptops/school/$module"
done > src/every_module.stet

stet needs src/main.stet --fix
stet check
stet check src/every_module.stet
