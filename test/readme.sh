#!/bin/sh
# Checks that README.md prints the code that's tested and proved, and that its programs run as
# they're printed, in a project that has added the package. Their tests are in examples/.
set -eu
. test/support/user_project.sh

example sensor > src/main.stet
if stet check > check.log 2>&1 || ! grep -q 'error: over-limits:' check.log; then
  echo "README.md says that the sensor needs 'may edit mark', but check says:"
  cat check.log
  exit 1
fi

allow_mark
for program in orders sensor; do
  example "$program" > src/main.stet

  # Inside the package, it's imported by its bare name.
  sed 's,^import local/tickid ,import tickid ,' src/main.stet \
    | diff "$package/examples/$program/main.stet" -

  cp "$package/examples/$program/main.tests" src
  stet test
done

# The check for a wild mark has to be the one that's proved, and to compile inside the sensor.
example is_wild > check
sed -n '/^pub fn is_wild/,/^}/p' "$package/proved/wild_marks.stet" | diff - check
example sensor | cat - check > src/main.stet
stet check
