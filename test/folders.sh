#!/bin/sh
# Runs README.md's sensor as a built program on a real disk. The folders v1 and v2 each have a link
# to the same mark in the folder state.
set -eu
. test/support/user_project.sh

allow_mark
example sensor > src/main.stet
stet build --dev src/main.stet -o as_printed

cp "$package/examples/sensor/label_seconds.stet" src
stet build --dev src/label_seconds.stet -o sensor

set_up() { (cd v1 && ../as_printed set-up); }

empty_device() {
  rm -rf state v1 v2
  mkdir state v1 v2
  ln -s ../state/mark v1/mark
  ln -s ../state/mark v2/mark
}

new_device() {
  empty_device
  set_up
}

# run FOLDER FIRST_SECOND LAST_SECOND crash|shut-down
run() { (cd "$1" && ../sensor "$2" "$3" "$4") > labels; }

run_unused() { run "$1" 1 0 "$2"; }

failures=0

report() {
  echo "$case: $1"
  failures=$((failures + 1))
}

last_label_is() {
  [ "$(tail -n 1 labels)" = "$1" ] || report "the label is $(tail -n 1 labels), and not $1"
}

start_is_refused() {
  if run v1 5 5 shut-down 2> errors; then report "it started, and labelled $(cat labels)"; fi
  grep -q "nothing is saved" errors || report "it doesn't say that nothing is saved"
  [ -z "$(ls -A state)" ] || report "it wrote $(ls -A state)"
}

case="An update"
new_device
run_unused v1 shut-down
[ -L v1/mark ] && [ -L v2/mark ] || report "a link is gone"
run v1 5 3604 shut-down
last_label_is 0000DQY400W00
run v2 5 5 crash
last_label_is 0000DQY400W01

case="An update, with a good clock"
new_device
run_unused v1 shut-down
run v1 5 5 crash
run v1 10 10 shut-down
last_label_is 0000DR2140W00
run v2 20 20 crash
last_label_is 0000DR2140W01

case="Lost storage"
new_device
run v1 5 100 crash
mv state unmounted
mkdir state
start_is_refused
rm -r state
mv unmounted state
run v1 5 5 crash
last_label_is 0000DR2140W00

case="Setting up"
empty_device
if (cd v1 && ../as_printed) 2> errors; then report "README.md's main ran without it"; fi
start_is_refused
set_up
run_unused v1 crash
run v1 5 5 crash
last_label_is 000000KH00W00
if set_up 2> errors; then report "it was set up twice"; fi
run v1 5 5 crash
last_label_is 0000DR2140W00

case="A mark from before sensors were set up"
empty_device
printf 0000DR2100ZZZ > state/mark
run v1 5 5 crash
last_label_is 0000DR2140W00

[ "$failures" -eq 0 ]
