#!/bin/sh
# Builds a copy of the program with faults put in its source, and checks how each is reported.
# faults/plant.sh names the faults, and each other file there tests one subject on that one build.
set -eu

tests=$(dirname "$0")
. "$tests/helpers.sh"

cp -R "$tests/../package.stet" "$tests/../legacy" "$tests/../src" .
. "$tests/faults/plant.sh"
stet build --dev -o faulty

with_line_breaks() { echo "$1" | tr ';' '\n'; }

# Traces a script whose lines are separated by semicolons. An option may follow the script.
run_faulty() { with_line_breaks "$1" | ./faulty --trace ${2:-}; }

for subject in mismatches crashes hangs measuring; do
  echo "Testing $subject"
  . "$tests/faults/$subject.sh"
done
