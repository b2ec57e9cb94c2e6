#!/bin/sh
# Each of README.md's examples runs as it says to run it, and prints what it shows.
set -eu
. test/helpers/caller.sh

examples=$(readme_examples)
[ -n "$examples" ]
for n in $examples; do
  shown=$(readme_block text "$n")
  readme_block stet "$n" | (
    enter_new_program
    check_prints "$shown" nice -n 19 stet run src/main.stet
  )
done
