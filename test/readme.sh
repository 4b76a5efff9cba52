#!/bin/sh
# Runs README.md's examples in order, twice. Each has to print just what's shown under it.
set -eu

project=$(dirname "$0")/..
cp -R "$project/demo" demo
mkdir out
ln -s "$PROGRAM" out/msgcheck

# An example is an indented block that starts with a $, and may have blank lines inside it.
awk '
  /^    \$ / { is_example = 1 }
  /^[^ ]/ { is_example = 0; gap = "" }
  is_example && /^$/ { gap = gap "\n"; next }
  is_example { print gap substr($0, 5); gap = "" }
' "$project/README.md" > shown
sed -n 's/^\$ //p' shown > commands
[ -s commands ]

for _ in 1 2; do
  while IFS= read -r command; do
    printf '$ %s\n' "$command"
    sh -c "$command" < /dev/null 2>&1 || [ $? = 1 ]  # `check` finds the demo's mistakes.
  done < commands > printed
  diff shown printed
done

diff -r "$project/demo" demo
