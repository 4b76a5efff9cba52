#!/bin/sh
# Tries links on a real disk, where the runtime adds its own advice if one is followed too far.
set -eu

mkdir app app/sub shared
for file in app/en.messages app/sub/de.txt shared/de.messages; do echo 'a = Save' > $file; done
ln -s app via
ln -s ../shared app/out
ln -s ../shared/de.messages app/hop

# Links de.messages to $1, and runs `$2 $3`. It has to exit with $4, and print just $5 and $6.
try_link() {
  ln -sfn "$1" app/de.messages
  code=0
  echo :check | "$PROGRAM" "$2" "$3" > out 2> err || code=$?
  if [ "$code" != "$4" ] || [ "$(cat out)" != "$5" ] || [ "$(cat err)" != "$6" ]; then
    echo "$2 $3, with a link to $1, exited with $code: $(cat out err)"
    exit 1
  fi
}

here=$(pwd -P)
valid='Checked 1 message in en, de: 1 valid, 0 with problems.'
refusal='de.messages: this is a link to somewhere outside the folder; put the file itself here'

for folder in app via "$here/via/"; do
  for command in check browse; do
    for target in en.messages ./sub/de.txt sub/../en.messages "$here/app/sub/../en.messages"; do
      try_link "$target" $command "$folder" 0 "$valid" ''
    done

    for target in ../shared/de.messages "$here/shared/de.messages" ../gone .. /dev/zero hop \
        out/de.messages "$here/app/hop" "$here/app/../shared/de.messages" ../app/en.messages; do
      try_link "$target" $command "$folder" 2 '' "$refusal"
    done
  done
done

# An absolute target may go through the link that names the folder, but not through a namesake.
mkdir other other/app other/via
cp app/en.messages other/app
ln -s ../app shared/app
try_link "$here/via/en.messages" check via 0 "$valid" ''
try_link "$here/via/en.messages" check "$here/via" 0 "$valid" ''
try_link "$here/shared/app/en.messages" check shared/app 0 "$valid" ''
try_link "$here/other/app/en.messages" check app 2 '' "$refusal"
try_link "$here/other/via/de.messages" check via 2 '' "$refusal"

# Only the runtime can tell this namesake from the folder, so its advice comes first.
cp app/en.messages other/via
ln -sfn "$here/other/via/en.messages" app/de.messages
code=0
"$PROGRAM" check via > out 2> err || code=$?
[ "$code" = 2 ]
[ ! -s out ]
[ "$(tail -n 1 err)" = "$refusal" ]

# A link that the command line names is followed, even if it's inside the folder.
ln -s . app/self
try_link en.messages check app/self 0 "$valid" ''
: > app/fr.messages
printf '@worksheet fr\na = Enregistrer\n' > sheet
ln -s ../sheet app/sheet
[ "$("$PROGRAM" merge app/self app/sheet)" = 'fr: 1 taken, 0 refused, 0 skipped.' ]
rm app/fr.messages

try_link gone check app 2 '' 'msgcheck: "app/de.messages": no such file or folder'
try_link de.messages check app 2 '' 'msgcheck: "app/de.messages": the path or the operation is invalid'
