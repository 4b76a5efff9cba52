#!/bin/sh
# Runs both commands on 5,000 messages in twelve languages, with three planted mistakes.
set -eu

mkdir app
write_locale() {
  awk -v forms="$2" 'BEGIN {
    count = split(forms, form, " ")
    for (i = 1; i <= 5000; i++) {
      if (i % 4) { print "screen" i ".title = Welcome back to page " i ", {user:text}"; continue }
      for (f = 1; f <= count; f++) print "screen" i ".items[" form[f] "] = {n:int} items on page " i
    }
  }' > "app/$1.messages"
}

for locale in en de; do write_locale $locale 'one other'; done
for locale in es fr it pt; do write_locale $locale 'one many other'; done
for locale in pl ru; do write_locale $locale 'one few many'; done
for locale in ja zh; do write_locale $locale 'other'; done
write_locale cs 'one few other'
write_locale ar 'zero one two few many other'

locales='en, ar, cs, de, es, fr, it, ja, pl, pt, ru, zh'
"$PROGRAM" check app > out
echo "Checked 5,000 messages in $locales: 5,000 valid, 0 with problems." | diff - out

plant() {
  sed "$2" "app/$1.messages" > edited
  mv edited "app/$1.messages"
}

plant de '/^screen1\.title/s/user:text/user:int/'
plant zh '/^screen2501\.title/d'
plant ar '/^screen5000\.items\[two\]/d'
cat > expected <<END
de.messages:1: screen1.title: wrong type in {user:int}, as the source has {user:text}
zh.messages: screen2501.title: not translated
ar.messages:11245: screen5000.items: missing form [two], needed for a count of 2
Checked 5,000 messages in $locales: 4,997 valid, 3 with problems.
END

code=0
"$PROGRAM" check app > out || code=$?
[ "$code" = 1 ]
diff expected out

echo :check | "$PROGRAM" browse app > out
diff expected out

printf 'welcome 4321\n1\n' | "$PROGRAM" browse app > out
[ "$(grep -c '^  [a-z][a-z]  Welcome back to page 4321,' out)" = 12 ]
