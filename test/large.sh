#!/bin/sh
# Runs every command on 5,000 messages in twelve languages, with three planted mistakes.
set -eu

mkdir app
write_locale() {
  awk -v forms="$2" 'BEGIN {
    count = split(forms, form, " ")
    for (i = 1; i <= 5000; i++) {
      if (i % 4) { print "screen" i ".title = Welcome back to page " i ", {user:text}"; continue }
      for (f = 1; f <= count; f++) print "screen" i ".items[" form[f] "] = {n:int} items on page " i
    }
  }' > "app/$1.messages"
}

for locale in en de; do write_locale $locale 'one other'; done
for locale in es fr it pt; do write_locale $locale 'one many other'; done
for locale in pl ru; do write_locale $locale 'one few many'; done
for locale in ja zh; do write_locale $locale 'other'; done
write_locale cs 'one few other'
write_locale ar 'zero one two few many other'

locales='en, ar, cs, de, es, fr, it, ja, pl, pt, ru, zh'
"$PROGRAM" check app > out
echo "Checked 5,000 messages in $locales: 5,000 valid, 0 with problems." | diff - out

plant() {
  sed "$2" "app/$1.messages" > edited
  mv edited "app/$1.messages"
}

plant de '/^screen1\.title/s/user:text/user:int/'
plant zh '/^screen2501\.title/d'
plant ar '/^screen5000\.items\[two\]/d'
cat > expected <<END
de.messages:1: screen1.title: wrong type in {user:int}, as the source has {user:text}
zh.messages: screen2501.title: not translated
ar.messages:11245: screen5000.items: missing form [two], needed for a count of 2
Checked 5,000 messages in $locales: 4,997 valid, 3 with problems.
END

code=0
"$PROGRAM" check app > out || code=$?
[ "$code" = 1 ]
diff expected out

echo :check | "$PROGRAM" browse app > out
diff expected out

printf 'welcome 4321\n1\n' | "$PROGRAM" browse app > out
[ "$(grep -c '^  [a-z][a-z]  Welcome back to page 4321,' out)" = 12 ]

# A locale's round trip: first the one message that it lacks a form of.
fill_in() {
  sed -e '/^screen.*title =$/s/$/ {user:text}/' -e '/^screen.*] =$/s/$/ {n:int}/' > sheet
}

"$PROGRAM" todo app ar | fill_in
[ "$("$PROGRAM" merge app sheet)" = 'ar: 1 taken, 0 refused, 0 skipped.' ]

# Every plural message lacks a form, and its other five texts come back as they were.
plant ar '/\[two\]/d'
cp app/ar.messages before
"$PROGRAM" todo app ar > untouched
[ "$("$PROGRAM" merge app untouched)" = 'ar: 0 taken, 0 refused, 1,250 skipped.' ]
fill_in < untouched
[ "$("$PROGRAM" merge app sheet)" = 'ar: 1,250 taken, 0 refused, 0 skipped.' ]
grep -vF '[two]' app/ar.messages | cmp - before

# Every message has an extra form, so the whole sheet is comments until each # is removed.
cp app/ja.messages before
sed -e 's/title =/title[one] =/' -e 's/\[other\]/[one]/' before >> app/ja.messages
"$PROGRAM" todo app ja > untouched
[ "$("$PROGRAM" merge app untouched)" = 'ja: 0 taken, 0 refused, 0 skipped.' ]
sed 's/^#screen/screen/' untouched > sheet

# That sheet is all out of date while the source is reworded, and all taken once it's put back.
plant en 's/page/leaf/'
"$PROGRAM" merge app sheet > out || [ $? = 1 ]
[ "$(grep -c ': changed since this sheet was printed$' out)" = 5000 ]
plant en 's/leaf/page/'
[ "$("$PROGRAM" merge app sheet)" = 'ja: 5,000 taken, 0 refused, 0 skipped.' ]
cmp before app/ja.messages

# And then every message, from nothing.
printf '\357\273\277# Arabic\r\n' > app/ar.messages
chmod 640 app/ar.messages
"$PROGRAM" todo app ar | fill_in
[ "$(sed -n 2p sheet)" = '# 5,000 to do, 0 done, 0 waiting for the source' ]
[ "$("$PROGRAM" merge app sheet)" = 'ar: 5,000 taken, 0 refused, 0 skipped.' ]
[ "$("$PROGRAM" merge app sheet)" = 'ar: 0 taken, 0 refused, 5,000 skipped.' ]
{ printf '\357\273\277# Arabic\n'; grep '^screen' sheet; } | awk '{ print $0 "\r" }' |
  cmp - app/ar.messages
ls -l app/ar.messages | grep -q '^-rw-r-----'
[ "$(ls -A app | wc -l)" -eq 12 ]
"$PROGRAM" check app | tail -n 1 | grep -q '4,998 valid, 2 with problems'
