# Reviews

## 2027-01-07, at 6b484fa
One bug was found, and it needs a sheet that's older than the locale's file.

### What was tried
- 2,500 random catalogs with odd text (direction controls, joiners, wide spaces, control characters, CR LF, a byte order mark), through `check`, `todo` and `merge`. The counts, the lines to fill and the merged file's bytes all matched a separate model.
- 40 merges at once, and 200 killed at random moments. Nothing was lost, and no file was left half written.
- Sheets that are stale, cut short, doubled, empty, in UTF-16, piped from `todo`, kept in the folder or reached by a link. Linked folders and locales, odd file names, and a full disk for the output.
- Edges of `@plural` and of locales' names, searches in several scripts, and the prompt on a terminal.
- 5,000 messages, a key repeated 50,000 times, and a text with 20,000 placeholders each took under a second. A 60-word search of 9 million Cyrillic characters took 4 seconds.

### Bug: a sheet that nobody touched undoes a later correction
`c/en.messages` has:

    f[one] = {n:int} file
    f[other] = {n:int} files

`c/pl.messages` has a typo in `[one]`, and the `[other]` that Polish has in any catalog made from CLDR:

    f[one] = {n:int} plk
    f[few] = {n:int} pliki
    f[many] = {n:int} plików
    f[other] = {n:int} pliku

Print a sheet, mend the typo in the file, and merge the sheet just as it was printed:

    msgcheck todo c pl > w.txt
    sed -i s/plk/plik/ c/pl.messages
    msgcheck merge c w.txt

**The right answer:** the file keeps `plik`, whether the message is skipped or refused. Rule 11 in NOTES.md says that an unfilled worksheet changes nothing.

**What it did:** it printed `pl: 1 taken, 0 refused, 0 skipped.` and exited with 0. The file has `plk` again, and has lost its `[other]` line. Nothing warns of it, and the message is now done, so no later sheet shows it.

The ticket compares a sheet with "the present catalog", and followed to the letter it gives this answer. So the ticket and rule 11 disagree here, and the owner should see the fix.

### For the owner to decide
Each of these was seen, and follows a ticket, README.md or NOTES.md. The worst is first.
1. **A filled message undoes a later correction too.** Start as above, but with only `[one]` and `[few]` in the file, and fill in `[many]` on the sheet. It's taken, and the carried-over `plk` silently replaces `plik`. Rule 14 only holds if "before" means when the sheet was printed.
2. **Untouched messages can still come back as refusals.** Copy one sheet for two translators, with `a = Hallo {user:text}` carried over. The first mends `a` and merges. The second leaves `a` alone, and gets `a: already done, with other texts` and exit code 1. A key that has since left the source is refused too. When the lines were empty, both were skipped.
3. **A message whose only problem is an extra form can't be finished by a sheet,** unless a good text is changed. Its lines are right, yet it's skipped every time, with no reason given. That's every plural message in a Polish or Russian catalog made from CLDR. It's an open question in NOTES.md.
4. **A text with a tab isn't carried over,** although the ticket says "character for character". A menu item such as `Öffnen<TAB>Strg+O {k:int}` gets an empty line, and its comment has U+FFFD for the tab, so it can't be copied from there either. It's the other open question.
5. **A sheet that's cut short can be taken.** With the last two letters and the line break cut from an untouched sheet, `f[many] = {n:int} plików` became `{n:int} plik` in the file.
6. **A translation of an old source text is taken.** If `b = Delete` becomes `b = Do not delete` after the sheet is printed, `b = Löschen` is taken, and is then valid.
7. **Some broken translations pass `check`,** as README.md warns: one with a stray `%s` or `{{x}}`, and any in a file named `de.message`.
8. **`de.UTF-8.messages` is refused** for having no plural rule, although `de_DE.UTF-8` and `de@euro` work, and NOTES.md says that POSIX names do. The refusal is plain, and a `@plural` line gets past it.
