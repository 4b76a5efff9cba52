# Reviews

## 2027-01-07, at 6b484fa
One bug was found, and it needs a sheet that's older than the locale's file.

### What was tried
- 2,500 random catalogs with odd text (direction controls, joiners, wide spaces, control characters, CR LF, a byte order mark), through `check`, `todo` and `merge`. The counts, the lines to fill and the merged file's bytes all matched a separate model.
- 40 merges at once, and 200 killed at random moments. Nothing was lost, and no file was left half written.
- Sheets that are stale, cut short, doubled, empty, in UTF-16, piped from `todo`, kept in the folder or reached by a link. Linked folders and locales, odd file names, and a full disk for the output.
- Edges of `@plural` and of locales' names, searches in several scripts, and the prompt on a terminal.
- 5,000 messages, a key repeated 50,000 times, and a text with 20,000 placeholders each took under a second. A 60-word search of 9 million Cyrillic characters took 4 seconds.

### Bug: a sheet that nobody touched undoes a later correction
`c/en.messages` has:

    f[one] = {n:int} file
    f[other] = {n:int} files

`c/pl.messages` has a typo in `[one]`, and the `[other]` that Polish has in any catalog made from CLDR:

    f[one] = {n:int} plk
    f[few] = {n:int} pliki
    f[many] = {n:int} plików
    f[other] = {n:int} pliku

Print a sheet, mend the typo in the file, and merge the sheet just as it was printed:

    msgcheck todo c pl > w.txt
    sed -i s/plk/plik/ c/pl.messages
    msgcheck merge c w.txt

**The right answer:** the file keeps `plik`, whether the message is skipped or refused. Rule 11 in NOTES.md says that an unfilled worksheet changes nothing.

**What it did:** it printed `pl: 1 taken, 0 refused, 0 skipped.` and exited with 0. The file has `plk` again, and has lost its `[other]` line. Nothing warns of it, and the message is now done, so no later sheet shows it.

The ticket compares a sheet with "the present catalog", and followed to the letter it gives this answer. So the ticket and rule 11 disagree here, and the owner should see the fix.

### For the owner to decide
Each of these was seen, and follows a ticket, README.md or NOTES.md. The worst is first.
1. **A filled message undoes a later correction too.** Start as above, but with only `[one]` and `[few]` in the file, and fill in `[many]` on the sheet. It's taken, and the carried-over `plk` silently replaces `plik`. Rule 14 only holds if "before" means when the sheet was printed.
2. **Untouched messages can still come back as refusals.** Copy one sheet for two translators, with `a = Hallo {user:text}` carried over. The first mends `a` and merges. The second leaves `a` alone, and gets `a: already done, with other texts` and exit code 1. A key that has since left the source is refused too. When the lines were empty, both were skipped.
3. **A message whose only problem is an extra form can't be finished by a sheet,** unless a good text is changed. Its lines are right, yet it's skipped every time, with no reason given. That's every plural message in a Polish or Russian catalog made from CLDR. It's an open question in NOTES.md.
4. **A text with a tab isn't carried over,** although the ticket says "character for character". A menu item such as `Öffnen<TAB>Strg+O {k:int}` gets an empty line, and its comment has U+FFFD for the tab, so it can't be copied from there either. It's the other open question.
5. **A sheet that's cut short can be taken.** With the last two letters and the line break cut from an untouched sheet, `f[many] = {n:int} plików` became `{n:int} plik` in the file.
6. **A translation of an old source text is taken.** If `b = Delete` becomes `b = Do not delete` after the sheet is printed, `b = Löschen` is taken, and is then valid.
7. **Some broken translations pass `check`,** as README.md warns: one with a stray `%s` or `{{x}}`, and any in a file named `de.message`.
8. **`de.UTF-8.messages` is refused** for having no plural rule, although `de_DE.UTF-8` and `de@euro` work, and NOTES.md says that POSIX names do. The refusal is plain, and a `@plural` line gets past it.

## 2027-01-07, at 455942a
A second review, which looked where the one above didn't. Two bugs were found. One loses texts, but only if another program is still writing the file, and the other only garbles the screen. No code has changed since that review, so its bug is still open.

### What was tried
- 205,000 real translations in 113 locales, from gettext catalogs, through `todo` and `merge`. Every untouched sheet was skipped, and every merged file was right to the byte. 251 of the texts weren't carried over, 245 of them for a tab (case 4 above).
- 7,344 real source texts, each searched for in full, under made-up keys. Case and accents in a dozen scripts, and keys that look like numbers or commands.
- 3,000 catalogs and sheets, damaged at random, through all four commands. Nothing panicked or printed an escape, and merging a sheet again took nothing.
- Changes during `browse`: a file or the folder deleted and put back, the folder or its parent swapped, and a link to it pointed elsewhere. Each answer came from the new files.
- The prompt on a terminal: completing Cyrillic and Japanese keys, 5,000 completions, a paste of several lines, Ctrl-Z, `TERM=dumb`, and redirected output.
- Merges with a limit on file size, closed output, a lock held by `flock`, and names that aren't UTF-8. The file kept its mode, owner and extended attributes. It all ran as root, so a file that can't be written wasn't tried.
- 100 Spanish locales took 1 second to check, and a `@plural` rule with 1,000 numbers took 1 more.

### Bug 1: a merge loses what another program is still saving
`c/en.messages` has `a = Save`, `b = Open` and `c = Close`, and `w.txt` has `@worksheet de` and `c = Schließen`. Merge while a slow download or export is writing the locale's file:

    { echo 'a = Speichern'; sleep 5; echo 'b = Öffnen'; } > c/de.messages &
    sleep 1; msgcheck merge c w.txt; wait

**The right answer:** the file ends up with `b = Öffnen`, whether the merge waits or is refused. NOTES.md says that only a save "in the instant before the file is replaced" can be lost, and this text was written four seconds after that.

**What it did:** it printed `de: 1 taken, 0 refused, 0 skipped.`, and the writer succeeded too. The file has `a` and `c`, and `b` is gone, in 5 runs out of 5. If the writer hasn't written anything yet, the whole translation is lost, and the file has only `c`. Nothing warns of it, though a later `check` lists the lost messages as not translated.

### Bug 2: `browse` garbles its answers when its output is piped
On a terminal, keep a log of a session with `msgcheck browse demo | tee log`, and type `photo.delete`.

**The right answer:** each line starts at the left, as it does without `tee`. SPEC.md asks for a program that prints whole lines.

**What it did:** in 23 tries out of 30, each line started where the one before had ended, and wrapped in the middle of a word. The log itself was right.

    > photo.delete
    photo.delete
                  en  Delete this photo?
                                          de  Dieses Foto löschen?

### For the owner to decide
Each of these was seen, and nothing rules it out. The worst is first.
1. **A sheet from another project is taken.** A sheet names only its locale. One printed for `title = Invoices` and filled in with `Rechnungen` was merged into a catalog with `title = Photo Album`, and was then valid.
2. **A sheet forgets its `--source`.** With `a = Hallo {n:text}` in `de` and `a = Hello` in `en`, print a sheet for `fr` with `--source de`. Then `a = Bonjour` is refused with that flag, but taken if it's left off.
3. **Typing a message's whole source text may not find it.** Take `photo.error = Could not set the file`, and ten messages such as `settings.copy = Could not copy the file`. A search for `Could not set the file` lists just those ten, and says to search for more words, although the text has no more. This hid 7 of the 7,344 real texts, 4 of them single letters.
4. **Taking a message deletes its extra forms without saying so.** A German `f[zero] = keine Dateien {n:int}` went when the missing `[other]` was filled in. The sheet's comments do call it extra.
5. **A locale that vanishes makes a broken message valid.** Delete `de.messages` during `browse`, and a message that had a problem there is next shown as "Valid in every locale." The greeting, which names the locales, isn't shown again.
6. **A sheet can put control characters in the catalog.** A text with an escape, a direction override and NUL bytes was taken, and is valid. This program shows them safely, but whatever uses the catalog gets them as they are.
