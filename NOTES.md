# Notes

## Rules that must always hold
1. My language's plural rule gives every count, from 0 up, exactly one category.
2. I'm asked for exactly the plural forms that some count would use: none is missed, and none is extra.
3. A translation passes only if it has the source's placeholders, with the same names and types, and no others.
4. A message that's called valid has passed both checks in every locale, and the check lists every other message.
5. If a file is misnamed, or can't be read or understood, I'm told where, and nothing is called valid. A backup beside its locale's file changes no answer.
6. The message that I pick is the one that I see, in every locale, as the files are now.
7. No locale's file makes the program read outside the folder.
8. Nothing in a catalog or a worksheet can act on my terminal.
9. A worksheet asks for exactly what my locale needs, and unfilled it changes nothing. A message that's to do and passes both checks is always taken, unless it's out of date, and then it never changes the file.
10. A text on a line to fill is the file's own text for that key and form. If I leave it alone and its message is taken, it's in the file exactly as it was when the sheet was printed.
11. Only `merge` changes a catalog, and only that locale's file. It writes only messages that pass both checks, and never alters a done one. Even if it's interrupted, the file is wholly old or wholly new.

## Other rules

### Plural rules
- French, Spanish, Italian, Portuguese and Catalan need `[many]`, which CLDR uses for whole millions.
- A form that only fractions use is extra, such as `other` in Russian and Polish, or `many` in Czech.
- A locale has its language's rule, whatever its case, script or region, except that pt-PT has its own. POSIX names such as `sr@latin` and `pt_PT.UTF-8` work too. With no rule at all, the catalog is refused.
- In a `@plural` line, numbers go up to 1000000, and `%` takes a power of ten. A rule that gives some count two categories is refused, with that count.

### Messages
- A message is plural if any of its source's lines has a category. The source is checked like any other locale.
- A key that only translations have is invalid, and its texts aren't looked into. Nothing is compared with a source whose placeholders are malformed.
- A plural form may not leave out a placeholder, as in "One file" beside "{count:int} files", in the source or in a translation.
- A type is any word, and isn't interpreted. Names and types are compared exactly, and their order and repeats don't matter. A name has one type in a message.
- A text is one line, without the spaces around it. A backslash, `#` or `=` in it is an ordinary character.
- A text is empty if it has only spaces, of any width, and invisible characters. That goes for a single space too, such as one that separates thousands.
- A key has no spaces, brackets, `=` or invisible characters, and can't start with `#` or `@`. A placeholder with an invisible character in its name or type is malformed. Control characters, direction marks and zero-width joiners all count as invisible.

### Files
- A line ends with LF or CR LF. One with a CR inside it can't be understood, since some programs would start a new line there. Every line that can't be understood is listed.
- A name is misnamed if it starts with an ASCII letter and has `.messages` in it, in upper or lower case, but doesn't end in exactly that. Its locale is the part before the first `.messages`, whose case counts: `DE.Messages` is no backup of `de.messages`. A subfolder or a link can be misnamed too. Neither a misnamed file nor a backup is opened.
- A link out of the folder is listed among the catalog's other mistakes, whether or not its target exists, and however many links are on the way. So is one that leaves the folder and comes back, such as `c/de.messages` to `../c/en.messages`.
- The folder may be reached by a link. If it's named by a relative path through one, say `via`, an absolute link with `/via/` in it can be misjudged. If that leads to another `via`, and to a name that this folder has too, the runtime's advice for programmers comes before the refusal. If it leads to this folder but to no file, it's called a link to the outside.

### The prompt
- A search lists the ten best matches. Its words may come in any order, with any kind of space between them, and case only matters if one has a capital.
- A match comes first if one of its source texts is just the typed words, in that order. Case is ignored for that, but accents, punctuation and invisible characters count. It still has to match, so a typed capital can leave it out.
- A number picks from the last list that had matches, and is searched for if it isn't in that list. `:find` always searches.
- While a file is broken, the prompt reports that in place of each answer. `browse` still exits with 0, unless the catalog was broken at the start.
- Tab completes the keys that the last answer read, so a new key needs one answer first. History lasts for one session.
- From a pipe, `browse` prints no greeting or prompt. If only its output is redirected, as in `browse demo | tee log`, the prompt is a plain one, without history or completion. It goes there with the greeting and the answers, but what's typed doesn't.
- A text is shown without its direction marks, embeddings and isolates. Control characters, U+2028, U+2029 and direction overrides show as U+FFFD. In the line for a problem or a mistake, all of those are U+FFFD.

### Worksheets
- A worksheet's blocks are in the source's order, and its lines to fill in the order of `:rules`. A key that the source lacks is left out, and isn't counted. Comments show texts as `browse` does. No line ends with an ASCII space, but a text keeps any other kind at its end.
- A line to fill has the file's text even if that has a problem, and keeps its direction marks, embeddings and isolates. It's empty if the file lacks that form, repeats it, or has a text that's empty or that `browse` would show with a character replaced. The message's other lines still get theirs.
- A sheet's first line is `@worksheet LOCALE`, where LOCALE is all the rest of the line. The other lines are read like a locale's, but with no `@plural`.
- If a locale's name has a space at either end, or a control character or direction control in it, its printed sheet can't be merged. With a control, the heading can be mended by hand, but then no message is ever out of date.
- `todo` and `merge` print no results, change nothing and exit with 2 if `check` would refuse the catalog, or if the locale is the source or has no file. `merge` does the same if the sheet can't be read or understood, or the locale's file is a link or can't be written.

### Merging
- A message whose texts are all empty is skipped, whatever its key. The order of its lines doesn't matter to whether it's skipped. Right lines whose `#` was removed are never skipped while they're to do, and those that keep it aren't counted. A message that isn't to do, and isn't skipped, is refused without being checked.
- A message is out of date if the unbroken run of comments above its first line has one that starts with `# LOCALE.messages:`, and lacks one that `todo` would now print for the source's or the locale's texts. Other comments, their order, line endings and ASCII spaces around them don't matter. So a message that's typed straight under another's comments is out of date.
- A sheet's messages are in the order of their first lines, both for refusals and at the end of the file. A taken message's lines are written together, as `key[few] = text`, where its first old line was.
- Those lines end with CR LF if the file's first line does, and else LF. An unended last line is ended. If nothing is taken, `merge` doesn't find out whether the file could be written, though it still refuses a link.
- If the locale's file changes while `merge` is judging a sheet, it judges the sheet again. It keeps what was there at its last look, even half a line.
- Another locale that's a link to the merged file shows the new texts too. A hard link to it keeps the old ones.
- If `merge` can't print its results, or the disk fails just as the save ends, it exits with 2 although the file is new.
