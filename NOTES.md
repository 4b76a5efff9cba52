# Notes

## Open questions
None.

## Rules that must always hold
1. My language's plural rule gives every count, from 0 up, exactly one category.
2. I'm asked for exactly the plural forms that some count would use: none is missed, and none is extra.
3. A translation passes only if it has the source's placeholders, with the same names and types, and no others.
4. A message that's called valid has passed both checks in every locale, and the check lists every other message.
5. If a file can't be read or understood, I'm told where, and nothing is called valid.
6. The message that I pick is the one that I see, in every locale, as the files are now.
7. Only `merge` changes a catalog, and only that locale's file.
8. Nothing is called valid while a file in the folder is misnamed, and a backup beside its locale's file changes no answer.
9. No locale's file makes the program read outside the folder.
10. Nothing in a catalog or a worksheet can act on my terminal.
11. A worksheet asks for exactly what my locale needs. Filled in correctly it's all taken, and unfilled it changes nothing.
12. `merge` writes only messages that pass both checks, and never alters a done one. Even if it's interrupted, the file is wholly old or wholly new.
13. A text on a line to fill is always the file's own text for that key and form.
14. When a message is taken, each carried-over text that I left alone is in the file exactly as it was before.
15. A message that's out of date never changes the file.
16. A message that's to do, passes both checks and isn't out of date is always taken.

## Other rules
- French, Spanish, Italian, Portuguese and Catalan need `[many]`, which CLDR uses for whole millions. A `@plural` line can drop it.
- A form that only fractions use is extra, such as `other` in Russian and Polish, or `many` in Czech.
- A plural form may not leave out a placeholder, as in "One file" beside "{count:int} files", in the source or in a translation.
- A locale has its language's rule, whatever its case, script or region, except that pt-PT has its own. POSIX names such as `sr@latin` and `pt_PT.UTF-8` work too. With no rule at all, the catalog is refused.
- A message is plural if any of its source's lines has a category. The source is checked like any other locale.
- A message is invalid if a locale lacks it, if only translations have it, or if one of its placeholders is malformed.
- There's no list of required locales. One with no file at all isn't in the catalog.
- `%s` and `{{name}}` are plain text, and aren't checked.
- A type is any word, and isn't interpreted. Names and types are compared exactly, and their order and repeats don't matter. A name has one type in a message.
- A line ends with LF or CR LF. One with a CR inside it can't be understood, since some programs would start a new line there.
- A text is one line, without the spaces around it. A backslash, `#` or `=` in it is an ordinary character.
- A text is empty if it has only spaces, of any width, and invisible characters. That goes for a single space too, such as one that separates thousands.
- A key has no spaces, brackets, `=` or invisible characters, and can't start with `#` or `@`. A placeholder with an invisible character in its name or type is malformed. Control characters, direction marks and zero-width joiners all count as invisible.
- A line that can't be understood, such as one with an unknown category, stops the whole catalog from being checked. All such lines are listed.
- A misnamed file's locale is the part before the first `.messages`, and its case counts: `DE.Messages` is no backup of `de.messages`. A subfolder's or a link's own name can be misnamed too. Neither a misnamed file nor a backup is opened.
- A link out of the folder is listed among the catalog's other mistakes, whether or not its target exists, and however many links are on the way. So is one that leaves the folder and comes back, such as `c/de.messages` to `../c/en.messages`.
- The program doesn't look up its working folder. That shows if the folder is named by a relative path through a link, say `via`, and a locale is an absolute link with `/via/` in it. If that leads to another `via`, and to a name that this folder has too, the runtime's advice for programmers comes before the refusal. If it leads to this folder but to no file, it's called a link to the outside.
- A search lists the ten best matches. Its words may come in any order, with any kind of space between them, and case only matters if one has a capital.
- A text only comes first as just the typed words if its accents, punctuation and invisible characters are the same too. It still has to match, so a typed capital can leave it out.
- A number picks from the last list that had matches, and is searched for if it isn't in that list. `:find` always searches.
- While a file is broken, the prompt reports that in place of each answer. `browse` still exits with 0, unless the catalog was broken at the start.
- Tab completes the keys that the last answer read, so a new key needs one answer first.
- History lasts for one session. From a pipe, `browse` prints no greeting or prompt. If only its output is redirected, both go there with the answers, but what's typed doesn't.
- Where `browse` shows a text, it leaves out direction marks, embeddings and isolates, and shows control characters, U+2028, U+2029 and direction overrides as U+FFFD. In the line for a problem or a mistake, all of those are U+FFFD.
- A key that the source lacks is neither waiting, to do nor done, so a worksheet leaves it out.
- A worksheet has a block for each message to do, in the source's order: the source's texts and then the locale's, as `browse` shows them, the locale's problems, and a line to fill for each needed form, in the order of `:rules`. No line ends with an ASCII space, but a text keeps any other kind at its end.
- Unlike a comment, a line to fill keeps its text's direction marks, embeddings and isolates. It stays empty if the text has any character that `browse` replaces with U+FFFD, but the message's other lines still get theirs.
- A sheet's first line is `@worksheet LOCALE`, where LOCALE is all the rest of the line. So no sheet can name a locale that has a control character in its name, or a space at either end. The other lines are read like a locale's, but with no `@plural`, and all of their mistakes are listed.
- A sheet's message whose texts are all empty is skipped, whatever its key. One that's done is skipped if it has the file's forms and texts, in any order. One that's to do is skipped if it has just the forms and texts that `todo` would now print for it without a #, in any order. So right lines whose # was removed are never skipped: if they're out of date, they're refused. Any other that isn't to do is refused without being checked.
- In rule 14, "before" means when the sheet was printed. That only differs from the file at the merge after a change that the sheet's comments don't show, or if they're gone.
- Only ASCII spaces around a sheet's comment are ignored, since a text keeps any other kind. A message that's typed straight under another's comments is out of date, as they don't show its texts.
- A sheet's messages are in the order of their first lines, both for refusals and at the end of the file. A taken message's lines are written together, as `key[few] = text`, where its first old line was, and its other old lines go.
- Those lines end with CR LF if the file's first line does, and else LF. Everything else in the file stays as it was, except that an unended last line is ended. If nothing is taken, the file isn't written, and `merge` doesn't find out whether it could be. A link is refused either way.
- If the locale's file changes while `merge` is judging a sheet, it judges the sheet again, so two merges at once both count.
- I mustn't merge while something else is writing the locale's file. `merge` can't tell that more is coming, and doesn't guess or wait. It keeps what was there at its last look, just before it replaces the file, even half a line. A save between that look and the replacement is lost, and so is all that a program writes afterwards to the file that it already had open, however much later.
- Another locale that's a link to the merged file shows the new texts too. A hard link to it keeps the old ones.
- `merge` prints its results after it has saved the file. If it then can't print, or the disk fails just as the save ends, it exits with 2 although the file is new.
