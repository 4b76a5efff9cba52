# Notes

## Open questions
- **May one plural form leave out a placeholder,** as in "One file" beside "{count:int} files"? For now it may not, in the source or in a translation. Russian uses `one` for 21 too, so a form without its number can show a wrong one.
- **Does a language need `other` if only fractions use it?** The spec speaks of integers, so for now it doesn't: `other` is an extra form in Russian and Polish, and so is `many` in Czech. A runtime that formats fractions would want them.

## Rules that must always hold
1. My language's plural rule gives every count, from 0 up, exactly one category.
2. I'm asked for exactly the plural forms that some count would use: none is missed, and none is extra.
3. A translation passes only if it has the source's placeholders, with the same names and types, and no others.
4. A message that's called valid has passed both checks in every locale, and the check lists every other message.
5. If a file can't be read or understood, I'm told where, and nothing is called valid.
6. The message that I pick is the one that I see, in every locale, as the files are now.
7. My catalogs are never changed.
