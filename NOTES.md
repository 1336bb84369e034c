# Notes

## Open questions
- Should a blank line part a removed continued value from the key below it? One does for a removed value of one line, but the ticket's tox.ini case has none between `#   ruff` and `x = 1`. The program follows that case, so those lines then count as that key's comments, and go along if a later release moves it. The blank line is still added if a comment of hers is in or right above those lines (rule 3), or if a header or the next key's comments follow. To have it always, drop `Item.removed`.

## Rules that must always hold
1. Every setting that survives means after the upgrade what it meant before, whether I wrote it down or relied on its default.
2. If an old key and its replacement disagree, the command stops and shows me both. It never picks one.
3. I lose no comment, and a key's comments go where the key goes.
4. Lines that no change is about stay exactly as I wrote them.
5. Upgrading through two releases at once gives the same text as upgrading twice.
6. No release's changes are applied to my file twice.
7. My file is upgraded completely or not at all, even if the command stops or the power fails.
8. No unquoted comma ends up in a special value or a split's new key.
9. No split cuts within a quoted phrase.
10. My opening lines are still the first lines of my file, exactly as I wrote them, after any upgrade.
11. A repeated key that survives keeps all its values, in their order. Two lists are never joined.
12. No upgrade parts a value from one of its lines, or makes another line part of it.

## Other rules
- A file with a key that's set twice, or with a line of another format, is refused even if no change touches it, unless an `allow` line admits it. Programs differ on what such lines mean.
- A `--from` that contradicts the stamp is refused, and so is going back to an earlier release.
- A file that's already at the target is left alone, and gets no stamp. It may be read-only.
- A stamp is never an opening line, even if its release's name has `-*-`, so it's still read and updated. A stamp within a section goes along with that section's lines if it's merged into another.
- The upgraded file is a new one under the old name, so another hard link keeps the old text.
- If a comment beside a key or a header starts with `settings-release:`, a change that would put it on a line of its own stops the upgrade. The message gives that comment's line in her file, and tells her to reword it.
- A replacement that's set without its old key is taken as the setting's value, though her old release may not have read it. It's kept, with a notice.
- Two values agree only if they're the same text, apart from quotes. So `yes` and `true` disagree, as do `90` and `90.0`. Repeated keys agree only if their lists do, in order. A flag agrees only with a flag. Continued values agree only if their lines do, apart from the blanks around each and the comment lines and blank lines among them.
- A flag or a continued value is never split or converted.
- An `allow` line may be given twice.
- Only a line's very last character counts as a continuing backslash, so `\\` continues a value and `\` before a blank doesn't. One at the end of a comment line, or of a flag's or a header's comment, continues nothing.
- Under `allow backslash`, a part or an old default that would end its line with `\` is put in quotes.
- Under `allow backslash`, a comment below a continued value shifts with a moved key only if it would otherwise no longer be deeper, and so be lost to that key.
- Under `allow indent`, a blank line among a value's lines isn't shifted, and a comment there shifts no further than the margin.
- Under `allow indent`, keys that arrive in a section with none keep their indentation, unless one would be continued by the next key or header. Then they all take the first one's, or that header's if it's deeper.
- A carriage return that doesn't end its line is refused within a continued value too.
- A stamp among a value's lines is still the stamp. It goes where they go, and stays in the file if they're merged or removed. `remove` stops at a value's line that would be read as the stamp once it's commented out.
- The stop for a value that no quotes can hold gives her line only if the list has an `allow` line.
- If an old key and its replacement agree, the old line goes, and its comments go above the replacement, or above the matching occurrence of a repeated one.
- An old default that has been written down is then like any other setting. Later releases convert it, it can conflict with a replacement, and it stays if the default changes back.
- `#` or `;` right after `=` starts a value, as in `color = #fff`, unless a blank or the end of the line follows it.
- A quoted phrase within a value runs to the next quote of its kind, and has no letter or digit, of any script, right outside either quote. So `it's` and `15"` don't hide a comment.
- A comment continues the one beside a key only if it's deeper than the key whether a tab is 4 or 8 columns wide.
- A section's name may have a comma even in a split's new name, as in `[a,b] x`, since its brackets show where it ends.
- A part that has a whole phrase keeps its quotes, so `"x", "y"` gives a part that's written `'"x"'`.
- A split trims the blanks around each part. Of two separators that overlap, it takes the first, or with `at last` the last. The comments go to the part that keeps the old name, or else to the first.
- A converted value gets a comment with what it was, since her own comments may speak of the old unit. Only plain decimals convert, and `010` is ten. The result is written the shortest way.
- A key that changes section goes after the last key there, and takes its indentation. A missing section is added at the end. A section that renames have emptied keeps its header.
- Moving `[a]` doesn't move `[a.b]`. The report asks her to check each key that she had set in the new section and not in the old, even if the two are being merged.
- Blank lines may be added or dropped next to an edit, to keep comments with the right key. One goes above a key's or a header's comment that would otherwise become an opening line. A byte-order mark, each line's ending and a missing final newline are kept.
- Within one release, a change can't be about a name that an earlier one took away. Nor can it convert or split a key under its own name once an earlier change has set that name, since she may have written it in its final form.
