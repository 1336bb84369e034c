# Notes

## Rules that must always hold
1. Every setting that survives means after the upgrade what it meant before, whether I wrote it down or relied on its default.
2. If an old key and its replacement disagree, the command stops and shows me both. It never picks one.
3. I lose no comment, and a key's comments go where the key goes.
4. Lines that no change is about stay exactly as I wrote them.
5. Upgrading through two releases at once gives the same text as upgrading twice.
6. No release's changes are applied to my file twice.
7. My file is upgraded completely or not at all, even if the command stops or the power fails.
8. No unquoted comma ends up in a special value or a split's new key.
9. No split cuts within a quoted phrase.
10. My opening lines are still the first lines of my file, exactly as I wrote them, after any upgrade.
11. A repeated key that survives keeps all its values, in their order. Two lists are never joined.
12. No upgrade parts a value from one of its lines, or makes another line part of it.
13. No upgrade loses, adds or rewrites an include line.
14. The command reads no settings file but the one that I name.
15. For rule 1's sake, no key or include line passes an include line, and an old default goes above them all.
16. An old default never overrules a key that I set under an alike name, or in `[DEFAULT]`.
17. Under `allow literal`, no part of a value is taken for a comment.
18. No upgrade changes what a surviving reference to one of my keys finds, and no split cuts one in two.

## Other rules
- A file with a key that's set twice, or with a line of another format, is refused even if no change touches it, unless an `allow` line admits it. Programs differ on what such lines mean.
- A `--from` that contradicts the stamp is refused, and so is going back to an earlier release.
- A file that's already at the target is left alone, and gets no stamp. It may be read-only.
- A stamp is never an opening line, even if its release's name has `-*-`, so it's still read and updated. A stamp within a section goes along with that section's lines if it's merged into another.
- The upgraded file is a new one under the old name, so another hard link keeps the old text.
- If a comment beside a key or a header starts with `settings-release:`, a change that would put it on a line of its own stops the upgrade. The message gives that comment's line in her file, and tells her to reword it.
- A replacement that's set without its old key is taken as the setting's value, though her old release may not have read it. It's kept, with a notice.
- Two values agree only if they're the same text, apart from quotes unless they're literal. So `yes` and `true` disagree, as do `90` and `90.0`. Repeated keys agree only if their lists do, in order. A flag agrees only with a flag. Continued values agree only if their lines do, apart from the blanks around each and the comment lines and blank lines among them.
- An alike key stops a change that's about its other spelling even if she has set both. A replacement's other spelling stops it only if the old key is set. A move names no keys, and takes alike keys of its own section along together.
- A reference finds its key's whole list of values, and whatever their own references to her keys find. So a key can't move beside the same text if that would mean something else there.
- A value's mention of its own key, as in `PATH = ${PATH}:/x`, isn't a reference. Nor is one in a comment, or one that spans two lines. `%%` and `$$` escape nothing. A reference ends at its first `}` or `)s`, and of nested ones only the innermost count. An empty section, as in `${:key}`, means outside all sections.
- A stop for a reference gives the lines of the key that holds it, and of the key that it names.
- If a change has a conflict or an unsuitable value as well as another reason to stop, the message is about the conflict or the value.
- A flag or a continued value is never split or converted.
- An `allow` line may be given twice.
- Only backslashes at the very end of a line count, so `\` before a blank doesn't continue a value. One at the end of a comment line, or of a flag's or a header's comment, continues nothing.
- Under `allow backslash`, a part or an old default that would end its line with an odd number of backslashes is put in quotes. With `allow literal` too, it stops the upgrade.
- Under `allow backslash`, a comment below a continued value shifts with a moved key only if it would otherwise no longer be deeper, and so be lost to that key.
- Under `allow indent`, a blank line among a value's lines isn't shifted, and a comment there shifts no further than the margin.
- Under `allow indent`, keys that arrive in a section with none keep their indentation, unless one would be continued by the next key or header. Then they all take the first one's, or that header's if it's deeper.
- A carriage return that doesn't end its line is refused within a continued value too.
- A stamp among a value's lines is still the stamp. It goes where they go, and stays in the file if they're merged or removed. `remove` stops at a value's line that would be read as the stamp once it's commented out.
- A blank line parts a removed value, of one line or several, from the key, header or include line below it.
- The stop for a value that no quotes can hold, or that needs quotes under `allow literal`, gives her line. An old default has none.
- `!include=x` is a key, since no blank follows the word. Without `allow includes`, so is `!include a=b`. With it, a change that would write a key so that it reads as an include line stops the upgrade.
- A backslash at the end of an include line is part of its path, and continues nothing.
- A comment that continues a key's, or is an opening line or the stamp, doesn't belong to an include line right below it.
- If an old key and its replacement agree, the old line goes, and its comments go above the replacement, or above the matching occurrence of a repeated one.
- An old default that has been written down is then like any other setting. Later releases convert it, it can conflict with a replacement, and it stays if the default changes back.
- Without `allow literal`, `#` or `;` right after `=` starts a value, as in `color = #fff`, unless a blank or the end of the line follows it.
- A quoted phrase within a value runs to the next quote of its kind, and has no letter or digit, of any script, right outside either quote. So `it's` and `15"` don't hide a comment.
- A comment continues the one beside a key only if it's deeper than the key whether a tab is 4 or 8 columns wide.
- A section's name may have a comma even in a split's new name, as in `[a,b] x`, since its brackets show where it ends.
- A part that has a whole phrase keeps its quotes, so `"x", "y"` gives a part that's written `'"x"'`, or `"x"` under `allow literal`.
- A split trims the blanks around each part. Blanks at either end of a quoted value are a separator too, if that's one space, and give an empty part. Of two separators that overlap, it takes the first, or with `at last` the last. The comments go to the part that keeps the old name, or else to the first.
- A converted value gets a comment with what it was, since her own comments may speak of the old unit. Only plain decimals convert, and `010` is ten. The result is written the shortest way.
- A key that changes section goes after the last key there, and takes its indentation. A missing section is added at the end. Include lines can change both places, as README.md says. A section that renames have emptied keeps its header.
- Moving `[a]` doesn't move `[a.b]`. The report asks her to check each key that she had set in the new section and not in the old, even if the two are being merged.
- Blank lines may be added or dropped next to an edit, to keep comments with the right key. One goes above a key's or a header's comment that would otherwise become an opening line. A byte-order mark, each line's ending and a missing final newline are kept.
- Within one release, a change can't be about a name that an earlier one took away. Nor can it convert or split a key under its own name once an earlier change has set that name, since she may have written it in its final form.
