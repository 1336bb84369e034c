# Notes

## Rules that must always hold
1. Every setting that survives means after the upgrade what it meant before, whether I wrote it down or relied on its default.
2. If an old key and its replacement disagree, the command stops and shows me both. It never picks one.
3. I lose no comment, and a key's comments go where the key goes.
4. Lines that no change is about stay exactly as I wrote them, and my opening lines stay first.
5. Upgrading through two releases at once gives the same text as upgrading twice, and no release is applied to my file twice.
6. My file is upgraded completely or not at all, even if the command stops or the power fails.
7. No unquoted comma ends up in a special value or a split's new key.
8. No split cuts within a quoted phrase.
9. A repeated key that survives keeps all its values, in their order. Two lists are never joined.
10. No upgrade parts a value from one of its lines, or makes another line part of it.
11. No upgrade loses, adds or rewrites an include line. No key or include line passes one, and an old default goes above them all.
12. The command reads no settings file but the one that I name.
13. An old default never overrules a key that I set under an alike name, or in `[DEFAULT]`.
14. Under `allow literal`, no part of a value is taken for a comment.
15. No upgrade changes what a surviving reference to one of my keys finds, and no split cuts one in two.

## Other rules

### Runs and messages
- A `--from` that contradicts the stamp is refused, and so is going back to an earlier release. A file that's already at the target is left alone, gets no stamp, and may be read-only.
- Within one release, a change can't be about a name that an earlier one took away. Nor can it convert or split a key under its own name once an earlier change has set that name, since I may have written it in its final form.
- An `allow` line may be given twice. A section's name may have a comma even in a split's new name, as in `[a,b] x`.
- A stop gives my own lines, whichever release it comes in. For a reference, those are of the key that holds it and the key that it names. An old default has no line.
- A conflict or an unsuitable value is reported ahead of any other reason to stop that change.

### Reading my file
- A key that's set twice, or a line of another format, is refused even if no change touches it, unless an `allow` line admits it. So is a carriage return that doesn't end its line, and a line that would continue a flag.
- Without `allow literal`, `#` or `;` right after `=` starts a value, as in `color = #fff`, unless a blank or the end of the line follows it. With it, comments beside a header or a flag are still comments.
- A quoted phrase runs to the next quote of its kind, and has no letter or digit, of any script, right outside either quote. So `it's` and `15"` don't hide a comment.
- A line is deeper than a key only if it is so whether a tab is 4 or 8 columns wide.
- Only backslashes at the very end of a value's line continue it. One at the end of a comment or an include line continues nothing. An even number stays in the value.
- An include line may be indented, and may stand anywhere, any number of times. It needs a blank and a path after its word, so `!include=x` is a key, and a bare `!include` is refused. Without `allow includes`, `!include a=b` is a key too. A line that continues a value is never an include line.
- A byte-order mark doesn't count toward the opening lines, and the stamp is never one of them. Neither they nor the stamp belong to a key, a header or an include line, and nor does a comment that continues another key's.

### Values
- Two values agree only if they're the same text, apart from quotes unless they're literal, so `90` and `90.0` disagree. Repeated keys agree if their lists do, in order, even under separate headers. A flag agrees only with a flag. Continued values agree if their lines do, apart from the blanks around each and the comments and blank lines among them.
- A replacement that's set without its old key is kept as the setting's value. A move asks me to check each key that I had set in the new section and not in the old. Moving `[a]` doesn't move `[a.b]`.
- An old default that has been written down is then like any other setting. Later releases convert it, it can conflict with a replacement, and it stays if the default changes back.
- A split trims the blanks around each part. If the separator is one space, a run that isn't cut at stays as written, and blanks at either end of a quoted value give an empty part. Separators within a phrase are counted like any others. Of two that overlap, a split takes the first, or with `at last` the last.
- A part that has a whole phrase keeps its quotes, so `"x", "y"` gives a part that's written `'"x"'`. Under `allow literal` it's written `"x"`, and quotes around a whole value are a phrase too.
- A part or an old default gets quotes if it wouldn't read back without them, as when it would end with an odd number of backslashes under `allow backslash`. If no quotes can hold it, the upgrade stops.
- Only plain decimals convert, and `010` is ten. The result is written the shortest way, below a comment with what it was.
- An alike key stops a change that's about its other spelling even if I've set both. A replacement's other spelling stops it only if the old key is set. A move names no keys, and takes alike keys of its own section along together.
- A reference finds its key's whole list of values, and whatever their own references to my keys find. So a key can't move beside the same text if that would mean something else there.
- A value's mention of its own key, as in `PATH = ${PATH}:/x`, isn't a reference. Nor is one in a comment, or one that spans two lines. `%%` and `$$` escape nothing. A reference ends at its first `}` or `)s`, and of nested ones only the innermost count. `${:key}` looks outside all sections.

### Edits
- If an old key and its replacement agree, the old line goes, and its comments go above the replacement, or above the matching occurrence. A split's comments go to the part that keeps the old name, or else to the first.
- A key that changes section goes after the last key there that's between the same include lines, and takes its indentation. A missing section gets a header above the one that the next include line is under, or else at the end of the file. A section that renames have emptied keeps its header.
- The upgrade stops if a new header would put an include line in another section, if a key would have to pass one to get outside all sections, or if a key would be written so that it reads as one. A section that can't be merged without passing one is renamed where it stands.
- Under `allow indent`, a value's lines and comments shift with its key, though no further than the margin, and blank lines don't. Keys that arrive in a section with none keep their indentation, unless one would be continued by the next key or header. Then they all take the first one's, or that header's if it's deeper.
- Under `allow backslash`, a comment below a continued value shifts with a moved key only if it would otherwise no longer be deeper.
- The stamp is updated where it is. It goes along with a merged section or a value that it's within, and stays in the file if that value is merged or removed. A change stops if it would turn a comment beside a line, or a removed value's line, into a stamp.
- Blank lines may be added or dropped next to an edit, to keep comments with the right key. One parts a removed value from the key, header or include line below it, and one goes above a key's or a header's comment that would otherwise become an opening line. A byte-order mark, each line's ending and a missing final newline are kept.
