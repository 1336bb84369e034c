# upgrade-settings

Brings a commented INI file up to a newer release. It renames, moves, splits and converts settings in your own text, carries comments with their keys, and writes down any old default that you relied on.

## Running it

    stet build -o tmp/upgrade-settings
    cp examples/server.conf tmp/server.conf
    tmp/upgrade-settings examples/changes.txt tmp/server.conf --from 1.0 --dry-run
    tmp/upgrade-settings examples/changes.txt tmp/server.conf --from 1.0 --to 2.0
    tmp/upgrade-settings examples/changes.txt tmp/server.conf

That leaves the text of [examples/server.upgraded.conf](examples/server.upgraded.conf). The file is replaced in place with no backup, and `--dry-run` shows the diff first. Without `--to`, it goes to the last release in the list.

An upgrade stamps the file with a comment such as `# settings-release: 2.0`, so `--from` is only needed the first time.

If an old key and its replacement disagree, nothing is written:

    server.conf: can't upgrade to release 2.0: an old key and its replacement disagree
      line 2: [server] max_conn = 200, which gives [server] max_connections = 200
      line 3: [server] max_connections = 50
    Make them agree, or delete the one that you don't want.
    The file hasn't been changed.

If you've set only the replacement, your line is kept, and the report asks you to check it. But if the old key's default changed first, you relied on that default, and the command stops if it disagrees with your line.

| Exit code | Meaning |
|-|-|
| 0 | The file was upgraded, or was already up to date |
| 1 | The upgrade stopped at a conflict, or at something that can't be carried over exactly |
| 2 | A mistake in the arguments or in either file |
| 3 | The file couldn't be updated, as when it's read-only or the disk is full |
| 101, 141 | The report couldn't be printed, or the pipe was closed. It's printed last, so the file may have been upgraded. 101 can also mean a bug |

## The settings file

It's UTF-8, and each line is `key = value`, `[section]`, a comment that starts with `#` or `;`, or blank. A value may be in `"` or `'`, with no escapes. Without an `allow` line (see below), a value ends with its line, and a key can be set only once. Without `allow literal`, a comment may follow a value after a blank, but not within a quoted phrase, so `sh -c "a ; b"` is one value. `separator = ;` is an empty value and a comment, so quote the mark if it's meant, as in `separator = ";"`. Names are case-sensitive.

A key owns the comments directly above it, the one beside it, and any more deeply indented ones that continue the one beside it.

The *opening lines* belong to no key or section, and stay first, exactly as you wrote them. They are line 1, if it starts with `#!` or is a comment that holds `-*-`, and after a `#!` line, line 2, if it's a comment that holds `-*-`. A byte-order mark doesn't count. Only these lines are recognized, so `# coding: utf-8` is an ordinary comment. A new stamp goes right below them, and an existing one stays where it is.

## The list of changes

List the releases from oldest to newest, each followed by its changes, as in [examples/changes.txt](examples/changes.txt). Changes take effect in order, so each uses the names and units that the ones above it left.

| Line | What it does |
|-|-|
| `release 2.0` | Starts a release |
| `rename [server] access_log to [log] access` | Gives a key a new name or section |
| `move [logging] to [log]` | Renames a section, or merges it into one that's there |
| `split [server] listen at ":" into host and port` | Cuts a value into two or more parts. `at first ":"` and `at last ":"` leave any extra separators in the last or the first part |
| `convert [cache] ttl from minutes to seconds times 60` | Changes a number's unit, without rounding |
| `convert [cache] ttl into ttl_s from ms to s divided by 1000 whole except -1 and off` | `into` gives a new name, `whole` refuses fractions, and `except` lists special values, which stay as they are. `times` and `divided by` take whole numbers, and can be used together |
| `default [server] timeout from 5 to 1 because "…"` | Adds the old value with an explanation, if the key isn't set |
| `remove [server] threads because "…"` | Comments the key out |

When a split's separator is one space, any run of spaces and tabs counts as one separator, and a run that isn't cut at stays as written. Any other separator counts each time, so `:80` gives an empty host.

A split stops if a separator that it would cut at lies wholly between the two quotes of a quoted phrase, as the first blank does in `"/opt/my prog" -v`. Set the new keys by hand then. Separators within a phrase are counted like any others. Quotes around a whole value aren't part of it, so `"host:80"` splits.

A conversion stops at a number that would turn into a special value, as `-1000` would in the example above. It also stops at one that equals a special value but is written another way, such as `-1.0`.

A new name is in the old one's section unless it gives its own. A key outside all sections is `key`, or `[] key` as a new name. `because` is optional, and `#` starts a comment. Quote anything that's empty, has a blank or starts with `#`. Join special values, and a split's new names, with `and`. One that has a comma is refused unless it's in quotes, as in `except "1,5"`.

## Other spellings, and references

Two keys of a section are *alike* if their names differ only in ASCII case, or in `-` for `_`, as `max-connections` and `max_connections` do. Your program may take them for one key. So a change stops if you've set a key that's alike to the one it's about, or if it would bring a key to a section that already has an alike one. Keys that the change itself names don't count, so `rename max-conn to max_conn` works.

An old default also stops if `[DEFAULT]` has its key, or an alike one, since you may be inheriting that value. Set the key in its own section then. No other change looks at `[DEFAULT]`, so a rename can lose or hide a value that you inherit from there, with no warning.

A *reference* is text in a value that names another key, exactly: `%(key)s` or `${key}` in the value's own section, or `{[section]key}` or `${section:key}` in any. References are never rewritten. If your file sets that key, the upgrade stops at a change after which the reference survives but would find another value or none, and at a split that would cut the reference in two. Write the value out in its place then. One to a key that your file doesn't set, like `${HOME}`, stops nothing.

Only these spellings and references are recognized. So `loose-max_connections` is just another key, `[default]` is just another section, and `$key` is just text. `%(key)s` isn't looked up under an alike name or in `[DEFAULT]`, so check by hand any that your program finds there.

## Repeated keys, flags, continued or literal values, and include lines

Programs differ, so the list of changes says what its files may hold, by `allow` lines before the first `release`. They combine freely, except `allow backslash` with `allow indent`. Without one of those two, a value ends with its line, even if that ends with `\` or the next is indented.

| For | Write |
|-|-|
| php.ini | `allow repeats` |
| my.cnf | `allow flags`, `allow repeats` and `allow includes` |
| systemd units | `allow repeats`, `allow backslash` and `allow literal` |
| tox.ini | `allow indent` and `allow literal` |

**`allow repeats`.** A key may be set several times in a section, even under separate headers. Its value is the whole list, in file order. A change treats each occurrence like a key of its own, with its own comments, and keeps their order. An old key and its replacement agree only if their lists are the same. Two lists are never joined.

**`allow flags`.** A line may be only a name of ASCII letters, digits, `_`, `-` and `.`, perhaps followed by a blank and a comment. That key is set, but has no value, so it agrees only with another flag. Splitting or converting it stops, and so does renaming it to a name that no flag can have.

**`allow backslash`.** A value's line that ends with an odd number of backslashes is continued by the next line that isn't a comment, whatever that looks like. If that line is blank or missing, the file is refused. An even number stays in the value as written.

**`allow indent`.** A value is continued by each following line that's deeper than its key, up to the first that isn't. Blank lines and comments neither continue nor end it. A line that would continue a flag is refused. The upgrade stops if it would leave one of your keys, headers or include lines where it would continue another key's value.

All that follows the `=` on a continued value's lines is value, quotes and `#` included. Comment lines and blank lines among them belong to the key, and so do comments right below that are deeper than the key. They all go where the key goes, and under `allow indent` they shift with its indentation. `remove` comments out every line, and a split or a conversion stops. Two such values agree only if their lines are the same, apart from the blanks around each.

**`allow literal`.** All that follows a key's `=`, less the blanks around it, is value, quotes, `#` and `;` included. So `"x"` disagrees with `x`. Parts and old defaults get no added quotes, and one that couldn't be read back without them stops the upgrade. A split still never cuts a quoted phrase, even one that's the whole value. Comment lines, and comments beside a header or a flag, are still comments.

**`allow includes`.** A line may be `!include` or `!includedir`, perhaps indented, then blanks and a path. The rest of the line is the path, even if it has `=`, `#` or `;`, and without one the file is refused. Such a line isn't a key. It may stand anywhere, any number of times, and is kept exactly as written, with the comments directly above it. But a line that continues a value is still part of that value.

The command never opens what the path names. Those files may set any key, and then the order decides its value, so nothing is moved past an include line:
- A key that changes section stays between the same include lines, and an old default goes above them all. If its section isn't there, it gets a header above the one that the next include line is under, or else at the end of the file.
- A section that can't be merged into another without passing one is renamed where it stands.
- The upgrade stops if a new header would put an include line in another section, if a key would have to pass one to get outside all sections, or if one stands between an old key and its replacement.

Old keys in the included files aren't upgraded, or compared with yours. If you run the command on one of those files, delete any old default that it adds there, which would overrule your main file. And if your server collects a key's values into a list, check that an old default doesn't join one that an included file sets.

## How far you can trust it

**Proved, of releases and runs**
- Upgrading in two steps gives the same text as upgrading in one, with the same list of changes. Neither way stops where the other succeeds.
- The text goes through just the releases that follow its stamp, or else `--from`, up to the one asked for. So no release up to that starting point is made again.
- Any listed release can be chosen as the target from an earlier one, unless `--from` contradicts the stamp. That the command then goes ahead is only tested.
- A dry run writes no file, and any other run makes at most one update.

**Proved, of values.** The command first works out the values that your file should hold after a change, and then edits the text to match. These rules are about the first step.
- A renamed key and the keys of a moved section keep all their values, in their order. A flag stays a flag, and a continued value keeps its lines.
- If a default changes, a key that the file sets keeps its value, and one that it doesn't set gets the old default.
- A split or a conversion treats each occurrence of a repeated key as it would one alone, and keeps their order.
- A split value is cut into parts that join up to the whole. If the separator is one space, each run of blanks counts as one. Extra separators are left only where `at first` or `at last` puts them. The parts go to the keys in order, and lose only the blanks around them.
- No separator that's cut at lies wholly between the quotes of a phrase.
- A converted number is exactly the old one times the factor. With `whole` it has no decimal point.
- A special value stays as it is, and no other value turns into one. One that's written another way, as `-1.0` for `-1`, is never converted.
- Old keys are gone, and no other setting is altered. No key appears that the change doesn't name, and a replacement appears only if the old key was set.
- A replacement that disagrees always stops a rename, a move, a split or a conversion, and the stop is for two values that do disagree. For a repeated key, the value is the whole list.
- No old default is written if its section or `[DEFAULT]` has that key, or an alike one.
- No change is made if the file has a key, other than those it names, that's alike to the one it's about or to one that it brings. A stop for an alike key or for `[DEFAULT]` is always for such a key.
- After each change, a reference to one of your keys finds the same values, as they're written, wherever it survives whole. This rule is checked on every change. What's proved is that the check leaves out no reference that the change could affect, and that it stops only at a value with a reference in it.
- Otherwise this step stops only at a value that has one of these faults:
  - For a split: too few or too many separators, or a quoted phrase that would be cut.
  - For a conversion: it isn't a plain number, has no exact answer, has a fraction under `whole`, or clashes with a special value.
  - For either: it's a flag or a continued value, which is never split or converted.
  - For a rename: it's a flag that can't have the new name.

**Proved, of one line**
- Under `allow literal`, a line that's read as `key = value` has all that follows its `=` as its value, less the blanks around it, and has no comment.

**What the proofs leave out**
- The rest of reading the text. Finding the stamp, the values, their lines, their quoted phrases and their references is only tested.
- Editing the text, which is checked on every run instead. An edit can stop the upgrade too, as at an include line, at indentation, or at a value that no quotes can hold.
- What your program makes of the file. The proofs know nothing of included files, or of spellings other than alike ones. They look at `[DEFAULT]` only when an old default is written, so no other change notices a value that's inherited.
- A run that panics or runs out of memory.

**Checked on every run.** After each release the new text is read back. It has to hold exactly those values, with every occurrence in its order and every line of a continued value, the new stamp and every comment, or nothing is saved. A key's comments have to be with the key that took its place, at the same occurrence, and no other comment of yours may have joined a key. Your opening lines have to be first, and unchanged. The include lines have to be the same ones, in order and as written, each below its own comments. This check uses the same reader as the edits do. The edits are also checked to have taken no key past an include line.

**Enforced by the runtime.** The limits in package.stet let the command read only the two files that you name.

**Only tested**
- Reading both formats, including which key a comment belongs to, which lines continue a value, which are opening lines or include lines, and where a value's quoted phrases are.
- That the edits pass the check, and that a value is refused for its quotes only if none can hold it, or if it needs them under `allow literal`.
- That lines which no change is about keep their text, their endings and their order, and that blank lines come and go only next to an edit.
- That a continued value's lines are written as they were or shift with their key, and that `remove` comments out each of them.
- That an include line stays in its section, or moves with it, and that it stops an upgrade only in the cases above or where a key would read as one.
- That a reference is followed through the references in what it finds, that a split doesn't cut one, and that the stop is only for one that would break.
- That a converted number is written the shortest way, and which of two overlapping separators is cut at.
- That a change is refused if it's about a name that its release has already taken away, or converts or splits a key under a name that its release has already set. Other mistakes of order aren't caught.
- The wording and line numbers of messages, which replacements you're asked to check, and the exit codes.
- That the upgraded text is what's saved, and that a crash, a full disk or a second run at the same time leaves the old file or the new one.

The list of changes is taken on trust: a default or a special value that it doesn't mention can't be kept.
