# upgrade-settings

When a new release of a program renames its settings or changes their defaults, your old settings file no longer means what it did. This command brings a commented INI file up to date, by a list of what changed in each release. It edits your own text, carries comments along with their keys, and writes down any old default that you relied on. If an old key and its replacement disagree, it stops and shows you both.

## Running an upgrade

Build the command, and give it a list of changes and a settings file:

```sh
stet build -o tmp/upgrade-settings
cd tmp

cat > changes.txt <<'END'
release 1
release 2
rename [cache] max to size
default [cache] ttl from 1500 to 500
END

cat > app.conf <<'END'
[cache]
# Measured in March.
max = 64
END

./upgrade-settings changes.txt app.conf --from 1
```

It reports what it did:

```text
2: renamed [cache] max to [cache] size
2: added [cache] ttl = 1500, since the default is now 500
app.conf went from release 1 to 2
```

Now app.conf holds this:

```ini
# settings-release: 2

[cache]
# Measured in March.
size = 64

# Release 2 changed the default of ttl from 1500 to 500.
# This line keeps the old value. Delete it to take the new default.
ttl = 1500
```

The first line is the *stamp*. It records the file's release, so you need `--from` only the first time. The command goes to the last release in the list, unless you name another with `--to`. It replaces the file with no backup, so look at the diff first with `--dry-run`. If it stops, it says why and leaves the file alone.

There's a larger example in [examples/](examples/). Read [the limits](#limits) before you upgrade a file that matters.

## Reference

| Exit code | Meaning |
|-|-|
| 0 | The file was upgraded, or was already up to date. |
| 1 | The upgrade stopped at a conflict, or at something that can't be carried over exactly. |
| 2 | The arguments or either file have a mistake. |
| 3 | The file couldn't be updated, as when it's read-only or the disk is full. |
| 101, 141 | The report couldn't be printed, though the file may have been upgraded. 101 can also mean a bug. |

### The settings file

The file is UTF-8, and each line is `key = value`, `[section]`, a comment that starts with `#` or `;`, or blank. Names are case-sensitive. A value may be in `"` or `'`. A comment may follow it after a blank, but not within a quoted phrase, so `sh -c "a ; b"` is one value.

A key owns the comments directly above it, the one beside it, and any deeper ones that continue the one beside it.

The *opening lines* stay first, with any new stamp below them. They are a `#!` line at the top, and a comment with `-*-` that's at the top or right below that line.

### The list of changes

List the releases from oldest to newest, each followed by its changes. Changes take effect in order, so each uses the names and units that the ones above it left.

| Line | What it does |
|-|-|
| `release 2.0` | Starts a release. |
| `rename [server] access_log to [log] access` | Gives a key a new name or section. |
| `move [logging] to [log]` | Renames a section, or merges it into one that's there. |
| `split [server] listen at ":" into host and port` | Cuts a value into two or more parts. `at first ":"` and `at last ":"` leave any extra separators in the last or the first part. |
| `convert [cache] ttl from minutes to seconds times 60` | Changes a number's unit, without rounding. |
| `convert [cache] ttl into ttl_s from ms to s divided by 1000 whole except -1 and off` | `into` gives a new name, `whole` refuses fractions, and `except` lists special values, which stay as they are. `times` and `divided by` take whole numbers, and can be combined. |
| `default [server] timeout from 5 to 1 because "…"` | Adds the old value with an explanation, if the key isn't set. |
| `remove [server] threads because "…"` | Comments the key out. |

A new name is in the old one's section unless it gives its own. A key outside all sections is `key`, or `[] key` as a new name. `because` is optional, and `#` starts a comment. Quote anything that's empty, has a blank or starts with `#`, and any special value or split's new name that has a comma.

A separator of one space stands for any run of spaces and tabs. Any other counts each time, so `:80` gives an empty host. A split stops if it would cut a quoted phrase, as in `"/opt/my prog" -v`. Quotes around a whole value aren't part of it, so `"host:80"` splits.

A conversion stops at a number that would become a special value, or that equals one but is written another way, such as `-1.0`.

If you've set only a key's replacement, the report asks you to check it. If the old key's default changed first, that default has to agree with your line.

### Other spellings, and references

Two keys of a section are *alike* if they differ only in ASCII case, or in `-` for `_`. Your program may take them for one key. So a change stops if you've set a key that's alike to the one it's about, or to one that it brings, unless the change names yours too. An old default also stops if `[DEFAULT]` has its key, or an alike one.

A *reference* names another key exactly. `%(key)s` and `${key}` look in the value's own section, and `{[section]key}` and `${section:key}` look in any. References are never rewritten. If your file sets that key, a change stops when it would cut the reference in two, or leave it finding another value or none.

### `allow` lines

Ordinarily a key is set once, and its value ends with its line. The list can admit more by `allow` lines before its first `release`. They combine freely, except `backslash` with `indent`.

| For | Allow |
|-|-|
| php.ini | `repeats` |
| my.cnf | `flags`, `repeats` and `includes` |
| systemd units | `repeats`, `backslash` and `literal` |
| tox.ini | `indent` and `literal` |

**`allow repeats`** lets a key be set several times in a section. Its value is the whole list, in file order, and a change treats each occurrence like a key of its own.

**`allow flags`** admits a line with only a name of ASCII letters, digits, `_`, `-` and `.`, and perhaps a comment. Such a *flag* is set, but has no value. Splitting or converting it stops the upgrade, and so does giving it a name that no flag can have.

**`allow backslash`** continues a line that ends with an odd number of backslashes, with the next line that isn't a comment. If that's blank or missing, the file is refused.

**`allow indent`** continues a value with each following line that's deeper than its key, passing over blank lines and comments. The upgrade stops if its edits would make one of your other lines continue a value.

In a continued value, quotes and `#` are value too. The comments among its lines, and deeper ones right below, go where the key goes. `remove` comments out every line, and a split or a conversion stops.

**`allow literal`** takes all that follows the `=` as value, less the blanks around it, so `"x"` disagrees with `x`. A part or an old default that would need quotes stops the upgrade.

**`allow includes`** admits `!include` and `!includedir` lines, whose path is the rest of the line. They are kept as written, with the comments directly above them. An included file may set any key, so nothing moves past an include line, and an old default goes above them all. The upgrade stops if there's no such place for a key, or if an include line stands between an old key and its replacement.

## Limits

All but the last of these give no warning.

- The list is taken on trust. A default or a special value that it leaves out can't be kept, and a change that comes too early, such as a conversion of a name that a later rename gives, misses your key.
- `[DEFAULT]` stops only an old default that's being written. A rename can still lose or hide a value that you inherit from there.
- `%(key)s` isn't looked up in `[DEFAULT]` or under an alike name, so renaming the key there breaks it.
- No other spellings or references are recognized, such as `loose-max_connections`, `[default]` or `$key`.
- Included files are never opened, so their old keys aren't upgraded or compared with yours. If you upgrade one by itself, delete the old defaults that it gets, which would overrule your main file. An old default can also join a list that an included file sets.
- Added comments start with `#`, even in a php.ini, where PHP may take only `;`.
- A list can't ask for quotes around an old default. So `.;c:\php` is written bare, and PHP would read it as `.`.
- Only the opening lines stay first. A `; <?php exit; ?>` line can move below what it guards, and a new stamp pushes `# coding: utf-8` down.
- Quotes have no escapes, so `"x \" ; y"` is read as a value and a comment.
- A mark after a blank starts a comment unless it's quoted or literal. So `separator = ;` is empty, and splitting `#000, #fff` gives an empty part.
- A quote right after a letter opens no phrase, so a split can cut `-p"a b"`.
- Any comment line that looks like the stamp is taken for it, even among a value's lines.
- `allow indent` doesn't read quite as Python's configparser does. Values agree whatever blank lines they hold, and a tab counts as 4 or 8 columns, not one.
- Under `allow indent`, an indented comment below a value of one line can leave with the next key.
- The saved file is a new one. Another hard link keeps the old text, and a `chmod` during the run is undone.
- A my.cnf of only comments and include lines stops at any old default, until you add the header that the message asks for.

## What is proved, and what is only tested

The command first works out the values that your file should hold after a change, and then edits the text to match. The proofs leave out runs that panic or run out of memory, and what your program makes of the file.

**These are proved of a run.**
- The text goes through just the releases after its stamp, or else `--from`, up to the one asked for.
- With the same list, two upgrades give the same text as one, and neither way stops where the other succeeds.
- A dry run writes no file, and any other run makes at most one update.

**These are proved of working out the values.**
- A renamed or moved key keeps all its values, in order. Old keys go, no other setting is altered, and no key appears that the change doesn't name.
- If a default changes, a key that you set keeps its value, and one that you didn't gets the old default.
- A split's parts and separators make up the whole value, the parts lose only the blanks around them, and no quoted phrase that was found is cut.
- A conversion is exact. A special value stays as it is, and no other value becomes one.
- A replacement that disagrees always stops a change. So does an alike key, or a key in `[DEFAULT]`, as described above.
- Otherwise this step stops only at a value that doesn't suit its change, or at one with a reference.

Under `allow literal`, it's also proved that a line that's read as `key = value` has no comment.

**These are checked on every run.**
- After each change, a surviving reference to one of your keys has to find the same values. The check is proved to skip none of the references that were found.
- After each release, the text is read back by the reader that the edits use. It has to hold exactly the right values, the new stamp, each comment with its own key, and your opening lines and include lines, or nothing is saved.
- No edit may have taken a key past an include line.

The runtime lets the command read only the two files that you name.

**The rest is only tested.** That includes reading both formats, finding quoted phrases and references, following one reference through another, and that a split cuts no reference. It also includes the edits and their stops, that untouched lines stay as they were, the messages and exit codes, and that a crash, a full disk or a second run leaves the old file or the new one.
