# Reviews

## 2027-01-07, at 9522aef

**No bug found.** The cases below follow README.md and NOTES.md, but could hurt a user.

### What I tried
- 100,000 random files and lists under every mix of `allow` lines, against a reader and a model of my own. A fifth were refused as invalid. The rest had no panic, failed read-back, wrong value or lost comment, no include line changed or left its section, and no key passed one. Every stop was of a kind that README.md gives.
- A symbolic link, a dangling one, a pipe, a folder, an empty file, the list as its own settings file, eight runs at once, a size limit while saving, and 300 kills at random moments. The file was always the old text or the new, and kept its owner, mode, ACL and extended attributes. A dry run's diff, applied by `patch`, gave the saved text. No included path was opened.
- 60,000 releases, 5,000 changes in one, 50,000 include lines, a merge of 100,000 keys, a number of 100,000 digits and a line of 300,000 phrases. Each took under 3 s.

### For the owner to decide
Worst first. Each exits with 0 and no warning unless it says otherwise. I read the tox.ini results with Python's configparser. MySQL and PHP weren't at hand, so what they'd do is from memory.

1. **An old default can overrule a value that she set another way.** README.md offers my.cnf and tox.ini, but names match only letter for letter, and only in their own section. Should the command stop at a near match, or an `allow` line say how names match?
   - `default [mysqld] max_connections from 100 to 151`, on a file with `max-connections = 500`, adds `max_connections = 100` below it. MySQL takes both as one key, and the last wins. Likewise a rename of `key_buffer` misses `key-buffer`. A list can get round this by renaming the other spelling first.
   - `default [s] t from 5 to 1`, on a file with `t = 9` under `[DEFAULT]`, adds `t = 5` to `[s]`, so configparser gives 5 where it gave 9. With `T = 9` in `[s]`, it refuses the upgraded file for a duplicate.
2. **Included files can't be upgraded safely either way** (README.md warns of both). After `rename [mysqld] old to new`, an `old = 9` in conf.d no longer overrules the main file. Running the command on that file renames it, but adds every old default that it doesn't set, and those overrule the main file. Should the report mention include lines, and should there be a way to run without old defaults?
3. **Comments and quotes are read one way for every program,** though tox.ini and systemd have no comments beside a value. Should an `allow` line turn them off?
   - `deps = mock ; python_version<"3.8"` is taken to agree with its replacement `needs = mock ; python_version>="3.8"`, and the old line goes.
   - `split [Service] Old at first " " into User and ExecStart` turns `Old=www /bin/echo a ; /bin/echo b` into `User=www ; /bin/echo b` and `ExecStart=/bin/echo a`.
   - An old default of `x ; y` is written as `"x ; y"`, and configparser keeps those quotes.
4. **Two blanks in a row are two separators.** `split [s] run at first " " into user and program and args` turns `run = www  /bin/prog -v` into `user = www`, an empty `program` and `args = /bin/prog -v`. Should a run of blanks count as one, or an empty part stop the split?
5. **A first line that isn't an opening line can move.** With `; <?php exit; ?>` right above `[db]` on line 1, `move [db] to [database]` puts that guard below `[database]` and its password, which a web server would then show. A new stamp pushes `# coding: utf-8` down to line 3. Should more first lines stay first?
6. **Added comments always start with `#`,** even in a php.ini, where PHP 7 and later take only `;`. A line such as `# Why: it is (much) safer!` may be a syntax error there. Should they use the file's own mark?
7. **A change that comes too early isn't refused.** `convert [s] new from m to s times 60` and then `rename [s] old to new`, in one release, turn `old = 5` into `new = 5`. As with a special value that the list leaves out (`-1` becomes `-60`), the list is taken on trust.
8. **The open questions in NOTES.md.** A my.cnf of only comments and `!includedir` lines, like Ubuntu's, stops at any `default` with exit code 1, and upgrades once she adds the header that the message asks for. `default [mysqld] plugin_load_add from a.so to b.so` is written above an include line, so it would join a list that's set there.

## 2027-01-07, at 52a334b

**No bug found.** The code is as it was for the review above, so I looked where that one didn't. Its eight cases still stand, and the numbers below go on from them.

### What I tried
- Stops in a later release: 250,000 random files, each through 2 to 7 releases in which keys keep colliding, with mixed tabs and spaces, both line endings, and stamps anywhere. 57,000 stopped, with every kind of stop that an edit has. There was no panic or failed read-back, and no stop changed the file. Each stop at an edit gave her own line, unless it was for an old default. Where that line was marked, going a release at a time stopped at the same one. The rest kept every comment once, their line endings, and their untouched keys, headers and include lines in order.
- 215 real systemd files, with every key renamed into a new section and merged back. All values and comments survived.
- 30,000 copies of the example and its list, cut short or with stray quotes, control characters, byte-order marks and invalid UTF-8. None panicked, and no refusal or dry run changed the file.
- The file appended to, replaced, spoiled or deleted during a run. The command started again from the new text, or refused it. Ctrl-C leaves a hidden `.saving~` file, which the next run clears.
- Options in any order, the list from a pipe, a full or closed output, a link to /dev/null, `..` after a link, and file names that have 255 bytes or aren't UTF-8.
- Dry runs that rewrite 50,000 keys took under 1 s, and 1,000 releases on 10,000 lines took 6 s.

### For the owner to decide
Worst first. Each follows README.md and NOTES.md, or they're silent on it, and each exits with 0 and no warning. I read the tox.ini results with Python's configparser. What PHP and systemd would do is from memory.

9. **A value that refers to another key can change or break.** README.md doesn't warn of this. Should the command stop, or give a notice, when a value has `%(name)s`, `${name}` or `{[section]name}`?
   - With `base = /srv` and `log = %(base)s/log` in `[s]`, and `base = /tmp` in `[t]`, `rename [s] log to [t] log` takes configparser's value from `/srv/log` to `/tmp/log`.
   - `rename [s] base to root` leaves `%(base)s` behind, and configparser can no longer read `log`.
10. **A backslash escapes nothing,** though it does in two of the formats that README.md offers. Should `\\` end a value, and `\"` leave a quote open?
    - Under `allow backslash`, `Environment=SEP=\\` takes in the `User=www` below it, which systemd reads as a key of its own. `default [Service] User from root to nobody` then adds `User=root` below both, and `remove [Service] Environment` comments out both. Either way the service would run as root.
    - `a = "x \" ; one"` is taken to agree with its replacement `b = "x \" ; two"`. The old line goes, and leaves the comment `; one"`.
11. **A list can't ask for quotes around an old default.** `default [PHP] include_path from ".;c:\php" to .` writes `include_path = .;c:\php`, which PHP would read as `.`. Giving it as `'".;c:\php"'` writes both pairs of quotes. Should a default that has `;`, `#` or `=` be quoted, or be written as the list has it?
12. **The stamp of a file within the file is taken for its own.** Under `allow indent`, a file at release 1 with no stamp, and with `# settings-release: 2` among the lines of a `sample =` value, is "already at release 2" if she gives no `--from`. Nothing is upgraded. Should a stamp count only above the first key?
13. **A split can still cut what she meant as one piece.** Should it stop at an empty part (as in 4), or at a part with an odd quote?
    - `split [s] colors at "," into fg and bg` turns `colors = #000, #fff` into `fg = #000 #fff` and an empty `bg`, since ` #fff` is a comment.
    - `split [s] run at last " " into prog and arg` turns `run = mysql -p"a b"` into `prog = mysql -p"a` and `arg = b"`, since a quote after a letter opens no phrase.
14. **`allow indent` doesn't read quite as configparser does.** Should it?
    - A value of the lines `x`, a blank one and `y` agrees with one of just `x` and `y`, so a paragraph break is lost with the old key.
    - configparser counts a tab as one column. If `a = x` is indented by a tab and `b = 9` below it by four spaces, it reads one value, and `rename [s] a to [t] a` leaves the second line behind.
15. **A commented-out line of a value can leave with the next key.** Under `allow indent`, with `deps = pytest`, an indented `# mock` and `commands = pytest` on three lines, `rename [testenv] commands to [run] commands` takes `# mock` to `[run]`. It would stay if `deps` had a second line. Should a deeper comment belong to the key above it either way?
16. **A `chmod` during a run is undone.** A file that I made 600 while a long upgrade ran was 644 again afterward, as `stet doc io.update` warns. A usual run takes only milliseconds.
