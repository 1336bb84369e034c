# Reviews

## 2027-01-07, at 9522aef

**No bug found.** The cases below follow README.md and NOTES.md, but could hurt a user.

### What I tried
- 100,000 random files and lists under every mix of `allow` lines, against a reader and a model of my own. A fifth were refused as invalid. The rest had no panic, failed read-back, wrong value or lost comment, no include line changed or left its section, and no key passed one. Every stop was of a kind that README.md gives.
- A symbolic link, a dangling one, a pipe, a folder, an empty file, the list as its own settings file, eight runs at once, a size limit while saving, and 300 kills at random moments. The file was always the old text or the new, and kept its owner, mode, ACL and extended attributes. A dry run's diff, applied by `patch`, gave the saved text. No included path was opened.
- 60,000 releases, 5,000 changes in one, 50,000 include lines, a merge of 100,000 keys, a number of 100,000 digits and a line of 300,000 phrases. Each took under 3 s.

### For the owner to decide
Worst first. Each exits with 0 and no warning unless it says otherwise. I read the tox.ini results with Python's configparser. MySQL and PHP weren't at hand, so what they'd do is from memory.

1. **An old default can overrule a value that she set another way.** README.md offers my.cnf and tox.ini, but names match only letter for letter, and only in their own section. Should the command stop at a near match, or an `allow` line say how names match?
   - `default [mysqld] max_connections from 100 to 151`, on a file with `max-connections = 500`, adds `max_connections = 100` below it. MySQL takes both as one key, and the last wins. Likewise a rename of `key_buffer` misses `key-buffer`. A list can get round this by renaming the other spelling first.
   - `default [s] t from 5 to 1`, on a file with `t = 9` under `[DEFAULT]`, adds `t = 5` to `[s]`, so configparser gives 5 where it gave 9. With `T = 9` in `[s]`, it refuses the upgraded file for a duplicate.
2. **Included files can't be upgraded safely either way** (README.md warns of both). After `rename [mysqld] old to new`, an `old = 9` in conf.d no longer overrules the main file. Running the command on that file renames it, but adds every old default that it doesn't set, and those overrule the main file. Should the report mention include lines, and should there be a way to run without old defaults?
3. **Comments and quotes are read one way for every program,** though tox.ini and systemd have no comments beside a value. Should an `allow` line turn them off?
   - `deps = mock ; python_version<"3.8"` is taken to agree with its replacement `needs = mock ; python_version>="3.8"`, and the old line goes.
   - `split [Service] Old at first " " into User and ExecStart` turns `Old=www /bin/echo a ; /bin/echo b` into `User=www ; /bin/echo b` and `ExecStart=/bin/echo a`.
   - An old default of `x ; y` is written as `"x ; y"`, and configparser keeps those quotes.
4. **Two blanks in a row are two separators.** `split [s] run at first " " into user and program and args` turns `run = www  /bin/prog -v` into `user = www`, an empty `program` and `args = /bin/prog -v`. Should a run of blanks count as one, or an empty part stop the split?
5. **A first line that isn't an opening line can move.** With `; <?php exit; ?>` right above `[db]` on line 1, `move [db] to [database]` puts that guard below `[database]` and its password, which a web server would then show. A new stamp pushes `# coding: utf-8` down to line 3. Should more first lines stay first?
6. **Added comments always start with `#`,** even in a php.ini, where PHP 7 and later take only `;`. A line such as `# Why: it is (much) safer!` may be a syntax error there. Should they use the file's own mark?
7. **A change that comes too early isn't refused.** `convert [s] new from m to s times 60` and then `rename [s] old to new`, in one release, turn `old = 5` into `new = 5`. As with a special value that the list leaves out (`-1` becomes `-60`), the list is taken on trust.
8. **The open questions in NOTES.md.** A my.cnf of only comments and `!includedir` lines, like Ubuntu's, stops at any `default` with exit code 1, and upgrades once she adds the header that the message asks for. `default [mysqld] plugin_load_add from a.so to b.so` is written above an include line, so it would join a list that's set there.
