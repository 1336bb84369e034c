# Notes

## Open questions
- **Which format?** SPEC.md names none. Settings files are taken to be INI files, and the list of changes has a small format of its own. README.md gives both.
- **She has set a replacement, but not the old key.** We can't tell whether her old release already read the new name. Her line is taken as the setting's value and is kept, and the report points it out. Should the command stop instead?

## Rules that must always hold
1. Every setting that survives means after the upgrade what it meant before, whether I wrote it down or relied on its default.
2. If an old key and its replacement disagree, the command stops and shows me both. It never picks one.
3. I lose no comment, and a key's comments go where the key goes.
4. Lines that no change is about stay exactly as I wrote them.
5. Upgrading through two releases at once gives the same text as upgrading twice.
6. No release's changes are applied to my file twice.
7. My file is upgraded completely or not at all, even if the command stops or the power fails.
