# Reviews

## 2027-01-07, at 16e9304
No bug was found in the program itself. README.md's commands for a backup lose data in two ways.

### Bugs
**1. A second backup leaves the first in place, and still passes its check.** The backups and the
restore here are README.md's commands, word for word.

```sh
movegraph db init
movegraph db add W1 Ash Birch 2027-01-04
flock -s db cp -a db backup; movegraph backup verify
movegraph db add W2 Birch Cedar 2027-01-05
movegraph db withdraw W1
flock -s db cp -a db backup; movegraph backup verify
mv db db.replaced; cp -a backup db; movegraph db verify
movegraph db list
```

It should list W2 alone, since a restore only loses the changes since the backup, and there were
none. It listed W1 alone: W2 was gone, and the withdrawn movement was back. Every `verify` printed
`verified 1 movement`, and nothing warned. The newer copy was in backup/db, which nothing mentions.

**2. A backup of a store that's reached through a link holds no data, and passes its check.**

```sh
movegraph real init; ln -s real db
movegraph db add W1 Ash Birch 2027-01-04
flock -s db cp -a db backup; movegraph backup verify
movegraph db withdraw W1
movegraph backup list
```

The backup should list W1, which the store had when it was made. `verify` printed
`verified 1 movement`, but the list was empty. Once `real` was removed, there was no store in
`backup` at all.

### For the owner to decide
Each of these was seen. None breaks a stated rule, but each could hurt a user.

- **Should a withdrawal follow a rename?** Import `R1,Ash,Brich,2027-01-04,` and
  `R2,Brich,Cedar,2027-01-05,`, withdraw R2, and rename Brich to Birch. If the file is then sent
  again with its spelling put right, R2 is added, and Cedar is Ash's contact again. NOTES.md says
  so, but README.md doesn't.
- **Should a rename say when it joins two properties?** It prints the same either way, and a join
  can't be undone by renaming back. With one movement each, `rename Brich Birch` changed 1, and
  `rename Birch Brich` then changed 2.
- **Should there be a way to recover from a lost 000000.withdrawn?** Without it, every `import` and
  `withdraw` exits with 3, and no command mends the store, though its movements are intact.
- **Should an import refuse a file with no final line end?** `R1,Ash,Birch,2027-01-04,2027-01-06`,
  cut short after its last comma, was added as arriving on the 4th. The whole file was then refused,
  because R1 was in use.
- **Should an import refuse a line break in a column that it ignores?** With a ditto mark (`"`) in
  an extra `note` column on two rows, three rows gave `added 2 movements`. That's valid CSV, in
  which the last row is part of the note above it, but a movement is lost with no warning.

### What was tried
- 300 random histories of 200 steps against a separate model: adds, imports, repeated imports,
  withdrawals, renames, seals, merges and lists. They had 14,523 traces and outbreaks, with case
  dates, markets and step limits, and every chain was checked. All agreed.
- Odd CSV (line ends, quotes, repeated headings, short and long rows), odd names (`-x`, `help`,
  `../x`, emoji, 3 MB), the first and last dates, and extreme days and steps.
- A store inside another, one reached through a link, and one piped into itself.
- Each file of a small store removed, cut at every length, and changed at every byte, in 1,561
  cases. `verify` failed in each, and no command gave a wrong answer.
- 108 kills during a rename, an import, a seal or a merge, and three writers racing three readers.
  Nothing was lost or half made. Power cuts weren't tried.
- Two million movements over five years. Renaming 20,000 took 0.1 s, withdrawing 50,000 took 0.2 s,
  and the slowest outbreak of a hundred undated cases took 10 s.
- Three slips in a scratch copy, which left every claim proved: leaving the last block out of the
  file by receiver, saving the old manifest after a change, and giving new files a number that's in
  use. With the first, `seal` succeeded and the two directions differed, until `verify` noticed. So
  README.md's "Proved of the files" reads as more than its claims say.
