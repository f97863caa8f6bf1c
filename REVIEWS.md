# Reviews
All the bugs below have been fixed, and the owner has settled all the questions. README.md and
NOTES.md say what holds today.

## 2027-01-07, at 16e9304
No bug was found in the program itself. README.md's commands for a backup lose data in two ways.

### Bugs
**1. A second backup leaves the first in place, and still passes its check.** The backups and the
restore here are README.md's commands, word for word.

```sh
movegraph db init
movegraph db add W1 Ash Birch 2027-01-04
flock -s db cp -a db backup; movegraph backup verify
movegraph db add W2 Birch Cedar 2027-01-05
movegraph db withdraw W1
flock -s db cp -a db backup; movegraph backup verify
mv db db.replaced; cp -a backup db; movegraph db verify
movegraph db list
```

It should list W2 alone, since a restore only loses the changes since the backup, and there were
none. It listed W1 alone: W2 was gone, and the withdrawn movement was back. Every `verify` printed
`verified 1 movement`, and nothing warned. The newer copy was in backup/db, which nothing mentions.

**2. A backup of a store that's reached through a link holds no data, and passes its check.**

```sh
movegraph real init; ln -s real db
movegraph db add W1 Ash Birch 2027-01-04
flock -s db cp -a db backup; movegraph backup verify
movegraph db withdraw W1
movegraph backup list
```

The backup should list W1, which the store had when it was made. `verify` printed
`verified 1 movement`, but the list was empty. Once `real` was removed, there was no store in
`backup` at all.

### For the owner to decide
Each of these was seen. None breaks a stated rule, but each could hurt a user.

- **Should a withdrawal follow a rename?** Import `R1,Ash,Brich,2027-01-04,` and
  `R2,Brich,Cedar,2027-01-05,`, withdraw R2, and rename Brich to Birch. If the file is then sent
  again with its spelling put right, R2 is added, and Cedar is Ash's contact again. NOTES.md says
  so, but README.md doesn't.
- **Should a rename say when it joins two properties?** It prints the same either way, and a join
  can't be undone by renaming back. With one movement each, `rename Brich Birch` changed 1, and
  `rename Birch Brich` then changed 2.
- **Should there be a way to recover from a lost 000000.withdrawn?** Without it, every `import` and
  `withdraw` exits with 3, and no command mends the store, though its movements are intact.
- **Should an import refuse a file with no final line end?** `R1,Ash,Birch,2027-01-04,2027-01-06`,
  cut short after its last comma, was added as arriving on the 4th. The whole file was then refused,
  because R1 was in use.
- **Should an import refuse a line break in a column that it ignores?** With a ditto mark (`"`) in
  an extra `note` column on two rows, three rows gave `added 2 movements`. That's valid CSV, in
  which the last row is part of the note above it, but a movement is lost with no warning.

### What was tried
- 300 random histories of 200 steps against a separate model: adds, imports, repeated imports,
  withdrawals, renames, seals, merges and lists. They had 14,523 traces and outbreaks, with case
  dates, markets and step limits, and every chain was checked. All agreed.
- Odd CSV (line ends, quotes, repeated headings, short and long rows), odd names (`-x`, `help`,
  `../x`, emoji, 3 MB), the first and last dates, and extreme days and steps.
- A store inside another, one reached through a link, and one piped into itself.
- Each file of a small store removed, cut at every length, and changed at every byte, in 1,561
  cases. `verify` failed in each, and no command gave a wrong answer.
- 108 kills during a rename, an import, a seal or a merge, and three writers racing three readers.
  Nothing was lost or half made. Power cuts weren't tried.
- Two million movements over five years. Renaming 20,000 took 0.1 s, withdrawing 50,000 took 0.2 s,
  and the slowest outbreak of a hundred undated cases took 10 s.
- Three slips in a scratch copy, which left every claim proved: leaving the last block out of the
  file by receiver, saving the old manifest after a change, and giving new files a number that's in
  use. With the first, `seal` succeeded and the two directions differed, until `verify` noticed. So
  README.md's "Proved of the files" reads as more than its claims say.

## 2027-01-07, at 5087778
This looked where the review above didn't. Again no bug was found in the program itself, but
README.md's commands for a restore can leave the store unrestored. The two bugs above are still
open.

### Bugs
**3. A third restore restores nothing, and still passes its check.** The backup and the restores are
README.md's commands, word for word.

```sh
movegraph db init
movegraph db add W1 Ash Birch 2027-01-04
flock -s db cp -a db backup; movegraph backup verify
mv db db.replaced; cp -a backup db; movegraph db verify
mv db db.replaced; cp -a backup db; movegraph db verify
movegraph db withdraw W1
movegraph db add W2 Ash Elm 2027-01-05
mv db db.replaced; cp -a backup db; movegraph db verify
movegraph db list
```

It should list W1 alone, which is what the backup holds. It listed W2 alone. The last `mv` did print
`Directory not empty`, but `cp` succeeded, and `verify` printed `verified 1 movement`, as it does
for the backup. The second restore had gone wrong with no message: the store that it set aside was
in db.replaced/db, and db.replaced was still the one from the first. No data was lost.

### For the owner to decide
Each of these was seen. None breaks a stated rule, but each could hurt a user.

- **Should a copy made of hard links be safe, or be warned against?** `cp -al` is a common way to
  copy a large folder. Add W1 to `db`, run `cp -al db copy`, add W2 to `db`, and add T1 to `copy`.
  Each add succeeded, but `db list` then exited with 3, as its log was `cut short`, and W2 was in
  neither folder.
- **Should a restore wait for a change that's running?** README.md says to stop every command first,
  but its backup takes the lock and its restore doesn't. A restore during an import of a million
  rows passed `verify`. The import then printed `added 1,000,000 movements` and exited with 0, and
  the restored store no longer verified. Neither it nor db.replaced had the rows in a usable form.
  The backup was unharmed.
- **Should an option that's given twice be refused?** Only the last counts, with no warning. With
  `Mart,1` in a.csv and `Yard,1` in b.csv, `--markets a.csv --markets b.csv` listed a farm whose
  stock left Mart five days after the case's arrived. A second `--since` can hide contacts likewise.
- **Should a change that's waiting for a backup say something else?** While `flock -s db` is held,
  an `add` prints `waiting for the lock on db: end the run that has it`, and advice about WASI. That
  tells a clerk to kill the backup. Left alone, the `add` went through.
- **Is `--csv` meant to be opened in a spreadsheet?** A property named `=1+1` is accepted, and is
  printed as it is there and by `list`. A spreadsheet would take that for a formula.

### What was tried
- Power cuts, by replaying the built program's system calls on a model of a disk. After each call of
  an add, an import, a withdrawal, a rename, a seal and a merge, unsynced writes and names were
  kept, torn or dropped. All 1,812 disks held the whole change or none, and the whole once it was
  printed.
- 1,450 runs with a failing system call or a limit on file size, in changes and in reads. None was
  half made or gave a wrong answer, and each that failed exited with 3.
- Six histories against a separate model, with up to 61,000 movements, so that they reached 16
  segments and the automatic seals and merges. They had withdrawals of whole blocks, renames and
  repeated imports. All 1,156 traces and one-case outbreaks gave the model's properties and dates.
- Stores written by builds of 52147b5, 42ff312 and 8d3e13b. Each opened, and could be renamed in,
  sealed and merged. The first two builds then refused the store, as README.md says.
- Awkward shapes: a chain of 300,000 movements, 30,000 cases, a market with a million movements and
  a stay of 365 days, and renaming that market three times. Nothing took over 4 s.
- Byte-order marks, joined CSV files, other ways to write a date, closed and non-blocking streams,
  signals during an import, odd folder names, and a store's file replaced by a link (exit code 3).
