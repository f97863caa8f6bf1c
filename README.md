# movegraph

movegraph keeps a record of livestock moving between properties, and traces where a disease could
have spread. Given a farm, it lists the properties that the farm's stock could have reached, or
those whose stock could have reached the farm. Each comes with the earliest day of contact, and a
chain of movements that shows how. It only follows chains whose dates make sense, so stock never
leaves a property before it has arrived there.

## Importing movements and tracing a farm
From this folder, build the program, put it on your PATH, and go to an empty folder to try it.

```sh
stet build -o tmp/movegraph
export PATH="$PWD/tmp:$PATH"
cd "$(mktemp -d)"
```

Movements come in a CSV file with these five columns. The reference is your own name for a movement,
such as its waybill's number. Leave `arrived` empty if the stock arrived on the day that it left.

```sh
cat > movements.csv <<END
reference,sender,receiver,departed,arrived
W1,Ash,Birch,2027-01-04,2027-01-06
W2,Birch,Cedar,2027-01-05,
W3,Birch,Dale,2027-01-06,2027-01-07
END
```

Create a store in the folder `db`, import the file, and ask where Ash's stock could have gone.

```console
$ movegraph db init
$ movegraph db import movements.csv
added 3 movements
$ movegraph db forward Ash --since 2027-01-01
2027-01-06 Birch
  W1: Ash -> Birch, left 2027-01-04, arrived 2027-01-06
2027-01-07 Dale
  W1: Ash -> Birch, left 2027-01-04, arrived 2027-01-06
  W3: Birch -> Dale, left 2027-01-06, arrived 2027-01-07
```

Ash's stock could have reached Birch on 6 January, and Dale on the 7th. Cedar isn't listed, because
W2 left Birch before W1 arrived there.

To ask whose stock could have reached Dale, trace backward. Each date is then the earliest day on
which that property's stock could have arrived at Dale. `--brief` leaves out the chains.

```console
$ movegraph db backward Dale --brief
2027-01-07 Ash
2027-01-07 Birch
```

Before you use real records, read [the warnings below](#names-dates-and-files). A misspelt name, for
one, breaks a chain with no message.

## What's proved, and what's only tested
A proof covers every input, while a test tries only some. The proofs are about commands that
succeed, and the terms for a store's files are explained [below](#how-its-stored).

**These are proved.**
- **A trace shows only real chains.** Each joins the farm to the listed property on the day that's
  shown, and is made of the store's movements. All of those arrived within the trace's dates, and
  none left before the previous one arrived.
- **A trace misses nothing.** No such chain reaches another property that isn't listed, or makes a
  contact earlier than the day that's shown.
- **The same holds for an outbreak,** whose chains also keep to the cases' dates, the markets' days
  and the step limit. Each property's case, steps and fewest steps are right too.
- **A withdrawal drops or masks just the movements that it names,** and no trace or outbreak uses a
  masked one. An import skips a row as withdrawn just if it finds it among the withdrawals, and it
  hasn't been put back.
- **A rename finds every movement from or to the old name,** and gives the log a copy of each in
  which only that name has changed.
- **No file that the manifest names is removed,** and adding to the log or the withdrawals never
  writes over an earlier entry.
- **Nothing that's read from a store is used unless its checksum matches.** `verify` only passes
  once it has read the withdrawals, and checked every sealed file against the manifest.

**The proofs assume that the store was written and loaded correctly.** They start from the manifest,
the log's movements and each file's index as they were loaded. They assume that each sealed file is
in order, has a true index, is within its segment's dates and doesn't change while it's read, and
that a segment's three files hold the same movements.

**Some of that is checked on every seal and merge,** before anything is published. Each file has to
be given its movements in order, with no repeats. A segment's three files have to be given the same
ones, and a merge has to keep just those that weren't withdrawn, judging by their count, dates and a
64-bit fingerprint. But **the new files aren't read back** until something uses or verifies them.

**These are only tested.**
- A valid command succeeds, and bad input or a wrong command line is refused.
- Files of movements, cases and markets are read correctly, and answers and lists are printed
  correctly, in order and with no repeats. A trace's farm isn't its own contact.
- Movements and withdrawals read back as they were saved, through any seals and merges. Those write
  sound files, and never write over one that's in use. A reference names one movement.
- Importing a file again changes nothing, and no import brings back a withdrawn movement, even
  respelt.
- After a rename, every answer is as if the movements had been entered under the new name.
- A change is made whole or not at all through kills, power cuts and failing disks. One that's
  acknowledged is never lost, and even a refusal still holds after a power cut.
- Commands can run at once, and damage gives an error and never a wrong answer.
- The commands below for a backup and a restore work just as they're printed, even if one of their
  calls fails or is killed. They aren't tested with power cuts.

`stet prove --list-claims` prints all that's proved, so take anything else as only tested. The rest
of this page is for reference.

## Commands
| `movegraph STORE …` | What it does |
|-|-|
| `init` | Creates an empty store in the folder STORE |
| `add REFERENCE SENDER RECEIVER DEPARTED [ARRIVED]` | Logs one movement |
| `import FILE` | Logs all the movements in a CSV file that haven't been withdrawn, or none. `-` is standard input. The columns can be in any order |
| `withdraw REFERENCE...` | Takes movements back |
| `rename OLD NEW` | Puts NEW in place of OLD in every movement, [as below](#putting-a-misspelt-property-right) |
| `seal` | Moves the log into a new segment of sealed files |
| `merge` | Merges the segments into one, and drops withdrawn movements from its files |
| `forward FARM`, `backward FARM` | Lists each contact's earliest day, with a chain. `--since DATE` and `--until DATE` limit the days of arrival, and `--brief` leaves out the chains |
| `outbreak forward CASES`, `outbreak backward CASES` | Traces all the properties in a CSV file at once, [as below](#tracing-an-outbreak). `-` is standard input. It takes those options too, and `--markets FILE`, `--steps N` and `--csv` |
| `list` | Prints the movements as CSV, `--by sender`, `receiver` or `reference` |
| `status`, `verify` | Lists the segments with their dates, or checks every file |

A command exits with 1 if it refuses the request, 2 for a wrong command line, such as one that gives
any option twice, and 3 if a file is damaged or can't be read or written.

Several commands can use a store at once. Changes take turns. A command that only reads answers as
of one moment, and only makes them wait if it has had to start again.

## Names, dates and files
**Names and references are compared exactly.** A difference of case (`Ash` and `ash`), of Unicode
spelling (the two ways to encode `Tŷ`) or of an invisible character makes two properties, and breaks
a chain with no warning. So use registered property codes as the names, and `rename` any that's
misspelt.

**A movement counts if it arrived within a trace's dates,** including both ends, however long before
them it left. That holds in both directions. So in the example above, `--since 2027-01-05` would
still list Birch, and `--until 2027-01-05` wouldn't.

**Each row of a CSV file has to be on one line.** A file of movements, cases or markets is refused
if any cell or heading has a line break, even a real note in a column that's ignored. That's because
a ditto mark (`"`) opens a quoted cell, which would swallow the rows below it. The message gives the
line on which the row begins.

**Check that a file is whole before you import it.** If its last row is cut off after the comma
before `arrived`, that movement is read as arriving on the day that it left.

**Take care when you open the program's CSV in a spreadsheet.** Names are printed exactly, so it
would take one such as `=1+1` for a formula.

## Tracing an outbreak
Ash was infectious from 3 to 6 January, and Fir has been since the 7th. Mart is a saleyard, where
stock stays for one night at most.

```console
$ cat week.csv
reference,sender,receiver,departed,arrived
M1,Ash,Mart,2027-01-04,
M2,Mart,Birch,2027-01-05,
M3,Mart,Cedar,2027-01-08,
M4,Birch,Gum,2027-01-06,
M5,Ash,Gum,2027-01-06,2027-01-09
M6,Gum,Fir,2027-01-07,
M7,Ash,Elm,2027-01-02,
$ cat cases.csv
property,since,until
Ash,2027-01-03,2027-01-06
Fir,2027-01-07,
$ cat markets.csv
property,days
Mart,1
$ movegraph sales init
$ movegraph sales import week.csv
added 7 movements
$ movegraph sales outbreak forward cases.csv --markets markets.csv --csv
date,property,case,steps,fewest_steps,reference
2027-01-04,Mart,Ash,1,1,M1
2027-01-05,Birch,Ash,2,2,M2
2027-01-06,Gum,Ash,3,1,M4
2027-01-07,Fir,Ash,4,4,M6
```

Elm isn't listed, because M7 left before Ash's dates. Nor is Cedar, because Ash's stock had gone
from Mart by the time M3 left. Fir is listed though it's a case, since Ash's chain reaches it, and
that links the two. Gum's earliest chain has three movements, but its `fewest_steps` shows that it's
a direct contact too. `--steps 1` lists just those, and without `--csv` each comes with its chain.

```console
$ movegraph sales outbreak forward cases.csv --markets markets.csv --steps 1
2027-01-04 Mart
  M1: Ash -> Mart, left 2027-01-04, arrived 2027-01-04
2027-01-09 Gum
  M5: Ash -> Gum, left 2027-01-06, arrived 2027-01-09
```

To look for the source, go backward. Each date is then the day that the chain arrived at its case.

```console
$ movegraph sales outbreak backward cases.csv --markets markets.csv --csv
date,property,case,steps,fewest_steps,reference
2027-01-07,Ash,Fir,4,4,M1
2027-01-07,Birch,Fir,2,2,M4
2027-01-07,Gum,Fir,1,1,M6
2027-01-07,Mart,Fir,3,3,M2
```

- **Cases.** A forward chain has to **leave** its case within that case's dates, and a backward one
  has to **arrive** there within them. They include both ends, and an empty one sets no limit. They
  limit no other movement, so use `--since` and `--until` for that. A chain may pass through any
  property more than once, even its own case, but a case is never its own contact.
- **Markets.** A chain only passes through a market if it leaves at most `days` after it arrived, so
  0 means the same day. Each arrival counts afresh, and there's no limit at a chain's two ends. A
  market that no movement names is ignored, so check their spelling.
- **The answer** has each property once, at its earliest date. Of equally early chains it shows one
  with the fewest movements, and then one whose case is first by name. `case` and `steps` are that
  chain's, and `reference` is its movement at the listed property's end. `fewest_steps` is the
  fewest in any allowed chain, however late.
- **Refusals.** Columns are found by their headings, as in an import. It refuses a missing column, a
  line break in a cell, a bad name, date or number, a `since` after its `until`, a property twice in
  one file, no case at all, and a case that no movement names.

## Withdrawals and corrections
To correct a movement, withdraw it, and then add or import the right one under the same reference.

Withdrawals last through any seals and merges, so it's safe to import a file twice. `import` skips
and counts each row that matches a withdrawn movement in all five fields, even if a correction now
has its reference. To put a withdrawn movement back, `add` it while its reference is free. A row
that matches a live movement is always just a repeat.

**Withdrawals made by versions without the file 000000.withdrawn aren't remembered.** Their stores
still open, but importing an old file brings those movements back. Withdraw them once more, and that
lasts. Those versions can't open a store that this one has changed.

## Putting a misspelt property right
One waybill says Brich for Birch, so Ash's trace stops there until it's renamed.

```console
$ movegraph farms init
$ movegraph farms add R1 Ash Brich 2027-01-04
added 1 movement
$ movegraph farms add R2 Birch Cedar 2027-01-05
added 1 movement
$ movegraph farms forward Ash --brief
2027-01-04 Brich
$ movegraph farms rename Brich Birch
renamed Brich to Birch in 1 movement
$ movegraph farms forward Ash --brief
2027-01-04 Birch
2027-01-05 Cedar
```

- **It changes every movement from or to OLD,** logged or sealed, and keeps its reference and dates.
  It isn't an alias, so a new movement that names OLD keeps that name.
- **It refuses** if no movement names OLD, if the names are the same, or if a movement runs between
  the two. Then it gives that movement's reference, or the first by reference if there are several.
- **A property can be renamed again, or back.** But if NEW already had movements, the two are now
  one, and renaming it back takes those along too.
- **The old spellings count as withdrawn movements,** as if you'd corrected each by hand. So
  importing their file again skips them, and `status` and `merge` count those that were sealed.
- **Withdrawals follow a rename.** Every withdrawn movement that names OLD, including earlier
  renames' old spellings, is then remembered under NEW as well, so an import skips it under either.
  Those aren't counted by the rename, and can't cause or prevent its refusal. A row that matches a
  live movement is still a repeat, and `add` still puts a withdrawn one back.

That last rule has limits:
- **A withdrawal only follows renames that are made after it.** So its respelt row is added if the
  name was only put right in the file, or if the rename was refused, as it is when all of OLD's
  movements have been withdrawn. Renames made by versions without this rule aren't followed either.
  Withdraw the row once more, and that lasts.
- **A withdrawn movement between OLD and NEW** would go from NEW to itself once it's respelt. A file
  with such a row is refused, so take the row out.

## Backing up and restoring
These commands are for Linux, and `db` can be the store's folder or a link to it. To back it up,
copy it while changes wait, check the copy, and only then put that in place of the last backup.

```sh
flock . sh -ec '
  test -L backup || test ! backup -ef db  # The store itself must not be replaced.
  rm -rf backup.incoming
  flock -s db/ cp -a db/. backup.incoming
  movegraph backup.incoming verify
  sync -f backup.incoming
  if test -e backup; then rm -rf backup.outgoing; mv -T backup backup.outgoing; fi
  mv -T backup.incoming backup || { mv -T backup.outgoing backup; exit 1; }
  sync .
  rm -rf backup.outgoing
' || { echo "The backup FAILED." >&2; false; }
```

`backup` is then a folder that shares nothing with the store, even if it was a link before. If the
backup fails, it says so, and `backup` is the last copy that passed its check. If it's cut off
between the two moves, that copy is in `backup.outgoing`, so rename it to `backup`.

- **Leave a change that's waiting for a backup to wait,** though it tells you to end the run that
  has the lock. It goes ahead once the copy is made.
- **A copy made of hard links, as by `cp -al`, is unsafe.** It shares the store's files, so a change
  to either can damage the other and lose movements.

To restore it, **stop every command that uses the store,** and put a checked copy of the backup in
its place.

```sh
flock . sh -ec '
  test ! backup -ef db  # A link to the store is no backup.
  store=$(realpath db)
  rm -rf "$store.incoming"
  cp -a backup/. "$store.incoming"
  movegraph "$store.incoming" verify
  sync -f "$store.incoming"
  n=1; while test -e "$store.replaced.$n"; do n=$((n + 1)); done
  if test -e "$store"; then mv -vT "$store" "$store.replaced.$n"; fi
  mv -T "$store.incoming" "$store" || { mv -vT "$store.replaced.$n" "$store"; exit 1; }
  sync "$store/.."
' || { echo "The restore FAILED." >&2; false; }
```

Each replaced store is kept under the first free name of `db.replaced.1`, `db.replaced.2` and so on,
which is printed. If `db` is a link to `far/real`, it stays one, and that folder is replaced and
kept as `far/real.replaced.1`. A restore that fails or is cut off loses nothing, and can be run
again. Both sets of commands remove their `.incoming` and `.outgoing` folders, so keep nothing of
your own under those names.

**Every change since the backup is then lost, including withdrawals,** so make those again. Putting
an older manifest and its files back in the store's own folder is a restore too. `verify` passes,
and the next change, even a refused one, removes the segments that were sealed since.

A store that has lost its file of withdrawals, 000000.withdrawn, is mended by restoring a backup.

## How it's stored
New movements go in a log. A segment has the same movements in three sealed files: by sender, by
receiver and by reference. The manifest names the log and the segments, with their date spans,
checksums and masks of withdrawn movements, and a change is published by replacing it. A trace reads
only the blocks of the properties that it reaches, within its dates. Each withdrawn movement is also
kept for good in 000000.withdrawn, whose size and checksum are in the manifest too.

## Time and memory
With five million movements among 200,000 properties (650 MB), a trace of the last two months took
0.4 s, and one of all five years took up to 10 s and 930 MB. A merge took 4 s and 26 MB. An import
is held in memory, so all five million in one file took 15 s and 1.7 GB, and importing them again
took 2.5 GB. It also loads all the withdrawals, which took 0.4 s and 190 MB for a million of them.

In a store of that size, an outbreak of a hundred cases over four weeks took under 0.5 s. Its time
goes by the movements that it reaches, so **give a backward one `--since`.** Without that it went
back through all five years, in 34 s and 2.7 GB, or 60 s and 4 GB if the cases had no dates. With
two million movements inside the four weeks, it took 7 s forward, and 12 s and 1 GB backward.

Renaming a property with 20,000 of five million movements took under 0.5 s, and one with a million
took 5 s and 520 MB. Renamed movements go in the log, which every command reads. That added 0.02 s
to a trace for the 20,000, and 1 s for the million, so `seal` and `merge` after one that large. A
rename also loads all the withdrawals, as an import does.

## Finding your way in the source
NOTES.md has the rules that the program has to keep.

| In src/ | What's there |
|-|-|
| main.stet, report.stet | The command line, and the wording of what it prints |
| store.stet, store/ | A file for each of the store's jobs. publishing.stet makes a change safe |
| trace/, outbreak/ | The two searches. query.stet has what they share, and says why there are two |
| commands/ | Tests of the whole program, by subject |
| The other files | Movements, their CSV, and each kind of file in a store |

To check a change, run `stet prove --thorough`, and then `stet test --thorough --scripts`. The
scripts in test/ run the built program, on large stores and on this page's examples.
