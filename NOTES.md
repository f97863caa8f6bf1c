# Notes

## Rules that must always hold
1. A chain never uses a movement that left before the previous one arrived. It may leave on the same
   day.
2. A trace leaves out no property that a chain of movements arriving within the dates could reach,
   and each contact date is the earliest possible.
3. An outbreak lists exactly the properties that allowed chains reach, each with its earliest date,
   its fewest steps and an allowed chain. A chain is allowed if it keeps rule 1, arrives within the
   dates throughout, leaves its case (or going backward, arrives there) within that case's dates,
   stays at no market on the way for longer than that market's days, has no more movements than
   `--steps`, and doesn't have its own case at the other end. So one undated case, with no markets
   or step limit, gives the same properties and dates as `forward` or `backward`.
4. The forward and backward files always describe exactly the same movements.
5. A withdrawn movement is never in an answer, and sealing or merging changes no answer.
6. No import brings back a withdrawn movement, as it was spelt or as later renames spell it. Nor
   does importing a file again change anything, whatever has since been withdrawn, corrected,
   renamed, sealed or merged.
7. A rename adds no movement and loses none, and changes nothing in one but that name. Traces and
   outbreaks then give the same properties and dates as if those movements had been entered under
   the new name.
8. A change that was acknowledged is never lost, and one that was interrupted is made whole or not
   at all. What a change says about the store, even in a refusal, still holds after a power cut.
9. A damaged file gives an error, and never a wrong answer.
10. No file is accepted with one of its rows swallowed by another.
11. However often README.md's backup is run, it leaves an independent copy of the store as it then
    is, or else says that it failed and keeps the last good one. However often its restore is run,
    it gives back the store as it was at that backup and keeps the one that it replaces, or else
    fails with nothing lost.

## Other rules
### Traces and outbreaks
- Contacts are listed by date and then by name, and a chain is in the order of travel. The traced
  farm isn't its own contact. Of several equally early chains, one is shown.
- Tracing a farm that no movement names is refused, so that a typing mistake can't look like a
  farm with no contacts. Of several cases that no movement names, the first by name is given.
- If an outbreak's chains tie in date, steps and case, the one that's shown doesn't depend on the
  order of the files' rows.
- A chain that passes through a case that's a market is held to that market's days.
- A case whose dates are outside `--since` and `--until` is accepted, and starts no chain.
- A market's days are written in digits alone, and can't be left empty. A file of markets can't be
  `-`, and may have no rows. A market that no movement names still has to have a valid row, and only
  one.

### Changes
- `init` needs a folder that's new or empty, and leaves an existing store as it is.
- Names and references can't be empty, have a control character, or begin or end with a space.
- A movement can't arrive before it leaves, or go from a property to itself. Dates in the future
  are accepted.
- Adding an exact repeat of a movement does nothing, so it's safe to run an interrupted `add` or
  `import` again. A different movement with a reference that's in use is refused.
- An import counts rows, so a withdrawn row that's in a file twice counts as two withdrawn
  movements.
- A carriage return by itself in a cell is a line break too. A file's first line break is reported
  ahead of any other fault in its headings or rows.
- A withdrawal that names an unknown or already withdrawn reference withdraws nothing.
- A rename goes ahead even if it makes a movement the same as one that was once withdrawn, as
  renaming back always does.
- Renaming a property to itself is refused as that, whether or not a movement names it.
- An `add` or `import` of something new seals the log if it would have over 10,000 entries. A seal
  that would leave more than 16 segments merges some of the newest. `merge` leaves the log alone.
  A rename never seals or merges, however long it makes the log.

### Failures and damage
- A change that fails on a disk error, or can't print its result, may still have been made, but only
  as a whole.
- Each change begins by removing the logs and sealed files that an interrupted one left. If a file
  can't be removed, it says so and goes on.
- A command that only reads starts again if a seal or a merge removes a file that it has yet to
  open.
- If the file of withdrawn movements is damaged or missing, `import`, `withdraw`, `rename` and
  `verify` fail. The other commands don't read it.
- `verify` also counts it as damage if a sealed file is out of order, if its index misstates a
  block, or if a mask names a movement that its segment doesn't have.
- A log counts as damaged if it reuses a reference that's live in it, or withdraws one that isn't.
- A seal or a merge whose own checks fail stops with a panic (exit code 101), and changes nothing.
