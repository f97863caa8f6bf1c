# Notes

## Open questions
- **Does "after a given day" include that day?** Here it does, and the option is named `--since` to
  say so. Dates have no time of day, and a contact that's missed costs more than one too many. For
  the same reason, stock can leave a property on the day that it arrived.
- **What's the "earliest possible contact" in a backward trace?** Here it's the earliest day on
  which the listed property's stock could have reached the traced farm. So a backward trace from B
  and a forward trace from A give the pair the same date. The other reading, the last day on which
  stock could have left the listed property, finds the same properties with other dates.
- **May a withdrawn movement's reference be used again?** Here it may, so that a wrong movement can
  be corrected. So importing an old file again brings back any of its movements that were withdrawn.

## Rules that must always hold
1. A chain never uses a movement that left before the previous one arrived.
2. No property that stock could have reached is left out, and each contact date is the earliest
   possible.
3. The forward and backward files always describe exactly the same movements.
4. A withdrawn movement is never in an answer, and sealing or merging changes no answer.
5. A change that was acknowledged is never lost, and one that was interrupted is made whole or not
   at all.
6. A damaged file gives an error, and never a wrong answer.
