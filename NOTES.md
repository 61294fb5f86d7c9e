# Notes

## Open questions
None.

## Rules that must always hold
1. Every message that I listed is found, as itself, within its own probe limit.
2. An identifier that I didn't list is always rejected.
3. For the chosen seed, no placement that's valid under the limits in force has a lower frequency-weighted cost. Without `--others`, no other seed that was tried has a cheaper table.
4. With `--others`, no seed that was tried, under any rejection limit that was considered, has a table of its own with a lower total. A seed's own table is the one that it gets without `--others`.
5. I'm told that there's no table only if none of the seeds has one, and the group that's named really has fewer slots than members.
6. The report is true of the written header. Its costs, including the rejection cost and the total on my traffic, are exactly what the lookup takes, and its table memory is exactly the size of the two arrays, once compiled. No unknown 32-bit identifier takes more than the reported worst.
7. With a rejection limit of N in force, no identifier, listed or not, takes more than N probes.
8. The header's "To repeat it" options and the message list alone give the same header again, byte for byte.
9. A run never leaves me half a table. Nor does it overwrite a file that I named as an input, with one exception: a link from `--out` to an input isn't noticed if it's made during the run.
10. The header compiles as C99 without warnings.
11. In an accepted message list, every line after the headings that isn't empty becomes one message.
12. Two headers that have the same prefix and differ in any way don't compile in one C file, unless the second is from an earlier slotplan.
13. Padding unquoted cells with tabs or spaces, between commas, semicolons or bars, never changes the answer.

## Other rules
These are the ones that neither SPEC.md nor README.md gives.

### Choosing a table
- Urgency asks for no more than the probe limits. Any of a seed's equally cheap placements will do, even if another would reject sooner, but the same input and options always give the same one.
- Between seeds of equal total, the lower weighted cost wins, then the one whose deepest message takes fewer probes, and then the lower seed.
- The table never grows by itself when no seed works, since its memory is the user's decision.

### When there's no table
- A failure is shown for the seed that placed the most messages before it was stuck, taking the lowest probe limits first. That seed may have other groups than the one that's named. If `auto` finds no table, the failure is the one for no rejection limit.
- If there are more messages than slots, the group is all of them, they aren't listed, and the only advice is more slots. Any other failure suggests a higher `--max-rejection` just when that lowered the probe limit of one of the group's members.

### The header and the report
- The header is written before the report is printed. A run that finds no table doesn't touch an existing header. One that's killed as it saves may leave a hidden file beside the header, which the next save removes.
- The "To repeat it" options end with `--short-ids` and then `--max-rejection N`, where those apply.
- The report's probes per arrival are rounded to three places, with a half going up. They're left out where the frequencies add up to 0.

### Reading the files
- A file may be in UTF-8 or an 8-bit encoding such as Windows-1252, but not in UTF-16.
- Headings may come in any order and any case, and those of ignored columns may repeat. If several of commas, semicolons and bars give the headings, the separator is the first of those that gives each just once. If each of them repeats one, the file is refused, and tabs aren't tried.
- Every row needs as many cells as the headings. A row of empty cells is refused, and so is a line of just spaces or tabs. In a message list's quoted cell, a CR alone counts as a line break.
- A file may have up to 1,048,576 rows, and can't repeat an identifier. The message list also needs at least one row, and can't repeat a name.
- A frequency that needs more than three decimal places is refused, and not rounded. A file's frequencies may add up to 1,000,000,000, which with the largest table size keeps costs exact in 64 bits.
- A row of `--others` that's skipped, because it's in the message list, still has to be valid, and counts toward the limits on rows and frequencies.
- When `--short-ids` refuses a list, it names the first message whose identifier is too long.
