# Notes

## Open questions
None.

## Rules that must always hold
1. Every message that I listed is found, as itself, within its own probe limit.
2. An identifier that I didn't list is always rejected.
3. For the chosen seed, no placement that's valid under the limits in force has a lower frequency-weighted cost. Without `--others`, no other seed that was tried has a cheaper table.
4. With `--others`, no seed that was tried, under any limit that was considered, has a table of its own with a lower total. A seed's own table is the one that it gets without `--others`.
5. I'm told that there's no table only if none of the seeds has one, and the group that's named really has fewer slots than members.
6. The report's costs, including the rejection cost and the total on my traffic, are exactly what the written table's lookup takes, and no unknown identifier takes more than the reported worst.
7. With a limit of N in force, no identifier, listed or not, takes more than N probes.
8. The header's "To repeat it" options and the message list alone give the same header again, byte for byte.
9. A run never leaves me half a table, or overwrites a file that I named as an input.
10. The reported table memory is exactly the size of the written header's two arrays, once compiled.
11. The header compiles as C99 without warnings.
12. In an accepted message list, every line after the headings that isn't empty becomes one message.
13. Two headers that have the same prefix and differ in any way don't compile in one C file.
14. Padding unquoted cells with tabs or spaces, between commas, semicolons or bars, never changes the answer.

## Other rules
- One probe is one slot read, including the empty slot that ends a rejection. Any 32-bit identifier may arrive, so the worst rejection is taken over all of them.
- Urgency asks for no more than the probe limits. Any of a seed's equally cheap placements will do, even if another would reject sooner.
- Between seeds of equal total, the lower weighted cost wins, then the one whose deepest message takes fewer probes, and then the lower seed. Between limits of equal total, the lowest wins, and no limit comes last. The same input and options always give the same table.
- The report's probes per arrival are rounded to three places, with a half going up. They're left out where the frequencies add up to 0. Its other numbers are exact.
- The table never grows by itself when no seed works, since its memory is the user's decision.
- A failure is shown for the seed that placed the most messages before it was stuck, taking the lowest limits first. Without any one member, the named group would fit, but that seed may have other such groups.
- If there are more messages than slots, the group is all of them, and they aren't listed. The only advice is more slots, since no limit could help.
- Any other failure suggests a higher `--max-rejection` just when that lowered the limit of one of the group's members. If `auto` finds no table, the failure is the one for no limit.
- `--short-ids` narrows only what's stored. The lookup still takes and compares all 32 bits, so `--others` may have identifiers above 0xFFFF. A message list that has one is refused whether or not a header was asked for, and the refusal names the first.
- The header's "To repeat it" options include `--short-ids` if it was given, before any `--max-rejection N`, which comes last.
- A run that finds no table leaves an existing header as it was. The header is written before the report is printed. A run that's killed as it saves may leave a hidden file beside the header, which the next save removes.
- The CSV's columns may come in any order and any case, and others are ignored, even if their headings repeat. Cells are trimmed, but a quoted one can't have padding outside its quotes. If several of commas, semicolons and bars give the headings, the separator is the first of those that gives each just once. If each of them repeats one, the file is refused, and tabs aren't tried.
- The CSV may be in UTF-8 or an 8-bit encoding such as Windows-1252, but not in UTF-16. Every row needs as many cells as the headings. Empty lines are skipped, but a row of empty cells is refused, and so is a line of just spaces or tabs. In a message list's quoted cell, a CR alone counts as a line break.
- An empty list, a repeated name and a repeated identifier are refused. So is an identifier such as `080`, which is probably hexadecimal without its `0x`.
- A frequency that needs more than three decimal places is refused, and not rounded. Frequencies may add up to 1,000,000,000, which with the largest table size keeps costs exact in 64 bits.
- The `--others` file follows the same rules for the CSV, `id` and `frequency`, apart from line breaks, and may have from 0 to 1,048,576 rows. A row that's skipped, because it's in the message list, still has to be valid, and counts toward the limits on rows and frequencies.
