# Notes

## Open questions
SPEC.md is a brief, so these were decided without the owner.

- **What does the control unit compile?** C99 is assumed. The table is a header that carries its own lookup function, so the hash is this program's choice. Firmware that already has a hash can't use it.
- **What is a cost?** One probe is one slot read, including the empty slot that ends a rejection.
- **Does "urgent ones are found first" ask for more than the probe limits?** Assumed not. Within its limit, a rare urgent message gives way to a frequent one, since the weighted cost has to be the lowest.
- **Which of one seed's equally cheap placements is wanted?** Any is assumed to do. So an urgent message with frequency 0 can take a second probe where the first would cost nobody anything. Nor is the worst rejection minimized: one list of 1,500 messages gets 22 probes, where 10 are possible at the same cost. Lower limits cure both. The alternative is for the solver to break ties, by urgency or by depth, which can conflict.
- **Are huge tables with no spare slot needed?** Assumed not, for a control unit. They take far longer than their size suggests (see README.md).
- **Which identifiers can arrive?** Any 32-bit number, so the worst rejection is taken over all of them. On a bus with 11-bit identifiers it's an upper bound.

## Rules that must always hold
1. Every message that I listed is found, as itself, within its own probe limit.
2. An identifier that I didn't list is always rejected.
3. For the chosen seed, no valid placement has a lower frequency-weighted cost, and no other seed that was tried has a cheaper table.
4. I'm told that there's no table only if none of the seeds has one, and the group that's named really has fewer slots than members.
5. The report's costs are what the written table's lookup takes, and no unknown identifier takes more than the reported worst.
6. A run never leaves me half a table, or overwrites my message list.

## Other rules
- Between seeds of equal cost, the one whose deepest message takes fewer probes wins, and then the lower seed. The same input and options always give the same table.
- The report's probes per arrival are rounded to three places, with a half going up. Its other numbers are exact.
- The table never grows by itself when no seed works, since its memory is the user's decision.
- A failure is shown for the seed that placed the most messages before it was stuck, taking the lowest limits first. Without any one member, the named group would fit, but that seed may have other such groups.
- If there are more messages than slots, the group is all of them, and they aren't listed.
- A run that finds no table leaves an existing header as it was. The header is written before the report is printed. A run that's killed as it saves may leave a hidden file beside the header, which the next save removes.
- The CSV's columns may come in any order and any case, and others are ignored, even if their headings repeat. Cells are trimmed, and may be separated by commas, semicolons, tabs or bars. The decimal mark is always a point.
- The CSV may be in UTF-8 or an 8-bit encoding such as Windows-1252, but not in UTF-16. Every row needs as many cells as the headings. Empty lines are skipped, but a row of empty cells is refused.
- An empty list, a repeated name and a repeated identifier are refused. So is an identifier such as `080`, which is probably hexadecimal without its `0x`.
- A frequency that needs more than three decimal places is refused, and not rounded. Frequencies may add up to 1,000,000,000, which with the largest table size keeps costs exact in 64 bits.
