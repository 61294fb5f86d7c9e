# Reviews

## 2027-01-08, at 01ab1cc
**No bug found.**

### What was tried
- About 9,000 random lists in 1 to 11 slots, with many ties and zero frequencies, and mixes of `--others`, `--max-rejection` and `--short-ids`. An exhaustive search, written apart from the project's, agreed on every cost, chosen seed, line of `auto`'s list and exit code. Each named group was too big for its slots, and fitted without any one member. "To repeat it" always gave the same header.
- About 1,000 of those headers, compiled as C99 with warnings as errors, from `-O0` to `-O3`. Their lookups and table memory were right.
- About 80 odd CSV files: encodings, line ends, quotes, separators, the same file twice, and numbers at and past each limit. Also the edges of each option.
- Saving through links, onto an input by other names, with a write that fails, from four runs at once, and while being killed. The header was always whole. Also pipes as input, and the report piped back in.
- Full tables of 2,048 and 65,536 slots, with seven patterns of frequency and three of limits, lists of a million messages, and 1,048,576 rows of traffic.

### For the owner to decide
Each of these was seen, and could hurt a user, but could fairly be what's wanted. The likeliest harm comes first.

1. **An option that's given twice silently loses its first value.** `--others bus.csv --others body.csv` plans and reports for body.csv alone, though a user with two exports may expect both to count. With `-o bus.csv` as well, bus.csv is overwritten, since it no longer counts as an input. Should a second `--others` be refused?
2. **Hexadecimal without `0x` is only caught if it has a letter or a leading zero.** The ids `280` and `470` are planned as 0x118 and 0x1D6, so the firmware would reject the frames that were meant. The report's `id` column is the only sign.
3. **Two ditto marks in an ignored column drop a message.** In the list below, the two `"` make one quoted cell, as CSV says they should. The run succeeds with A, B and D, and the table rejects C. Should a cell with a line break get a warning?

       name,id,frequency,max_probes,note
       A,1,1,4,chassis
       B,2,1,4,"
       C,3,1,4,"
       D,4,1,4,x

4. **Two headers with the same prefix hide each other.** If one C file includes two tables that were both written with the default `msg`, the include guard skips the second. It compiles without a warning, and `msg_lookup` rejects the second table's messages.
5. **A huge list can take minutes for each seed even with slots to spare.** README.md warns of that only for a table with none to spare. A million messages with `max_probes` 3, at the default size, have no table. Saying so took 55 to 211 s for one seed, depending on the frequencies, with four such runs at once. The default is 1,000 seeds, and nothing is printed meanwhile.
6. **The two slow cases that README.md names are real.** The three messages of test/rare_rejection.sh took 38 s and 58 s in two runs, where it says about 12 s. A full table of 65,536 slots with 1,048,576 other identifiers took 72 s for one seed, and 1.6 s with `--max-rejection 16`.
7. **`--out` is compared with the inputs only before planning.** When it was made a link to the message list during a long run, the list was overwritten by the header. That goes against the letter of rule 9 in NOTES.md, but someone has to make the link while the run is under way.
