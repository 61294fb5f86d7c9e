# Reviews

## 2027-01-08, at 01ab1cc
**No bug found.**

### What was tried
- About 9,000 random lists in 1 to 11 slots, with many ties and zero frequencies, and mixes of `--others`, `--max-rejection` and `--short-ids`. An exhaustive search, written apart from the project's, agreed on every cost, chosen seed, line of `auto`'s list and exit code. Each named group was too big for its slots, and fitted without any one member. "To repeat it" always gave the same header.
- About 1,000 of those headers, compiled as C99 with warnings as errors, from `-O0` to `-O3`. Their lookups and table memory were right.
- About 80 odd CSV files: encodings, line ends, quotes, separators, the same file twice, and numbers at and past each limit. Also the edges of each option.
- Saving through links, onto an input by other names, with a write that fails, from four runs at once, and while being killed. The header was always whole. Also pipes as input, and the report piped back in.
- Full tables of 2,048 and 65,536 slots, with seven patterns of frequency and three of limits, lists of a million messages, and 1,048,576 rows of traffic.

### For the owner to decide
Each of these was seen, and could hurt a user, but could fairly be what's wanted. The likeliest harm comes first.

1. **An option that's given twice silently loses its first value.** `--others bus.csv --others body.csv` plans and reports for body.csv alone, though a user with two exports may expect both to count. With `-o bus.csv` as well, bus.csv is overwritten, since it no longer counts as an input. Should a second `--others` be refused?
2. **Hexadecimal without `0x` is only caught if it has a letter or a leading zero.** The ids `280` and `470` are planned as 0x118 and 0x1D6, so the firmware would reject the frames that were meant. The report's `id` column is the only sign.
3. **Two ditto marks in an ignored column drop a message.** In the list below, the two `"` make one quoted cell, as CSV says they should. The run succeeds with A, B and D, and the table rejects C. Should a cell with a line break get a warning?

       name,id,frequency,max_probes,note
       A,1,1,4,chassis
       B,2,1,4,"
       C,3,1,4,"
       D,4,1,4,x

4. **Two headers with the same prefix hide each other.** If one C file includes two tables that were both written with the default `msg`, the include guard skips the second. It compiles without a warning, and `msg_lookup` rejects the second table's messages.
5. **A huge list can take minutes for each seed even with slots to spare.** README.md warns of that only for a table with none to spare. A million messages with `max_probes` 3, at the default size, have no table. Saying so took 55 to 211 s for one seed, depending on the frequencies, with four such runs at once. The default is 1,000 seeds, and nothing is printed meanwhile.
6. **The two slow cases that README.md names are real.** The three messages of test/rare_rejection.sh took 38 s and 58 s in two runs, where it says about 12 s. A full table of 65,536 slots with 1,048,576 other identifiers took 72 s for one seed, and 1.6 s with `--max-rejection 16`.
7. **`--out` is compared with the inputs only before planning.** When it was made a link to the message list during a long run, the list was overwritten by the header. That goes against the letter of rule 9 in NOTES.md, but someone has to make the link while the run is under way.

## 2027-01-08, at 3cab9b0
**One small bug: a valid file is refused.** No wrong table, lost data or panic was found.

### Bug: columns that are lined up with tabs get a valid file refused
This list is separated by bars, with tabs on both sides of them so that the columns line up:

    printf 'name\t\t|\tid\t|\tfrequency\t|\tmax_probes\nBrakePressure\t|\t0x0A0\t|\t200\t\t|\t1\nDoor\t\t|\t0x470\t|\t2\t\t|\t6\n' > list.csv

    name            |       id      |       frequency       |       max_probes
    BrakePressure   |       0x0A0   |       200             |       1
    Door            |       0x470   |       2               |       6

- **The right answer** to `slotplan list.csv` is a table of 2 messages in 4 slots, with a weighted cost of 202. NOTES.md says that cells are trimmed, and may be separated by bars. The list gets that table if its tabs are expanded to spaces, or taken out of the first line alone.
- **The program** exits with 2, and blames the valid id `0x0A0`: `list.csv: line 2: id must fit in 32 bits, and be hexadecimal with 0x or decimal with no leading zero`.

Commas or semicolons in place of the bars give the same error. `--others` is affected too: `id\t\t|\tfrequency\n0x120\t\t|\t100\n0x98FEF200\t|\t10\n` gets `a row has a different number of cells than the header, on line 3`, though every line has two cells. Lists with tabs on just one side of each separator were read properly.

### What was tried
This review looked where the one above didn't.
- 1,000 random lists in 32 to 256 slots, with up to 300 seeds, including the last ones. A separate matching algorithm agreed on whether there's a table, which seed a failure is shown for, its group's slots and its advice. The rounding of the mean was right, and so were ties between up to 20 seeds. Shuffling the rows never changed the plan.
- About 48,000 cells as `id`, `frequency` and `max_probes`: every text of up to four characters from `019.,e-+_x` and a space, and some longer ones. Also padding, stray quotes, two lists joined, and the line numbers in errors.
- 28 headers of 1 to 32,769 messages, with names and prefixes that resemble C's own. They compiled without warnings, and ran properly, with gcc's analyzer and sanitizers, with `-Os`, as C23 and as C++. Compiled for 32 bits, they needed no library routine.
- Other spellings of the options and paths, `--out` onto an input through a descriptor, closed and full output, named pipes, and a reader or a writer that stalls for two minutes.
- Full tables of a prime size, 2,039, with 21 mixes of frequencies and limits, nearly empty tables of the largest size, and a million seeds. The slowest took 4 s.

### For the owner to decide
The seven cases above are still open. These were seen too, and could fairly be what's wanted.

8. **A point between thousands is read as a decimal mark.** In a list that's separated by semicolons, as a German spreadsheet writes it, `1.000` is a frequency of 1. So the busiest message is planned as a rare one, with no warning. NOTES.md does say that the mark is always a point, and `0,5` is refused, but a list of whole numbers has no such cell. Should `1.000` between semicolons be refused?
9. **A list that's cut short within its last cell is accepted.** With `id` as the last column, `0x470` cut to `0x47` is planned as 0x047, so the firmware would reject the real frame. CSV needs no final line break, so a warning about its absence is all that could be given.
10. **A quote in an ignored column can get the list refused.** The note `17" wheel` does, even between tabs, and so does `"front, left"` after a comma and a space. That's CSV's rule, and the error says how to mend it, but README.md says that a bus's whole export will do.
