# caltable

Threads a chain of straight segments through measured tolerance intervals, and prints a short
whole-number lookup table for an instrument, its tightest margins, and the measurements that force
each bend.

## Running it

    stet build
    tmp/main examples/balance.csv --max-entries 8 --rounding nearest

```text
Table: 4 entries (room for 8), rounded to the nearest, halves up
  reading  output
    83989       1
  2554150   64998
  5403655  139997
  7681708  199997
No shorter table exists.

Tightest margins
  reading  lowest  output  highest  margin
    83989      -2       1        2       1
   844011   19998   19999    20002       1
  1224033   29998   29999    30002       1
  1604075   39998   39999    40002       1
  1984123   49998   49999    50002       1

Bends
  At 2554150: reading 3124156 needs 79996 to 80004, but
    any segment through reading 83989 (-2 to 2) and reading 5403655 (139996 to 140004) gives at least 80006.
  At 5403655: reading 5403655 needs 139996 to 140004, but
    any segment through reading 2554150 (64996 to 65004) and reading 7681708 (199996 to 200004) gives at least 140018.
```

The input is a file or standard input, in CSV with the columns `reading`, `lowest` and `highest`.
Each is a whole number from -10^18 to 10^18, so give outputs in the display's smallest step. Rows may
be in any order. If a reading is repeated, all of its intervals have to hold.

A row is one line. A quoted cell that holds a line break is refused, with the line where it opens,
since stray quotes such as ditto marks could hide measurements in it. That goes for the header, for
a real note of two lines, and for any kind of break: LF, CR, VT, FF, U+0085, U+2028 or U+2029.

| Option | Meaning |
|-|-|
| `-n`, `--max-entries N` | How many entries the instrument has room for. Required. |
| `-r`, `--rounding NAME` | `down`, `nearest` (halves go up) or `up`. Required. |
| `--margins N` | How many of the tightest margins to show. The default is 5. |
| `--beam N` | The most corners to try for each entry. More usually takes longer, and may find a shorter table. |
| `--guard G` | Keep a guard of G, from 0 to 10^18. With `most`, keep the widest that fits. |
| `--sizes` | List the widest guard that each size of table buys. |
| `--zero R` | Give exactly 0 at R, the reading of the empty pan. It has to be one of your readings. |

Between the entries (x0, y0) and (x1, y1), the instrument is taken to give
`y0 + round((y1 - y0) * (x - x0) / (x1 - x0))`, with an exact product and one rounding. One that
rounds a negative output toward zero, or halves to even, isn't modeled. A margin is the distance from
that output to the nearer end of the interval.

A bend is explained in one of two ways, or else by `--zero`:
- "Any segment through" names three measurements that no straight segment can meet, so *every* table
  has an entry between the outer two.
- "Without this entry" names a measurement that *this* table would miss if the entry were left out
  and the others stayed as they are. A table with other entries may bend elsewhere. If the search
  couldn't rule out a shorter table, the line adds that a shorter one may not need the bend at all.

It exits with 0 for a table, 1 if none was found, 2 for bad input or options, and 3 if the output
couldn't be written. With 1 it prints no table, and says how many entries the shortest that it found
has, names two measurements that no table can meet, or says what the widest guard is. "These
tolerances need N" only counts tables with entries at your readings, so before you widen a tolerance,
consider measuring another reading near a bend.

## Spending spare entries on a guard
The shortest table can run along the edges of your tolerances. A row's half-width is
(highest − lowest) / 2, rounded down. A table *keeps a guard of G* when every row, repeats included,
has a margin of at least G, or of its half-width if that's less. No table keeps a guard above the
largest half-width.

- `--guard G` gives the shortest table that keeps G, and of those, one with the widest guard. If G
  can't be kept within the size limit, it's refused, and never lowered.
- `--guard most` finds the widest guard within the size limit, and gives the shortest table for it.
- `--sizes` lists the shortest table's size with its widest guard, and then each larger size within
  the limit that buys a wider one. The list is the same with or without `--guard`. Without it, the
  printed table is no longer than the first row. After a sampled search, that may be shorter than a
  run without `--sizes` finds, so the same size may be refused as `-n`.

For the example above, `--guard most --sizes` gives a table of 7 entries, with these lines:

```text
No shorter table keeps a guard of 3.
No wider guard fits.
Too narrow for the guard: 7 of 15 rows.
...
What each size buys
  entries  guard
        4      1
        6      2
        7      3
```

The margins still show your intervals as supplied. The bends are explained from the intervals with
the guard taken off, so they say why a table *that keeps the guard* bends.

Where no search is sampled, all of this is exact. Otherwise a guard may fall short, and the output
says what isn't certain: "A shorter table may keep a guard of G", "A wider guard may fit", "Other
tables may do better" or "the widest found is W". A larger `--beam` may settle it.

## Showing 0 for the empty pan
With `--zero R`, the table gives exactly 0 at R, after the instrument's rounding, and its section
ends with "Zero is held at reading R." R needn't be the lowest reading, or become an entry. Of the
tables that give that 0, you get the shortest, and then the one with the most room to spare. Guards
and sizes are chosen among those tables too. Your rows at R still count, so if 0 is near the edge of
one, that limits the guard. The margins and the counts of rows are of your own rows alone.

The zero can cost an entry or some guard. So these statements keep their usual words only if they're
certain of every table, with the zero or without it:

| Of every table | Only of those that hold the zero |
|-|-|
| No shorter table exists. | No shorter table holds the zero. |
| None has fewer than N entries. | None that holds the zero has fewer than N entries. |
| No shorter table keeps a guard of G. | No shorter table holds the zero and keeps a guard of G. |
| No wider guard fits. | No table that fits holds the zero and keeps a wider guard. |

A refusal begins "no table with zero at reading R". A bend that none of your measurements explains
is put down to the zero, as in "zero is held at reading 10, but without this entry the table gives 5".

## How it searches
From each corner it narrows a cone of slopes, one reading at a time, and notes the whole-number
corners where a segment can end. It goes on from all of those, so the first chain to reach the last
reading is the shortest. Where there are more corners than the beam, it tries a sample: some evenly
spaced, and some aimed at the tolerances ahead. It then says that a shorter table may exist, unless
it can still rule that out. Last, it repeats the search with *narrower* tolerances, to find a table
of that size with more room to spare. For that, the repeats of a reading count as the one interval
that they share. Those searches may be sampled too, so even after "No shorter table exists", another
table of that size may have wider margins.

On noisy data, a sampled search can give several times the entries that are needed. If you give no
`--beam`, and a table that fits hasn't been found or ruled out, it tries again with the beam four
times as wide, and so on for up to about ten seconds. It does the same before it refuses `--guard G`.
That can still miss a table that fits. The refusal then says "no table was found", with the size or
the guard that the default beam found. A beam that you give is never widened.

On a nearly straight sensor, a cone can stay open to the last reading and end nowhere, and following
them all would take minutes. So once such cones have had their share of the time, which is up to a
few seconds and more with a wide beam, they're cut short. That counts as sampling.

For a guard it starts from that table, and bisects with more searches of narrowed tolerances. Where
those are sampled, it stops within 1% of a guard that it failed to keep.

Up to about 3,000 readings with tolerances of a few steps are usually searched in full, in under a
second. Tolerances that are millions of steps wide take some 15 seconds, and a million readings take
about 20 seconds and 500 MB. At the default beam, the worst input that we could devise took 1 GB.
With wide tolerances, time and memory grow with the beam, and one in the billions can use up the
machine's memory. `--guard most` takes a few times as long as a plain run, or a few seconds if that's
more. Where a plain run took under a second, the longest that we saw was about ten seconds, on inputs
with tolerances of 10^15 or more. `--sizes` takes a few more searches for each row. That came to about
a minute for 10 rows on a million readings, and also for 4,096 readings of a parabola with `-n 256`.
A smaller `--beam` shortens it.

`--zero` adds one row to each search, and up to two searches without it to choose the words above.
That usually takes about as long as a plain run. A zero near the edge of its tolerance can take a few
times as long, or more if it forces a bend in what would have been a quick straight line.

## What's proved, and what isn't
All that follows has these limits:
- It's about the rows and the options *as the program read them*. Reading them is only tested.
- A table has whole-number entries at supplied readings, including the first and the last, and is
  looked up by the formula above. One with entries between your readings might be shorter.
- The proofs cover every run that ends normally. They don't rule out a panic or running out of memory.

src/rules.stet and src/promises.stet define the terms that the proofs use.

Checked on every run, with a proof that the check can't be skipped:
- A printed table has its entries in order, at your readings, and within your size limit.
- With your rounding, its output is inside the interval of every row that was read.
- It keeps the guard that's printed with it, and with `--zero R` it gives exactly 0 at R.
- Each row of `--sizes`, and the widest guard that a refusal offers, comes from a table that passed
  the same checks. So does the size that a refusal says is enough, apart from the size limit.

Proved, for every input and every beam, however short the search was cut:
- The program works out a table's outputs by the formula above, and they never fall anywhere from the
  first entry to the last.
- The table and the rows of `--sizes` that are printed are the ones that were checked.
- Once the input has been read, the exit code is 0 if the output was written, and only then.
- The guard that's printed or refused for `--guard G` is your G, and the zero is held at your R. You're
  only told that R "isn't one of the readings" when that's so.
- What it says about size is true: "No shorter table exists", "None has fewer than N", "no table
  fits" and "no table exists". After "need N" or "need N to M", no table has fewer than N entries.
- What it says about guards is true: "No shorter table keeps a guard of G", "No wider guard fits" and
  "no table that fits keeps a guard of G: the widest is W".
- `--sizes` misses nothing, unless it ends with "Other tables may do better". For any table that
  fits, it has a row with no more entries and at least as wide a guard.
- Without `--guard`, the printed table has no more entries than any row of `--sizes` under it.
- With `--zero`, refusals, `--sizes` and statements that mention the zero are true of the tables that
  give 0 at R. The other statements about shorter tables and wider guards are true of every table.

The reasons for a bend or a conflict are proved to be true as they're found. Printing them is only
tested.
- "Any segment through": the three measurements are yours, and the bend is between the outer two.
  Every table that meets all three has an entry there, and the "at least" or "at most" is true.
- "Without this entry": the table, less that entry, does give that output, and so misses one of your
  measurements or the zero. That says nothing about other tables.
- With a guard, both are about your intervals narrowed by the guard. Every table that keeps the guard
  meets those.
- "No table exists": the two measurements are yours, or one is the zero, and no table meets both.

Only tested:
- That the search always ends with a table when there is one, that a full search says "No shorter
  table exists" and not something weaker, and that when no search is sampled, the smallest margin is
  as large as it can be (to within 1%). These are compared with a brute-force model on small inputs.
  The first two are also tried on planted tables with up to 84 measurements and values up to
  3 * 10^17.
- That when no search is sampled, `--guard` and `--sizes` give the model's answers and say that
  they're certain, and that `--guard G` picks the widest guard for its size.
- That with a sampled search, `most` keeps at least the plain table's guard, every guard up to its
  own can be asked for, and the last row of `--sizes` agrees with it. Also that those rows rise, and
  are the same with any `--guard`.
- That with `--zero` and no sampled search, the size, the room to spare, the guards and the sizes are
  the model's, and a statement keeps its usual words whenever they're true. Also the line "Zero is
  held", and that a bend is only put down to the zero when no measurement explains it.
- That repeats give the plain table of the one row that they share, as does `most` if no wider guard
  fits.
- That wider beams find the tables planted in some noisy inputs, and that nearly straight sensors
  don't take minutes.
- The count of rows that are too narrow for the guard.
- That without `--zero`, a beam of 128 finds a straight table whenever one has a step to spare at
  every measurement.
- Reading the CSV, with one measurement for each line, reading the options, and passing a refusal's
  words on to standard error.
- The list of margins, that a bend is explained by the measurements that miss by the most, and the
  printing of margins, bends and the two measurements in a conflict. That includes the warning that a
  shorter table may not need a bend. The printed text is read back and compared with the model, and
  the scripts in test/, which need Python 3, check it on large inputs.
