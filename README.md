# caltable

A laboratory balance corrects its sensor with a lookup table that has room for only a few entries,
and draws straight lines between them. caltable makes that table for the balance's maker. You give
it raw readings, each with the lowest and the highest output that you'd accept. It gives you a short
table of whole numbers that meets all of them after the balance's own rounding, and whose output
never falls as the reading rises. If it finds no table that fits, it says so. It never widens a
tolerance.

## Making a table
The input is CSV, from a file or standard input. In examples/balance.csv, each row has the reading
for a test weight, and the outputs that are acceptable for it in the display's smallest step:

```csv
reading,lowest,highest
83989,-2,2
273985,4998,5002
464002,9998,10002
844011,19998,20002
1224033,29998,30002
1604075,39998,40002
1984123,49998,50002
2554150,64996,65004
3124156,79996,80004
3884083,99996,100004
4643946,119996,120004
5403655,139996,140004
6163208,159996,160004
6922568,179996,180004
7681708,199996,200004
```

Rows may be in any order. Repeats of a reading count as the one interval that they share, though
each has its own margin. You have to say how many entries the balance has room for, and how it
rounds:

```sh
stet build
tmp/main examples/balance.csv --max-entries 8 --rounding nearest
```

```text
Table: 4 entries (room for 8), rounded to the nearest, halves up
  reading  output
    83989       1
  2554150   64998
  5403655  139997
  7681708  199997
No shorter table exists.

Tightest margins
  reading  lowest  output  highest  margin
    83989      -2       1        2       1
   844011   19998   19999    20002       1
  1224033   29998   29999    30002       1
  1604075   39998   39999    40002       1
  1984123   49998   49999    50002       1

Bends
  At 2554150: reading 3124156 needs 79996 to 80004, but
    any segment through reading 83989 (-2 to 2) and reading 5403655 (139996 to 140004) gives at least 80006.
  At 5403655: reading 5403655 needs 139996 to 140004, but
    any segment through reading 2554150 (64996 to 65004) and reading 7681708 (199996 to 200004) gives at least 140018.
```

The table is the shortest that was found, even if there's room for more entries. The rounding may be
`down`, `nearest` or `up`, and `--help` lists all the options.

A *margin* is the distance from the balance's output to the nearer end of your interval, and
`--margins N` shows the N tightest. Among the shortest tables, the program seeks the one with the most
room to spare, which means that its smallest margin is as large as it can be.

Each bend is explained in one of two ways:
- "Any segment through" names three measurements that no straight segment can meet, so *every* table
  has an entry between the outer two.
- "Without this entry" names a measurement that *this* table would miss if the entry were left out.
  Another table may bend elsewhere. Unless a shorter one was ruled out, the line adds that it may
  not need the bend at all.

The exit code is 0 for a table, 1 if none was found, 2 for bad input or options, and 3 if the output
couldn't be written. A refusal with 1 prints no table. It says how many entries would do, names two
measurements that no table can meet, or offers a narrower guard than you asked for.

## Guards, sizes and the zero
### Use a guard to stay clear of your tolerances' edges
The shortest table can run along those edges, and a guard spends spare entries to move away from
them. A row's half-width is (highest − lowest) / 2, rounded down. A table *keeps a guard of G* when
every row, repeats included, has a margin of at least G, or of its half-width if that's less. No
table keeps a guard above the largest half-width.

- `--guard G` gives the shortest table that keeps G, and of those, one with the widest guard. If G
  can't be kept within the size limit, it's refused, and never lowered.
- `--guard most` finds the widest guard within the size limit, and gives the shortest table for it.

The margins still show your intervals as supplied. The bends are explained from the intervals with
the guard taken off, so they say why a table that keeps the guard bends.

### Use the sizes to see what more entries would buy
`--sizes` lists the shortest table's size with its widest guard, and then each larger size within
the limit that buys a wider one. The list is the same with or without `--guard`. Adding
`--guard most --sizes` to the command above gives a table of 7 entries, with these lines:

```text
No shorter table keeps a guard of 3.
No wider guard fits.
Too narrow for the guard: 7 of 15 rows.
...
What each size buys
  entries  guard
        4      1
        6      2
        7      3
```

### Use the zero if the empty pan has to show exactly 0
The first table above gives 1 for the empty pan. With `--zero 83989` it gives exactly 0 there, and
says "Zero is held at reading 83989." That has to be one of your readings, but it needn't be the
lowest, or become an entry. The table, the guards and the sizes are then chosen among the tables
that hold the zero, and a refusal begins "no table with zero at reading 83989".

Your rows at that reading still count, so a 0 near the edge of one limits the guard. The margins and
the counts of rows are of your own rows alone. A bend that none of them explains is put down to the
zero. Since the zero can cost an entry or some guard, a statement such as "No shorter table exists"
is only made if it's certain of every table. Otherwise it names the zero, as in "No shorter table
holds the zero".

## When the answer isn't certain
A *corner* is a possible entry: one of your readings, with a whole-number output that's allowed
there. The search adds one entry at a time, by following every straight segment from the corners
that it has reached, so the first table to reach the last reading is the shortest. It searches again
with *narrower* tolerances to find room to spare or a guard.

The *beam* is the most corners that it tries for each entry. A search is *full* if it tries them
all, and then its answer is exact. It's *sampled* if there are more corners than the beam, so that
it only tries some. It's also sampled if it stops following segments to save time. That happens on a
nearly straight sensor, after up to a few seconds, or more with a wide beam.

After a sampled search, the table still meets every tolerance, but the output says what isn't
certain, as in "A larger --beam may find a shorter table", "A wider guard may fit", "Other tables
may do better" or "the widest found is W". A larger `--beam` may settle it, and usually takes
longer.

If you give no beam, the program tries harder before it refuses a size or a guard that it hasn't
ruled out. It widens the beam four times over, again and again, for up to about ten seconds. A beam
that you give is never widened.

## Limits
**The input**
- Each value is a whole number from -10^18 to 10^18, and a guard is from 0 to 10^18.
- A row is one line, since stray quotes such as ditto marks could otherwise hide measurements. So a
  quoted cell with a line break is refused, with the line where it opens. That goes for the header,
  for a real note of two lines, and for LF, CR, VT, FF, U+0085, U+2028 and U+2029.

**The instrument and its table**
- Between the entries (x0, y0) and (x1, y1), the instrument is taken to give
  `y0 + round((y1 - y0) * (x - x0) / (x1 - x0))`, with an exact product and one rounding. One that
  rounds a negative output toward zero, rounds halves to even or stores a rounded slope isn't
  modeled.
- Entries are only put at your readings, and always at the first and the last. A table with entries
  between them might be shorter, and "these tolerances need N" doesn't count those. So before you
  widen a tolerance, consider measuring another reading near a bend.

**The search**
- On noisy data, a sampled search can give several times the entries that are needed.
- Even the wider beams can miss a table that fits. The refusal then says "no table was found", with
  the size or the guard that the default beam found.
- Room to spare is only sought to within 1%, and those searches may be sampled. So even after "No
  shorter table exists", another table of that size may have wider margins.
- A sampled search for a guard may fall short, and stops within 1% of one that it failed to keep.
- After a sampled search, `--sizes` may find a shorter table than a run without it, and prints that
  one if there's no `--guard`. Its size may still be refused as `--max-entries`.

**Time and memory**
- Up to about 3,000 readings with tolerances of a few steps are usually searched in full, in under a
  second. Tolerances that are millions of steps wide take some 15 seconds, and a million readings
  take about 20 seconds and 500 MB. At the default beam, the worst input that we could devise took
  1 GB.
- The beam is at least 4, and has no cap. With wide tolerances, time and memory grow with it, and
  one in the billions can use up the machine's memory.
- `--guard most` takes a few times as long as a plain run, or a few seconds if that's more. Where a
  plain run took under a second, the longest that we saw was about ten seconds, with tolerances of
  10^15 or more.
- `--sizes` takes a few more searches for each row. That came to about a minute for 10 rows on a
  million readings, and also for 4,096 readings of a parabola with room for 256. A smaller `--beam`
  shortens it.
- `--zero` usually takes about as long as a plain run, though it adds up to two searches to choose
  its words. A zero near the edge of its tolerance can take a few times as long, or more if it
  forces a bend in what would have been a quick straight line.

## What's proved, and what's only tested
The proofs are about the rows and the options as the program read them, and about the instrument and
the tables that Limits describes. They cover every run that ends normally, and don't rule out a
panic or running out of memory. src/rules.stet and src/promises.stet define their terms.

**These are checked on every run,** with a proof that the check can't be skipped:
- A printed table has its entries in order, at your readings, and within your size limit.
- With your rounding, its output is inside the interval of every row that was read.
- It keeps the guard that's printed with it, and with `--zero R` it gives exactly 0 at R.
- Each row of `--sizes`, and the widest guard that a refusal offers, comes from a table that passed
  the same checks. So does the size that a refusal says is enough, apart from the size limit.

**These are proved** for every input, whether the search is full or sampled:
- The program works out outputs by the instrument's formula, and they never fall anywhere from the
  first entry to the last.
- The table and the sizes that are printed are the ones that were checked, for the guard and the
  zero that you asked for. A refused guard is the one that you asked for, and you're only told that
  your zero "isn't one of the readings" when that's so.
- Whatever it says is impossible really is. That covers "No shorter table…", "None has fewer than
  N", "No wider guard fits", "the widest is W", "no table fits", "no table exists", and fewer than N
  entries after "need N" or "need N to M".
- `--sizes` misses nothing, unless it ends with "Other tables may do better". For any table that
  fits, it has a row with no more entries and at least as wide a guard. Without `--guard`, the
  printed table is no longer than any row.
- With `--zero`, the refusals, the sizes and the statements that name the zero are true of the
  tables that hold it. The other statements about shorter tables and wider guards are true of every
  table.
- The reason that's found for a bend or a conflict is true, numbers included, and names only your
  measurements or the zero. With a guard, a bend's reason is true of the narrowed intervals, which
  every table that keeps the guard meets.
- Once the input has been read, the exit code is 0 if the output was written, and only then.

**These are only tested,** mostly against a brute-force model on small inputs. The scripts in test/,
which need Python 3, also check the printed text on large ones.
- The CSV and the options are read correctly, with one measurement for each line.
- The search ends with a table whenever there is one, and a full search says that it's the shortest.
  Both are also tried around known tables, with up to 84 measurements and values up to 3 * 10^17.
- When every search is full, the size, the room to spare, the guards and the sizes are the best
  possible, with or without a zero, and each statement is the strongest that's true.
- After a sampled search, a plain run, `--guard` and `--sizes` agree as NOTES.md says. The rows of
  `--sizes` rise, and are the same with any `--guard`.
- Repeats give the plain table of the one row that they share. So does `most`, if no wider guard
  fits than that table keeps.
- Wider beams find the known tables in some noisy inputs, and nearly straight sensors don't take
  minutes. Without `--zero`, a beam of 128 finds a straight table whenever one has a step to spare
  at every measurement.
- Of the true reasons for a bend, the right one is chosen.
- The rest of the text is right: the margins, the reasons as they're printed, the warning that a
  shorter table may not need a bend, the count of narrow rows, the line "Zero is held", and a
  refusal's words on standard error.

slow/compare_work.py checks that long runs give the same answers as an earlier commit's, in at most
2% more instructions. It needs valgrind and takes some five minutes, so it's run by hand.
