# Reviews

## 2027-01-09, at 2dd4095
Two bugs. The first gives a wrong table with no warning.

### 1. Ditto marks in three columns lose measurements, and the table misses them
With `-n 8 -r nearest`:

```csv
reading,lowest,highest,unit,operator,date
0,-2,2,mg,AB,2027-01-08
1000,98,102,",","
2000,218,222,",","
3000,298,302,mg,CD,2027-01-09
```

**The right answer** is the table of 4 entries that the first three columns give alone, or a refusal
with exit code 2, as ditto marks in one or two columns get. SPEC.md and rule 1 of NOTES.md put the
output inside the interval at every supplied reading, and other columns are to be ignored.

**The program** exits with 0, and prints the table (0, 0), (3000, 300) and "No shorter table exists."
That gives 200 at reading 2000, which needs 218 to 222. The row isn't in the margins, and there's no
warning. `--guard most` gives the same table, and `--zero 2000` "isn't one of the readings".

Add those three columns to examples/balance.csv, with ditto marks below the first row, and 7 of its
15 rows are lost. The table then ends at reading 6922568, and not at 7681708. Rows are also lost:
- with other patterns of marks in three or four columns, before or after the measurements, such as
  `x,",x` on one row and `",","` on the next
- with marks in one column, if the first marked row is a cell short, as in `5,9,11,"` and then
  `10,48,52,",me` under `reading,lowest,highest,note,by`

### 2. `--guard most` can take a thousand times as long as a plain run (minor)
```sh
awk 'BEGIN { print "reading,lowest,highest"
  for (i = 0; i < 1000; i++) {
    y = i * 200000 + i * (999 - i); t = i ? 1000000 : 2
    printf "%d,%d,%d\n", i * 8000, y - t, y + t } }' | tmp/main -n 32 -r nearest --guard most
```

**The right answer:** NOTES.md says that it "takes at most a few times as long as a plain run".

**The program** took 2.4 s, against 0.002 s without `--guard most`. A nearly straight sensor with
65,536 readings and tolerances of 1% took 2.3 s against 0.07 s. The wait was only ever seconds, so
the owner may prefer to reword the rule.

### Known gaps, for the owner to decide
README.md or NOTES.md names each of these. I tried them, and they could hurt a user.
- **A sampled search can refuse a size that would do, even for 8 rows.** That happened with `--zero`
  on 6 of 600 small inputs that were built around a known table, and without it on 1. They mixed
  tolerances of a few steps with ones of up to millions. With `-n 3 -r nearest --zero 33244`, the rows
  below get "the shortest found has 4". The advice to raise the beam is good: `--beam 200000` finds 3.
  ```csv
  reading,lowest,highest
  2381,-319902560,-319211260
  4000,-303474653,-302034692
  33244,-5,4
  47000,141968496,143074963
  57000,245771434,246600648
  66000,338668221,339431989
  68000,360026387,360026394
  95607,633997509,635756498
  ```
- **An instrument that rounds negative outputs toward zero isn't modeled,** and readings with the pan
  lifted off are negative. The rows `0,-10,-10`, `1,-7,-7` and `3,0,0` with `-r down` get the table
  (0, -10), (3, 0). Such an instrument would show -6 at reading 1.
- **"These tolerances need N" only counts tables with entries at supplied readings,** and the message
  doesn't say so. The exact outputs 0, 0, 10 and 30 at readings 0, 10, 20 and 30 "need 4", though
  (0, 0), (15, 0), (30, 30) meets them. That follows SPEC.md, but a maker might widen a tolerance.
- **The beam has no cap.** On three wide rows, a beam of 10 million took 315 MB, and a million took
  40 MB. At that rate a billion would take some 30 GB. I didn't run that.
- **`--zero` can miss the ticket's "about as long".** A zero that forced a bend into 4,096 nearly
  straight rows took 0.3 s against 0.015 s.

### What else I tried, and found no bug in
- 20,000 small inputs against a brute-force model of my own, with each rounding, repeats, negative
  and huge readings, `--zero`, `--guard`, `--sizes` and narrow beams. I compared the sizes, the room
  to spare, the statements, the refusals, the margins and the bends.
- 500 simulated sensors of 30 to 262,144 rows, each plain, with `--guard most` and with `--zero`, for
  time and panics. The slowest run took 15 s. Also two inputs of a million rows.
- CSV with other line ends, byte-order marks, other encodings and separators, odd numbers, stray
  quotes, repeated columns and the same file twice. Also a file cut short, a link, a folder, the
  program's own output, and odd values for the options.
