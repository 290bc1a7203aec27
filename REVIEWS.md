# Reviews

## 2027-01-09, second review, at eea9246
Two more bugs, and neither gives a wrong table. The code hasn't changed since the first review, so its
ditto marks are still the worst bug.

### 1. Guards and sizes take minutes on a nearly straight sensor
This is a 32-bit converter with a row for each of 200,000 display steps. It bows by half a step.

```sh
awk 'BEGIN { print "reading,lowest,highest"
  for (i = 0; i <= 200000; i++)
    printf "%.0f,%d,%d\n", i * 20000 - int(i * (200000 - i) / 1000000), i - 2, i + 2 }' > bow.csv
tmp/main bow.csv -n 8 -r down --guard most
```

**The right answer** is the table (0, 1), (4000000000, 199999) with a guard of 1, in seconds. NOTES.md
says that `--guard most` "takes at most a few times as long as a plain run", and a *larger* beam gets
there in under 2 s, though README.md says that it takes longer. The default beam here is 167.

**The program:**

| With `-n 8 -r down` | Time | Answer |
|-|-|-|
| nothing more | 0.3 s | that table |
| `--guard most` | 145 s | that table, and "A wider guard may fit." |
| `--guard most --beam 2000` | 1.6 s | that table, and "No wider guard fits." |
| `--guard 2` | 282 s | "the widest found is 1" |
| `--sizes` | 147 s | that table, one row, and "Other tables may do better." |

The first review's bug 2 only ever cost seconds, and rewording the rule won't do for this one.
- `-r up` is as slow if the sensor bows the other way. `-r nearest` took 0.2 s.
- Noise helps. With ±3 counts on the readings it took 49 s, and with ±100 it took 6 s.
- A plain run is slow too if the rows are exact (`i, i` in place of `i - 2, i + 2`). It took 145 s to
  refuse, and 227 s on a million such rows, for which README.md gives "about 20 seconds".

### 2. `--sizes` can offer a size that's then refused (minor, and only seen with a small `--beam`)
```sh
awk 'BEGIN { print "reading,lowest,highest"; s = 1
  for (i = 0; i < 300; i++) {
    s = s * 16807 % 2147483647; y = i * 100 + int(i * i / 15) + s % 41
    printf "%d,%d,%d\n", i, y - 50, y + 50 } }' > noisy.csv
tmp/main noisy.csv -n 12 -r nearest --beam 8 --sizes
```

**The right answer** has a table of no more entries than the first row of sizes. NOTES.md says that
"without `--guard`, the table is the shortest that was found".

**The program** prints a table of 8 entries with a margin of 3, and under it offers 7 entries with a
guard of 8. `-n 12 --guard 8` does give those 7. But for an instrument with room for just 7,
`-n 7 --guard 8` is refused with "the shortest found has 8". NOTES.md allows that refusal, and the
output does say that a shorter table may exist. I saw this in 7 of 2,000 inputs with beams of 4 to
200, and never with the default beam.

### Known gaps, for the owner to decide
- **On noisy 16-bit data, a sampled search can need several times the entries.** The first review saw
  it miss by one. I built 65,536 rows around a table of 6 entries, with noise that nearly fills the
  tolerances. About 60 of 140 such inputs got more than 6, and the worst got 21, each in under a
  second. This one is refused with `-n 12 -r nearest`, as "the shortest found has 15". The advice to
  raise the beam is good: `--beam 4096` finds the 6 in 1.4 s.
  ```sh
  awk 'BEGIN { print "reading,lowest,highest"; s = 1
    split("0 3000 6000 29000 48000 65535", X); split("0 21018 42619 201593 338377 462124", Y)
    for (x = 0; x < 65536; x++) {
      while (!k || x > X[k + 1]) k++
      s = s * 16807 % 2147483647
      y = Y[k] + int((Y[k + 1] - Y[k]) * (x - X[k]) / (X[k + 1] - X[k]) + 0.5) + s % 39 - 19
      printf "%d,%d,%d\n", x, y - 20, y + 20 } }'
  ```
- **Two repeats that only just overlap can leave other rows on their edges.** NOTES.md only rules that
  out for one exact row. With `-n 8 -r nearest`, the rows below get an output of 100 at reading 0,
  even with `--guard most`. With the one row `1000,1100,1100` for the two, which asks for the same,
  the output there is 0, and every other row has a margin of at least 100.
  ```csv
  reading,lowest,highest
  0,-100,100
  1000,900,1100
  1000,1100,1300
  2000,1900,2300
  3000,3000,3400
  4000,4000,4600
  ```
- **`--sizes` can take over a minute on a small file.** README.md only warns of that for a million
  readings. On 4,096 rows of a parabola with tolerances of ±10,000 and `-n 256`, it took 76 s.
  `--beam 256` took 2 s, and gave the same rows up to 122 entries.

### What else I tried, and found no bug in
- 2,000 inputs of 12 to 300 readings with beams of 4 to 200, half of them with `--zero`. I checked the
  tables with my own arithmetic, and NOTES.md's rules on how `--guard most`, `--guard G` and `--sizes`
  agree after a sampled search. Shuffling the rows, or giving each twice, never changed the table.
- 1,000 inputs of up to 65,536 rows that join flat, straight, bowed and wavy stretches, exact or very
  wide, and 6,600 that were built around a known table. None panicked, and the slowest took 35 s.
- `--zero` near the edge of its row, on up to a million rows. It took about as long as a plain run, or less.
- CSV with numbers such as `1000.0`, `1.000`, `1e3` and `0x10`, empty rows, a 3 MB note, and lone CRs.
  A lone CR between two ditto marks hides a row, as in the first review's bug 1, but only in a file
  that mixes its line ends. Also options at 2^63 - 1, options given twice, and closed input or output.

## 2027-01-09, at 2dd4095
Two bugs. The first gives a wrong table with no warning.

### 1. Ditto marks in three columns lose measurements, and the table misses them
With `-n 8 -r nearest`:

```csv
reading,lowest,highest,unit,operator,date
0,-2,2,mg,AB,2027-01-08
1000,98,102,",","
2000,218,222,",","
3000,298,302,mg,CD,2027-01-09
```

**The right answer** is the table of 4 entries that the first three columns give alone, or a refusal
with exit code 2, as ditto marks in one or two columns get. SPEC.md and rule 1 of NOTES.md put the
output inside the interval at every supplied reading, and other columns are to be ignored.

**The program** exits with 0, and prints the table (0, 0), (3000, 300) and "No shorter table exists."
That gives 200 at reading 2000, which needs 218 to 222. The row isn't in the margins, and there's no
warning. `--guard most` gives the same table, and `--zero 2000` "isn't one of the readings".

Add those three columns to examples/balance.csv, with ditto marks below the first row, and 7 of its
15 rows are lost. The table then ends at reading 6922568, and not at 7681708. Rows are also lost:
- with other patterns of marks in three or four columns, before or after the measurements, such as
  `x,",x` on one row and `",","` on the next
- with marks in one column, if the first marked row is a cell short, as in `5,9,11,"` and then
  `10,48,52,",me` under `reading,lowest,highest,note,by`

### 2. `--guard most` can take a thousand times as long as a plain run (minor)
```sh
awk 'BEGIN { print "reading,lowest,highest"
  for (i = 0; i < 1000; i++) {
    y = i * 200000 + i * (999 - i); t = i ? 1000000 : 2
    printf "%d,%d,%d\n", i * 8000, y - t, y + t } }' | tmp/main -n 32 -r nearest --guard most
```

**The right answer:** NOTES.md says that it "takes at most a few times as long as a plain run".

**The program** took 2.4 s, against 0.002 s without `--guard most`. A nearly straight sensor with
65,536 readings and tolerances of 1% took 2.3 s against 0.07 s. The wait was only ever seconds, so
the owner may prefer to reword the rule.

### Known gaps, for the owner to decide
README.md or NOTES.md names each of these. I tried them, and they could hurt a user.
- **A sampled search can refuse a size that would do, even for 8 rows.** That happened with `--zero`
  on 6 of 600 small inputs that were built around a known table, and without it on 1. They mixed
  tolerances of a few steps with ones of up to millions. With `-n 3 -r nearest --zero 33244`, the rows
  below get "the shortest found has 4". The advice to raise the beam is good: `--beam 200000` finds 3.
  ```csv
  reading,lowest,highest
  2381,-319902560,-319211260
  4000,-303474653,-302034692
  33244,-5,4
  47000,141968496,143074963
  57000,245771434,246600648
  66000,338668221,339431989
  68000,360026387,360026394
  95607,633997509,635756498
  ```
- **An instrument that rounds negative outputs toward zero isn't modeled,** and readings with the pan
  lifted off are negative. The rows `0,-10,-10`, `1,-7,-7` and `3,0,0` with `-r down` get the table
  (0, -10), (3, 0). Such an instrument would show -6 at reading 1.
- **"These tolerances need N" only counts tables with entries at supplied readings,** and the message
  doesn't say so. The exact outputs 0, 0, 10 and 30 at readings 0, 10, 20 and 30 "need 4", though
  (0, 0), (15, 0), (30, 30) meets them. That follows SPEC.md, but a maker might widen a tolerance.
- **The beam has no cap.** On three wide rows, a beam of 10 million took 315 MB, and a million took
  40 MB. At that rate a billion would take some 30 GB. I didn't run that.
- **`--zero` can miss the ticket's "about as long".** A zero that forced a bend into 4,096 nearly
  straight rows took 0.3 s against 0.015 s.

### What else I tried, and found no bug in
- 20,000 small inputs against a brute-force model of my own, with each rounding, repeats, negative
  and huge readings, `--zero`, `--guard`, `--sizes` and narrow beams. I compared the sizes, the room
  to spare, the statements, the refusals, the margins and the bends.
- 500 simulated sensors of 30 to 262,144 rows, each plain, with `--guard most` and with `--zero`, for
  time and panics. The slowest run took 15 s. Also two inputs of a million rows.
- CSV with other line ends, byte-order marks, other encodings and separators, odd numbers, stray
  quotes, repeated columns and the same file twice. Also a file cut short, a link, a folder, the
  program's own output, and odd values for the options.
