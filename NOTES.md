# Notes

## Rules that must always hold
1. At every reading that I supplied, the output is inside my interval, after the instrument's
   rounding.
2. The output never falls as the reading rises, even between my readings.
3. The table fits in the instrument, and its entries are whole numbers at my readings.
4. My tolerances are never widened, and the guard that I ask for is never quietly lowered. If no
   table is found, I'm told so and get none.
5. Whatever I'm told is impossible really is, however short the search was cut. That goes for a
   shorter table, a wider guard, any table at all, and every statement of how many entries my
   tolerances need.
6. A table keeps the guard that's printed with it, and every guard that I'm offered can be had in
   the entries stated.
7. With `--zero`, the printed table gives exactly 0 at that reading, after the instrument's
   rounding. So does the table behind every guard or size that I'm offered.
8. The measurements that are said to force a bend really do. The three around "any segment through"
   force every table to bend between the outer two. The one before "without this entry" forces the
   bend given the entries on either side of it. Unless no shorter table exists, I'm also told that
   a shorter one may not need that bend. With a guard, all of this is about the narrowed intervals,
   and the tables that keep the guard. My zero is never passed off as a measurement.
9. Every line below the header is read as one measurement, unless its cells are all empty or the
   input is refused.
10. Without `--guard`, the printed table is no longer than any that the same run offers.

## Other rules
- Other CSV columns, blank lines and spaces around a cell are ignored. A second `reading`, `lowest`
  or `highest` column is refused, and so is input with no measurements.
- Nothing is assumed outside the table. Its entries at the first and the last reading both count
  toward the size limit, and one distinct reading gives a table of one entry.
- The default beam is 2^25 divided by the number of distinct readings, kept from 64 to 65,536.
- When wider beams are tried, the first table that fits is taken. So a lower size limit may get a
  shorter table, and `--guard G` may keep more than `most` finds.
- Whatever a plain run refuses is refused in the same words with `--guard` or `--sizes`, even if a
  sampled search with a guard might have been luckier.
- Even after a sampled search, runs with the same input and other options agree. `--guard most`
  succeeds whenever a plain run does, and keeps at least the plain table's guard. `--guard G`
  succeeds for every G up to what `most` finds. The last row of `--sizes` agrees with `most`, and
  asking for any row's guard gives a table of at most its entries. Such a table may happen to keep
  more than the guard that's offered with it.
- In seeking room to spare, one row doesn't leave the others on their edges. An interval that's too
  narrow for the margin being tried is held to its middle, and my rows at the zero's reading set no
  limit on that margin.
- Equal margins are listed by rising reading, and each repeat of a reading has its own row.
- A bend is explained by the three measurements, between its neighboring entries, that are furthest
  from any straight segment. If there are no such three, as when rounding or whole-number corners
  force it, it's explained by the measurement that would be missed most without that entry.
