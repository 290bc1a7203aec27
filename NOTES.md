# Notes

## Open questions
None.

## Rules that must always hold
1. At every reading that I supplied, the output is inside my interval, after the instrument's
   rounding.
2. The output never falls as the reading rises, even between my readings.
3. The table fits in the instrument, and its entries are whole numbers at my readings.
4. My tolerances are never widened. If no table is found, I'm told so and get none.
5. I'm only told that no shorter table exists when that's true. The same goes for every other
   statement of how many entries my tolerances need, and for being told that no table exists.
   Whatever I'm told is impossible really is, however short the search was cut.
6. The measurements that are said to force a bend really do. The three around "any segment through"
   force every table to bend between the outer two. The one before "without this entry" forces the
   bend given the entries on either side of it. Unless no shorter table exists, I'm also told that
   a shorter one may not need that bend. With a guard, all of this is about the narrowed intervals,
   and the tables that keep the guard. My zero is never passed off as a measurement.
7. A table keeps the guard that's printed with it. The guard that I ask for is never quietly lowered.
8. Every guard that I'm offered can be had in the entries stated. I'm told that no shorter table or
   wider guard is possible only when that's true.
9. A table that's printed with `--zero` gives exactly 0 at that reading, after the instrument's
   rounding. So does the table behind every guard or size that I'm offered with it.
10. Every line below the header is read as one measurement, unless its cells are all empty or the
    input is refused.
11. Without `--guard`, the printed table is no longer than any that the same run offers.

## Other rules
- I must name the rounding, and there's no default. The instrument is taken to round the *rise* from
  the entry on the left. One that rounds halves to even, rounds a negative output toward zero, or
  stores a rounded slope isn't modeled.
- Nothing is assumed outside the table. It has an entry at the first and at the last supplied
  reading, and both count toward the size limit.
- A short table is enough, if I'm told that a shorter one may exist. So a large search is sampled,
  and can refuse a size limit that some table meets. The beam has no cap. A search that's cut short
  to save time counts as sampled.
- Without `--guard`, the table is the shortest that was found, even if the instrument has room for
  more entries.
- Where no search is sampled, every answer about guards is exact and certain. Otherwise, with the
  same input and other options, `--guard most` succeeds whenever a plain run does and keeps at least
  the plain table's guard, `--guard G` succeeds for every G up to what `most` finds, and the last
  row of `--sizes` agrees with `most`.
- For each row of `--sizes`, asking for its guard with the same other options gives a table of at
  most its entries.
- After a sampled search, `--sizes` may find a shorter table than a run without it, and then prints
  that one. Its size may still be refused as a size limit.
- After a sampled search, a table may happen to keep more than the guard that's offered with it.
- Whatever a plain run refuses is refused in the same words with `--guard` or `--sizes`, even if a
  sampled search with a guard might have been luckier.
- `--guard most` takes at most a few times as long as a plain run, or a few seconds if that's more.
- In seeking room to spare, an interval that's too narrow for the margin being tried is held to its
  middle, so one exact measurement doesn't leave the others on their edges.
- In seeking room to spare, the repeats of a reading count as the one interval that they share. A
  plain run gives the table that it would with that one row, and so does `most` if no wider guard
  fits than that table keeps. Guards, margins and counts go by each row as supplied.
- Equal margins are listed by rising reading, and each repeat of a reading has its own row.
- A bend is explained by the three measurements, between its neighboring entries, that are furthest
  from any straight segment. If there are no such three, as when rounding or whole-number corners
  force it, it's explained by the measurement that would be missed most without that entry.
- With `--zero`, a statement about shorter tables or wider guards has its usual words if it's certain
  of every table. Otherwise it says that it's about those that hold the zero, and so does a refusal.
  The rows of `--sizes` are always about those.
- My rows at the zero's reading still count. If one leaves out 0, there's no table, and if 0 is near
  its edge, that limits the guard. It doesn't limit the room to spare that's sought for other rows.
- A bend is only put down to the zero if none of my measurements explains it.
- One distinct reading gives a table of one entry. Input with no measurements is refused.
- Other CSV columns, blank lines and spaces around a cell are ignored. A second `reading`, `lowest`
  or `highest` column is refused.
- The default beam is 2^25 divided by the number of distinct readings, kept from 64 to 65,536.
- If I give no beam, wider ones are tried for some seconds before a size limit or a guard is refused,
  unless it has been ruled out. The first table that fits is taken, so a lower limit may get a
  shorter one, and `--guard G` may keep more than `most` finds. A beam that I give is the limit.
