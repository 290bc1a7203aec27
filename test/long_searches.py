#!/usr/bin/env python3
# Long sampled searches give exactly these answers, so a change that's made for speed can't quietly
# skip some of their work.
from checker import run_program

BALANCE = [(40_000 * at, 1_100_000 * at + 3 * at**2, 2000) for at in range(200)]
WIDE = [(1000 * at, 10**8 * at + 10**6 * at**2, 3_000_000) for at in range(40)]


def check_answer(points, rounding, *options, expected):
    rows = [(reading, output - tolerance, output + tolerance) for reading, output, tolerance in points]
    run = run_program(rows, rounding, 16, *options, seconds=120)
    assert (run.returncode, run.stdout, run.stderr) == (0, expected, ""), run


check_answer(BALANCE, "nearest", expected="""\
Table: 4 entries (room for 16), rounded to the nearest, halves up
  reading     output
        0      -1685
  2600000   71510990
  5280000  145250587
  7960000  219017118
A larger --beam may find a shorter table. None has fewer than 3 entries.

Tightest margins
  reading     lowest     output    highest  margin
        0      -2000      -1685       2000     315
  2600000   71510675   71510990   71514675     315
  5280000  145250272  145250587  145254272     315
  7960000  219016803  219017118  219020803     315
  3920000  107826812  107830493  107830812     319

Bends
  At 2600000: reading 2640000 needs 72611068 to 72615068, but
    any segment through reading 0 (-2000 to 2000) and reading 5280000 (145250272 to 145254272) gives at least 72624136.
  At 5280000: reading 5280000 needs 145250272 to 145254272, but
    any segment through reading 2600000 (71510675 to 71514675) and reading 7960000 (219016803 to 219020803) gives at least 145263739.
""")

check_answer(BALANCE, "nearest", "--guard", "1000", expected="""\
Table: 5 entries (room for 16), rounded to the nearest, halves up
  reading     output
        0       -938
  1960000   53906265
  3960000  108928465
  5960000  163965665
  7960000  219017865
A shorter table may keep a guard of 1000.

Tightest margins
  reading     lowest     output    highest  margin
        0      -2000       -938       2000    1062
  1960000   53905203   53906265   53909203    1062
  3960000  108927403  108928465  108931403    1062
  5960000  163964603  163965665  163968603    1062
  7960000  219016803  219017865  219020803    1062

Bends (intervals narrowed by the guard)
  At 1960000: reading 1960000 needs 53906203 to 53908203, but
    any segment through reading 0 (-1000 to 1000) and reading 3960000 (108928403 to 108930403) gives at least 53913553.
  At 3960000: reading 3960000 needs 108928403 to 108930403, but
    any segment through reading 1960000 (53906203 to 53908203) and reading 5960000 (163965603 to 163967603) gives at least 108935903.
  At 5960000: reading 5960000 needs 163965603 to 163967603, but
    any segment through reading 3960000 (108928403 to 108930403) and reading 7960000 (219017803 to 219019803) gives at least 163973103.
""")

check_answer(WIDE, "down", expected="""\
Table: 9 entries (room for 16), rounded down
  reading      output
        0    -3000000
     4000   413000000
     9000   978000000
    14000  1593000000
    19000  2258000000
    24000  2973000000
    29000  3738000000
    34000  4553000000
    39000  5418000000
A larger --beam may find a shorter table. None has fewer than 2 entries.

Tightest margins
  reading     lowest     output    highest  margin
        0   -3000000   -3000000    3000000       0
     4000  413000000  413000000  419000000       0
     6000  633000000  639000000  639000000       0
     7000  746000000  752000000  752000000       0
     9000  978000000  978000000  984000000       0

Bends
  At 4000: reading 4000 needs 413000000 to 419000000, but
    any segment through reading 0 (-3000000 to 3000000) and reading 9000 (978000000 to 984000000) gives at least 433000000.
  At 9000: reading 9000 needs 978000000 to 984000000, but
    any segment through reading 4000 (413000000 to 419000000) and reading 14000 (1593000000 to 1599000000) gives at least 1003000000.
  At 14000: reading 14000 needs 1593000000 to 1599000000, but
    any segment through reading 9000 (978000000 to 984000000) and reading 19000 (2258000000 to 2264000000) gives at least 1618000000.
  At 19000: reading 19000 needs 2258000000 to 2264000000, but
    any segment through reading 14000 (1593000000 to 1599000000) and reading 24000 (2973000000 to 2979000000) gives at least 2283000000.
  At 24000: reading 24000 needs 2973000000 to 2979000000, but
    any segment through reading 19000 (2258000000 to 2264000000) and reading 29000 (3738000000 to 3744000000) gives at least 2998000000.
  At 29000: reading 29000 needs 3738000000 to 3744000000, but
    any segment through reading 24000 (2973000000 to 2979000000) and reading 34000 (4553000000 to 4559000000) gives at least 3763000000.
  At 34000: reading 34000 needs 4553000000 to 4559000000, but
    any segment through reading 29000 (3738000000 to 3744000000) and reading 39000 (5418000000 to 5424000000) gives at least 4578000000.
""")

check_answer(WIDE, "up", "--guard", "most", expected="""\
Table: 14 entries (room for 16), rounded up
  reading      output
        0    -1007813
     3000   307992187
     6000   634992187
     9000   979992187
    12000  1342992187
    15000  1723992187
    18000  2122992187
    21000  2539992187
    24000  2974992187
    27000  3427992187
    30000  3898992187
    33000  4387992187
    36000  4894992187
    39000  5419992187
A shorter table may keep a guard of 1992187.
A wider guard may fit.

Tightest margins
  reading      lowest      output     highest   margin
        0    -3000000    -1007813     3000000  1992187
     3000   306000000   307992187   312000000  1992187
     6000   633000000   634992187   639000000  1992187
     9000   978000000   979992187   984000000  1992187
    12000  1341000000  1342992187  1347000000  1992187

Bends (intervals narrowed by the guard)
  At 3000: reading 3000 needs 307992187 to 310007813, but
    any segment through reading 0 (-1007813 to 1007813) and reading 6000 (634992187 to 637007813) gives at least 316992187.
  At 6000: reading 6000 needs 634992187 to 637007813, but
    any segment through reading 3000 (307992187 to 310007813) and reading 9000 (979992187 to 982007813) gives at least 643992187.
  At 9000: reading 9000 needs 979992187 to 982007813, but
    any segment through reading 6000 (634992187 to 637007813) and reading 12000 (1342992187 to 1345007813) gives at least 988992187.
  At 12000: reading 12000 needs 1342992187 to 1345007813, but
    any segment through reading 9000 (979992187 to 982007813) and reading 15000 (1723992187 to 1726007813) gives at least 1351992187.
  At 15000: reading 15000 needs 1723992187 to 1726007813, but
    any segment through reading 12000 (1342992187 to 1345007813) and reading 18000 (2122992187 to 2125007813) gives at least 1732992187.
  At 18000: reading 18000 needs 2122992187 to 2125007813, but
    any segment through reading 15000 (1723992187 to 1726007813) and reading 21000 (2539992187 to 2542007813) gives at least 2131992187.
  At 21000: reading 21000 needs 2539992187 to 2542007813, but
    any segment through reading 18000 (2122992187 to 2125007813) and reading 24000 (2974992187 to 2977007813) gives at least 2548992187.
  At 24000: reading 24000 needs 2974992187 to 2977007813, but
    any segment through reading 21000 (2539992187 to 2542007813) and reading 27000 (3427992187 to 3430007813) gives at least 2983992187.
  At 27000: reading 27000 needs 3427992187 to 3430007813, but
    any segment through reading 24000 (2974992187 to 2977007813) and reading 30000 (3898992187 to 3901007813) gives at least 3436992187.
  At 30000: reading 30000 needs 3898992187 to 3901007813, but
    any segment through reading 27000 (3427992187 to 3430007813) and reading 33000 (4387992187 to 4390007813) gives at least 3907992187.
  At 33000: reading 33000 needs 4387992187 to 4390007813, but
    any segment through reading 30000 (3898992187 to 3901007813) and reading 36000 (4894992187 to 4897007813) gives at least 4396992187.
  At 36000: reading 36000 needs 4894992187 to 4897007813, but
    any segment through reading 33000 (4387992187 to 4390007813) and reading 39000 (5419992187 to 5422007813) gives at least 4903992187.
""")
