// Worked examples, which run the real main on a simulated machine. agreement.tests does the same
// with generated inputs.
import server/scenarios { CommandResult, run_command }
import ./samples { header, measured, sheet_of }

const knee = header + "0,0,0\n10,9,11\n20,20,20\n30,48,52\n40,80,80\n"

const bowed = header
  + "0,-7,7\n1066,93,107\n2108,193,207\n3124,293,307\n4106,393,407\n"
  + "5045,493,507\n6001,593,607\n"

const widening =
  header + "0,0,0\n566,68,72\n1083,138,143\n1590,205,215\n2068,275,285\n2512,345,355\n"

const even_pan = header + "840,-5,5\n1850,95,105\n2853,195,205\n3885,295,305\n4929,395,405\n"

const lifted_pan = header
  + "533,-104,-96\n1500,-4,4\n2516,96,104\n3576,196,204\n4702,296,304\n"
  + "5836,396,404\n7037,496,504\n"

pub fn with_tool(scene: fn()) {
  scenarios.run(main, autostart: false, files: [("knee.csv", knee)], scene)
}

pub fn refusal(exit_code: u8, message: Str) -> CommandResult {
  CommandResult { exit_code, stderr: "caltable: {message}\n" }
}

test "prints the table for a file or for standard input" with scenarios {
  expected = """
    Table: 3 entries (room for 4), rounded down
      reading  output
            0       0
           20      20
           40      80
    No shorter table exists.

    Tightest margins
      reading  lowest  output  highest  margin
            0       0       0        0       0
           20      20      20       20       0
           40      80      80       80       0
           10       9      10       11       1
           30      48      50       52       2

    Bends
      At 20: reading 20 needs 20 to 20, but
        any segment through reading 0 (0 to 0) and reading 40 (80 to 80) gives at least 40.

    """
  with_tool(() => {
    expect run_command("knee.csv -n 4 -r down") == CommandResult { stdout: expected }
    expect run_command("-n 4 -r down", input: knee) == CommandResult { stdout: expected }
    expect run_command("- -n 4 -r down", input: knee) == CommandResult { stdout: expected }
    expect run_command("knee.csv -n 4 -r down --margins 3").stdout.lines().size
      == expected.lines().size - 2
  })
}

test "words an arch, a bend that rounding forces, and no bend" with scenarios {
  with_tool(() => {
    expect run_command("-n 3 -r up", input: header + "0,0,1\n1,8,9\n2,9,10\n").stdout.ends_with(
      "any segment through reading 0 (0 to 1) and reading 2 (9 to 10) gives at most 6.\n"
    )

    step = header + "0,0,0\n1,0,0\n2,1,1\n"
    expect run_command("-n 3 -r up", input: step).stdout
      .ends_with("At 1: reading 1 needs 0 to 0, but\n    without this entry the table gives 1.\n")
    expect run_command("-n 3 -r down", input: step).stdout.ends_with("Bends\n  None.\n")
    expect run_command("-n 1 -r down", input: header + "5,1,3\n").stdout
      .ends_with("Bends\n  None.\n")
  })
}

test "rows may be in any order, and exact ones can force a bend" with scenarios {
  expected = """
    Table: 3 entries (room for 4), rounded to the nearest, halves up
      reading  output
          100       0
          500      13
          800      24
    No shorter table exists.

    Tightest margins
      reading  lowest  output  highest  margin
          100       0       0        0       0
          200       3       3        3       0
          500      13      13       13       0
          800      24      24       24       0

    Bends
      At 500: reading 500 needs 13 to 13, but
        without this entry the table gives 14.

    """
  with_tool(() => {
    scenarios.write_file("weights.csv", header + "500,13,13\n100,0,0\n800,24,24\n200,3,3\n")
    expect run_command("weights.csv --max-entries 4 --rounding nearest")
      == CommandResult { stdout: expected }
  })
}

test "one repeated reading gives one entry, in the middle of what its rows share" with scenarios {
  expected = """
    Table: 1 entry (room for 1), rounded down
      reading  output
          500      22
    No shorter table exists.

    Tightest margins
      reading  lowest  output  highest  margin
          500      20      22       24       2
          500      14      22       26       4
          500      17      22       30       5

    Bends
      None.

    """
  with_tool(() => {
    expect run_command("-n 1 -r down", input: header + "500,17,30\n500,20,24\n500,14,26\n")
      == CommandResult { stdout: expected }
  })
}

test "prints no table when none meets the tolerances" with scenarios {
  with_tool(() => {
    expect run_command("knee.csv -n 2 -r down")
      == refusal(1, "no table fits in 2 entries: these tolerances need 3")
    expect run_command("-n 9 -r up", input: header + "1,5,6\n2,3,4\n") == refusal(
      1,
      "no table exists: the output would have to fall between reading 1 (5 to 6) and reading 2 (3 to 4)",
    )
    expect run_command("-n 9 -r up", input: header + "1,5,6\n1,3,4\n") == refusal(
      1,
      "no table exists: no output is inside both reading 1 (5 to 6) and reading 1 (3 to 4)",
    )
  })
}

test "a conflict names its two rows, among others that could be met" with scenarios {
  input = header + "100,0,4\n200,48,52\n300,40,47\n400,98,102\n"
  with_tool(() => {
    expect run_command("-n 8 -r up", input: input) == refusal(
      1,
      "no table exists: the output would have to fall between reading 200 (48 to 52) and reading 300 (40 to 47)",
    )
  })
}

test "a loose first tolerance doesn't cost an entry" with scenarios {
  rows = each(
    "0,-999999999,100\n1000,1998,2002\n2000,3998,4002\n3000,5998,6002\n",
    "0,0,900000\n1,1100001,1100001\n2,2100000,2100000\n",
  )
  with_tool(() => {
    expect run_command("-n 2 -r down", input: header + rows).stdout.starts_with("Table: 2 entries")
  })
}

test "a sampled search says no more than it knows" with scenarios {
  line = header + "0,0,90\n1,110,110\n2,210,210\n"
  with_tool(() => {
    expect run_command("-n 3 -r down --beam 4", input: line).stdout
      .contains("A larger --beam may find a shorter table. None has fewer than 2 entries.\n")
    expect run_command("-n 2 -r down --beam 4", input: line) == refusal(
      1,
      "no table was found that fits in 2 entries: the shortest found has 3, but a larger --beam may do better",
    )
    expect run_command("-n 1 -r down --beam 4", input: line)
      == refusal(1, "no table fits in 1 entry: these tolerances need 2 to 3")
    expect run_command("-n 2 -r down", input: line).stdout.contains("No shorter table exists.\n")
  })
}

test "a beam that's given is never widened to avoid a refusal" with scenarios {
  input = header + "0,0,60\n1,75,75\n2,140,140\n"
  with_tool(() => {
    expect run_command("-n 2 -r down --beam 4", input: input) == refusal(
      1,
      "no table was found that fits in 2 entries: the shortest found has 3, but a larger --beam may do better",
    )
  })
}

test "a bend that only sampling caused isn't said to be forced" with scenarios {
  line = header + "0,0,900000\n1,1100001,1100001\n2,2100000,2100000\n"
  with_tool(() => {
    expect run_command("-n 3 -r down --beam 4", input: line).stdout.ends_with(
      "    without this entry the table gives 1273242. A shorter table may not need this bend.\n"
    )
    expect run_command("-n 3 -r down --beam 900001", input: line).stdout
      .ends_with("Bends\n  None.\n")
  })
}

test "bad input and bad options exit with 2" with scenarios {
  with_tool(() => {
    expect run_command("x -n 4 -r up") == refusal(2, "\"x\": no such file or folder")
    expect run_command("-n 4 -r up", input: [0xff]) == refusal(2, "the input isn't UTF-8")
    expect run_command("-n 4 -r up", input: header) == refusal(2, "there are no measurements")
    expect run_command("-n 4 -r up", input: header + "1,5,4\n")
      == refusal(2, "the lowest output is above the highest, on line 2")
    for arguments in ["-n 4", "-r up", "-n 0 -r up", "-n 4 -r sideways"] {
      expect run_command("knee.csv {arguments}").exit_code == 2
    }
  })
}

test "a second column of ours is refused, and so are rows that are all empty" with scenarios {
  twice = "reading,lowest,highest,lowest\n0,-2,2,-1\n100,8,12,9\n"
  with_tool(() => {
    expect run_command("-n 8 -r nearest", input: twice)
      == refusal(2, "two columns are called lowest")
    expect run_command("-n 8 -r nearest", input: header + ",,\n\n")
      == refusal(2, "there are no measurements")
  })
}

test "ditto marks don't hide a measurement" with scenarios {
  sheet = "reading,lowest,highest,note\n0,0,0,cold\n1,50,50,\"\n2,60,60,\"\n3,150,150,warm\n"
  with_tool(() => {
    expect run_command("-n 2 -r down", input: sheet) == refusal(
      2,
      "a row has to be one line, but a quoted cell has a line break or isn't closed, on line 3",
    )
  })
}

test "a quoted cell with a line break is refused at the line where it opens" with scenarios {
  (line, sheet) = each(
    (
      3,
      "unit,operator,date\n0,-2,2,mg,AB,2027-01-08\n1000,98,102,\",\",\"\n2000,218,222,\",\",\"\n3000,298,302,mg,CD,2027-01-09\n",
    ),
    (3, "note,by\n0,-2,2,a,b\n5,9,11,\"\n10,48,52,\",me\n20,98,102,x,y\n"),
    (4, "note\r\n0,-2,2,empty\r\n\r\n10,48,52,\"draft shield\r\nopen\"\r\n20,98,102,x\r\n"),
    (2, "note\n0,-2,2,\"\r10,48,52,\"\n20,98,102,x\n"),
    (1, "\"long\nnote\"\n0,-2,2,x\n"),
  )
  with_tool(() => {
    run = run_command("-n 8 -r nearest", input: "reading,lowest,highest,{sheet}")
    expect run.exit_code == 2 and run.stdout == "" and run.stderr.ends_with("on line {line}\n")
  })
}

test "a quoted cell within one line may hold commas and quotes" with scenarios {
  sheet = [
    "reading,lowest,highest,note",
    `0,-2,2,"empty, dry, level, warm"`,
    `1000,98,102,"the ""old"" weight"`,
    `2000,198,202,""""`,
    `3000,298,302,""`,
  ].join("\r\n")
  expected = """
    Table: 2 entries (room for 8), rounded to the nearest, halves up
      reading  output
            0       0
         3000     300
    No shorter table exists.

    Tightest margins
      reading  lowest  output  highest  margin
            0      -2       0        2       2
         1000      98     100      102       2
         2000     198     200      202       2
         3000     298     300      302       2

    Bends
      None.

    """
  with_tool(() => {
    expect run_command("-n 8 -r nearest", input: "{sheet}\r\n")
      == CommandResult { stdout: expected }
  })
}

test "--guard most spends spare entries on margin" with scenarios {
  expected = """
    Table: 3 entries (room for 5), rounded to the nearest, halves up
      reading  output
            0      -1
         3124     299
         6001     599
    No shorter table keeps a guard of 6.
    No wider guard fits.

    Tightest margins
      reading  lowest  output  highest  margin
            0      -7      -1        7       6
         1066      93     101      107       6
         2108     193     201      207       6
         3124     293     299      307       6
         4106     393     401      407       6

    Bends (intervals narrowed by the guard)
      At 3124: reading 3124 needs 299 to 301, but
        any segment through reading 0 (-1 to 1) and reading 6001 (599 to 601) gives at least 311.

    """
  with_tool(() => {
    expect run_command("-n 5 -r nearest --guard most", input: bowed)
      == CommandResult { stdout: expected }
  })
}

test "repeats that only just overlap don't leave the other rows on their edges" with scenarios {
  input = header + "0,-10,10\n1000,90,110\n1000,110,130\n2000,210,230\n3000,320,340\n"
  (option, verdict, heading) = each(
    ("", "No shorter table exists.", "Bends"),
    (
      " --guard most",
      "No shorter table keeps a guard of 0.\nNo wider guard fits.",
      "Bends (intervals narrowed by the guard)",
    ),
  )
  expected = """
    Table: 2 entries (room for 8), rounded to the nearest, halves up
      reading  output
            0       0
         3000     330
    {verdict}

    Tightest margins
      reading  lowest  output  highest  margin
         1000      90     110      110       0
         1000     110     110      130       0
            0     -10       0       10      10
         2000     210     220      230      10
         3000     320     330      340      10

    {heading}
      None.

    """
  with_tool(() => {
    expect run_command("-n 8 -r nearest{option}", input: input)
      == CommandResult { stdout: expected }
  })
}

test "repeats are met in the middle of what they share, and keep their own margins" with scenarios {
  input = header + "2000,198,214\n0,-8,8\n1000,92,108\n2000,185,202\n3000,292,308\n"
  expected = """
    Table: 2 entries (room for 4), rounded down
      reading  output
            0       0
         3000     300
    No shorter table exists.

    Tightest margins
      reading  lowest  output  highest  margin
         2000     198     200      214       2
         2000     185     200      202       2
            0      -8       0        8       8
         1000      92     100      108       8
         3000     292     300      308       8

    Bends
      None.

    """
  with_tool(() => {
    expect run_command("-n 4 -r down", input: input) == CommandResult { stdout: expected }
  })
}

test "a guard holds for each repeat of a reading" with scenarios {
  expected = """
    Table: 2 entries (room for 4), rounded up
      reading  output
            0       0
          200     104
    No shorter table keeps a guard of 2.
    No wider guard fits.

    Tightest margins
      reading  lowest  output  highest  margin
            0      -2       0        2       2

    Bends (intervals narrowed by the guard)
      None.

    """
  with_tool(() => {
    expect run_command(
      "-n 4 -r up --guard most --margins 1",
      input: header + "200,102,106\n100,46,54\n0,-2,2\n100,50,58\n",
    ) == CommandResult { stdout: expected }
  })
}

test "--guard G gives the shortest table that keeps G, with its widest guard" with scenarios {
  expected = """
    Table: 3 entries (room for 7), rounded to the nearest, halves up
      reading  output
            0      -1
         3124     299
         6001     599
    No shorter table keeps a guard of 3.

    Tightest margins
      reading  lowest  output  highest  margin
            0      -7      -1        7       6
         1066      93     101      107       6
         2108     193     201      207       6
         3124     293     299      307       6
         4106     393     401      407       6

    Bends (intervals narrowed by the guard)
      At 3124: reading 3124 needs 296 to 304, but
        any segment through reading 0 (-4 to 4) and reading 6001 (596 to 604) gives at least 308.

    """
  with_tool(() => {
    expect run_command("-n 7 -r nearest --guard 3", input: bowed)
      == CommandResult { stdout: expected }
  })
}

test "a guard that can't be kept is refused, and never lowered" with scenarios {
  with_tool(() => {
    expect run_command("-n 5 -r nearest --guard 7", input: bowed)
      == refusal(1, "no table that fits keeps a guard of 7: the widest is 6")
    expect run_command("-n {Int.max_value()} -r nearest --guard {10.pow(18)}", input: bowed)
      == refusal(1, "no table that fits keeps a guard of {10.pow(18)}: the widest is 7")
    expect run_command("-n {Int.max_value()} -r up --guard 2", input: header + "1,0,6\n1,4,10\n")
      == refusal(1, "no table that fits keeps a guard of 2: the widest is 1")
    expect run_command("-n 5 -r nearest --guard 7 --sizes", input: bowed)
      == refusal(1, "no table that fits keeps a guard of 7: the widest is 6")
    expect run_command("-n 2 -r down --guard 1 --sizes", input: widening)
      == refusal(1, "no table fits in 2 entries: these tolerances need 3")
    expect run_command("-n 2 -r down --guard 1", input: widening)
      == refusal(1, "no table fits in 2 entries: these tolerances need 3")
  })
}

test "a guard is most, or a whole number up to 10^18" with scenarios {
  guard = each("1.5", "-1", "1e3", "Most", "", "1000000000000000001", "99999999999999999999")
  with_tool(() => {
    run = run_command("-n 5 -r nearest --guard={guard}", input: bowed)
    expect run.exit_code == 2 and run.stdout == "" and run.stderr.contains("--guard")
  })
}

test "--sizes leaves out the sizes that buy nothing" with scenarios {
  expected = """
    Table: 2 entries (room for 7), rounded to the nearest, halves up
      reading  output
            0      -6
         6001     594
    No shorter table exists.

    Tightest margins
      reading  lowest  output  highest  margin
            0      -7      -6        7       1
         3124     293     306      307       1
         6001     593     594      607       1
         2108     193     205      207       2
         4106     393     405      407       2

    Bends
      None.

    What each size buys
      entries  guard
            2      1
            3      6
            7      7

    """
  with_tool(() => {
    expect run_command("-n 7 -r nearest --sizes", input: bowed)
      == CommandResult { stdout: expected }
  })
}

test "rows that are too narrow for the guard are counted, and met in their middles" with scenarios {
  expected = """
    Table: 4 entries (room for 4), rounded down
      reading  output
            0       0
          566      70
         1590     209
         2512     349
    No shorter table keeps a guard of 4.
    No wider guard fits.
    Too narrow for the guard: 3 of 6 rows.

    Tightest margins
      reading  lowest  output  highest  margin
            0       0       0        0       0
          566      68      70       72       2
         1083     138     140      143       2
         1590     205     209      215       4
         2068     275     281      285       4
         2512     345     349      355       4

    Bends (intervals narrowed by the guard)
      At 566: reading 566 needs 70 to 70, but
        any segment through reading 0 (0 to 0) and reading 1590 (209 to 211) gives at least 74.
      At 1590: reading 1590 needs 209 to 211, but
        any segment through reading 566 (70 to 70) and reading 2512 (349 to 351) gives at least 216.

    What each size buys
      entries  guard
            3      1
            4      4

    """
  with_tool(() => {
    expect run_command("-n 4 -r down --guard most --sizes --margins 6", input: widening)
      == CommandResult { stdout: expected }
  })
}

test "--sizes only adds a section, which is the same with any guard" with scenarios {
  beam = each(4, 1000)
  guard = each("", " --guard 0", " --guard 3", " --guard most")
  arguments = "-n 5 -r nearest --beam {beam}"
  with_tool(() => {
    (_, some(section)) = run_command("{arguments} --sizes", input: bowed).stdout
        .cut_text("\nWhat each size buys\n")
      else panic("it has the section")
    expect section.ends_with("\nOther tables may do better.\n") == (beam == 4)
    expect run_command("{arguments}{guard} --sizes", input: bowed).stdout
      == run_command("{arguments}{guard}", input: bowed).stdout + "\nWhat each size buys\n{section}"
  })
}

test "the table is no longer than the first of the sizes under it" with scenarios {
  var given = List<Measurement>(), seed = 1
  for at in 0..300 {
    seed = seed * 16807 % 2147483647
    middle = at * 100 + at * at / 15 + seed % 41
    given.push(measured(at, middle - 50, middle + 50))
  }

  with_tool(() => {
    output = run_command("-n 12 -r nearest --beam 8 --sizes", input: sheet_of(given)).stdout
    expect output.starts_with("Table: 7 entries")
      and output.contains("  entries  guard\n        7 ")
  })
}

test "--zero gives 0 for the empty pan" with scenarios {
  expected = """
    Table: 2 entries (room for 4), rounded to the nearest, halves up
      reading  output
          840       0
         4929     402
    No shorter table exists.
    Zero is held at reading 840.

    Tightest margins
      reading  lowest  output  highest  margin
         2853     195     198      205       3
         4929     395     402      405       3
         1850      95      99      105       4
         3885     295     299      305       4
          840      -5       0        5       5

    Bends
      None.

    """
  with_tool(() => {
    expect run_command("-n 4 -r nearest --zero 840", input: even_pan)
      == CommandResult { stdout: expected }
  })
}

test "the zero's reading may be negative and repeated, and adds no row to the margins"
    with scenarios {
  input = header + "-120,-4,4\n879,96,104\n1904,196,204\n2954,296,304\n-1105,-104,-96\n-120,-3,3\n"
  expected = """
    Table: 2 entries (room for 4), rounded down
      reading  output
        -1105     -97
         2954     303
    No shorter table exists.
    Zero is held at reading -120.

    Tightest margins
      reading  lowest  output  highest  margin
        -1105    -104     -97      -96       1
         2954     296     303      304       1
          879      96      98      104       2
         -120      -3       0        3       3
         1904     196     199      204       3
         -120      -4       0        4       4

    Bends
      None.

    """
  with_tool(() => {
    expect run_command("-n 4 -r down --margins 9 --zero -120", input: input)
      == CommandResult { stdout: expected }
  })
}

test "the zero needn't be an entry" with scenarios {
  expected = """
    Table: 3 entries (room for 4), rounded up
      reading  output
          533     -99
         2516     103
         7037     503
    No shorter table exists.
    Zero is held at reading 1500.

    Tightest margins
      reading  lowest  output  highest  margin
         2516      96     103      104       1
         3576     196     197      204       1
         4702     296     297      304       1
         5836     396     397      404       1
         7037     496     503      504       1

    Bends
      At 2516: reading 3576 needs 196 to 204, but
        any segment through reading 533 (-104 to -96) and reading 7037 (496 to 504) gives at most 185.

    """
  with_tool(() => {
    expect run_command("-n 4 -r up --zero 1500", input: lifted_pan)
      == CommandResult { stdout: expected }
  })
}

test "the zero comes after a guard's statements, and isn't counted as a row" with scenarios {
  input =
    header + "225,-105,-95\n1200,-5,5\n2224,95,105\n3257,195,205\n4343,295,305\n5446,399,401\n"
  expected = """
    Table: 3 entries (room for 3), rounded to the nearest, halves up
      reading  output
          225     -98
         2224     102
         5446     400
    No shorter table keeps a guard of 3.
    Too narrow for the guard: 1 of 6 rows.
    Zero is held at reading 1200.

    Tightest margins
      reading  lowest  output  highest  margin
         5446     399     400      401       1
          225    -105     -98      -95       3
         2224      95     102      105       3
         3257     195     198      205       3
         4343     295     298      305       3

    Bends (intervals narrowed by the guard)
      At 2224: reading 3257 needs 198 to 202, but
        any segment through reading 225 (-102 to -98) and reading 5446 (400 to 400) gives at most 192.

    """
  with_tool(() => {
    expect run_command("-n 3 -r nearest --guard 3 --zero 1200", input: input)
      == CommandResult { stdout: expected }
  })
}

test "--zero works with --guard most and --sizes" with scenarios {
  input =
    header + "209,-105,-95\n1200,-5,5\n2211,95,105\n3274,195,205\n4347,295,305\n5451,395,405\n"
  expected = """
    Table: 3 entries (room for 3), rounded to the nearest, halves up
      reading  output
          209     -99
         2211     101
         5451     401
    No shorter table keeps a guard of 4.
    No wider guard fits.
    Zero is held at reading 1200.

    Tightest margins
      reading  lowest  output  highest  margin
          209    -105     -99      -95       4
         2211      95     101      105       4
         3274     195     199      205       4
         4347     295     299      305       4
         5451     395     401      405       4

    Bends (intervals narrowed by the guard)
      At 2211: reading 2211 needs 99 to 101, but
        any segment through reading 209 (-101 to -99) and reading 5451 (399 to 401) gives at most 92.

    What each size buys
      entries  guard
            2      0
            3      4

    """
  with_tool(() => {
    expect run_command("-n 3 -r nearest --guard most --sizes --zero 1200", input: input)
      == CommandResult { stdout: expected }
  })
}

test "a refusal says that it's about the zero, and doesn't show it as a measurement"
    with scenarios {
  with_tool(() => {
    expect run_command("-n 2 -r up --zero 1500", input: lifted_pan) == refusal(
      1,
      "no table with zero at reading 1500 fits in 2 entries: these tolerances and that zero need 3",
    )
    expect run_command("-n 9 -r up --zero 2516", input: lifted_pan) == refusal(
      1,
      "no table with zero at reading 2516 exists: no output is inside both reading 2516 (96 to 104) and that zero",
    )
    expect run_command("-n 9 -r up --zero 2", input: header + "1,1,3\n2,-4,4\n") == refusal(
      1,
      "no table with zero at reading 2 exists: the output would have to fall between reading 1 (1 to 3) and that zero",
    )
    expect run_command("-n 9 -r up --guard 3 --zero 1", input: header + "1,-2,8\n2,20,30\n")
      == refusal(1, "no table with zero at reading 1 that fits keeps a guard of 3: the widest is 2")
  })
}

test "the zero is a whole number, and one of the readings" with scenarios {
  with_tool(() => {
    for reading in ["841", "-840", "1000000000000000001", "99999999999999999999"] {
      expect run_command("-n 4 -r nearest --zero {reading}", input: even_pan)
        == refusal(2, "--zero {reading} isn't one of the readings")
    }

    for text in ["840.5", "1e3", "x", "-", "+-840", ""] {
      expect run_command("-n 4 -r nearest --zero={text}", input: even_pan)
        == refusal(2, "--zero: must be a whole number (see --help)")
    }
  })
}

test "a zero that costs an entry isn't said to leave no shorter table" with scenarios {
  expected = """
    Table: 3 entries (room for 3), rounded down
      reading  output
            0     -10
           10       0
           20      20
    No shorter table holds the zero.
    Zero is held at reading 10.

    Tightest margins
      reading  lowest  output  highest  margin
            0     -10     -10      -10       0

    Bends
      At 10: zero is held at reading 10, but
        without this entry the table gives 5. A shorter table without the zero may not need this bend.

    """
  input = header + "0,-10,-10\n10,-6,6\n20,20,20\n"
  with_tool(() => {
    expect run_command("-n 3 -r down --margins 1", input: input).stdout.starts_with("Table: 2")
    expect run_command("-n 3 -r down --margins 1 --zero 10", input: input)
      == CommandResult { stdout: expected }
  })
}

test "a zero that's off the line between its neighbors becomes an entry" with scenarios {
  expected = """
    Table: 3 entries (room for 3), rounded to the nearest, halves up
      reading  output
         -100     -20
            0       0
          100      32
    No shorter table holds the zero.
    Zero is held at reading 0.

    Tightest margins
      reading  lowest  output  highest  margin
         -100     -21     -20      -19       1
          100      31      32       33       1
            0      -8       0        8       8

    Bends
      At 0: zero is held at reading 0, but
        without this entry the table gives 6. A shorter table without the zero may not need this bend.

    """
  input = header + "-100,-21,-19\n0,-8,8\n100,31,33\n"
  with_tool(() => {
    expect run_command("-n 3 -r nearest --zero 0", input: input)
      == CommandResult { stdout: expected }
  })
}

test "a zero near the edge of its row limits the guard" with scenarios {
  expected = """
    Table: 2 entries (room for 3), rounded to the nearest, halves up
      reading  output
           40       0
          240     100
    No shorter table keeps a guard of 1.
    No table that fits holds the zero and keeps a wider guard.
    Too narrow for the guard: 1 of 3 rows.
    Zero is held at reading 40.

    Tightest margins
      reading  lowest  output  highest  margin
          140      50      50       50       0
           40      -1       0        9       1
          240      95     100      105       5

    Bends (intervals narrowed by the guard)
      None.

    """
  input = header + "40,-1,9\n140,50,50\n240,95,105\n"
  with_tool(() => {
    expect run_command("-n 3 -r nearest --zero 40 --guard most", input: input)
      == CommandResult { stdout: expected }
  })
}

test "a zero that costs some guard isn't said to leave no wider one" with scenarios {
  with_tool(() => {
    expect run_command(
      "-n 9 -r up --guard most --zero 1",
      input: header + "1,-2,8\n2,20,30\n",
    ).stdout
      .contains(
        "No shorter table keeps a guard of 2.\nNo table that fits holds the zero and keeps a wider guard.\n"
      )
  })
}
