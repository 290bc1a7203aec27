// Runs the real main on generated inputs, and compares all that it prints with the model.
import server/scenarios { run_command }
import ./guards
import ./instrument { Entry, Rounding }
import ./main { refusal, with_tool }
import ./measurements { Measurement }
import ./model
import ./samples { Steps, around_zero, measured, roomy_walk, sheet_of, walk }

const punctuation = ascii_set("():,.")

fn numbers_in(line: Str) -> List<Int> {
  line.words().filter_map(word => word.trim_chars(punctuation).to_int())
}

fn expect_margins(section: Str, given: [Measurement], entries: [Entry], rounding: Rounding) {
  rows = given.map(one => {
    output = model.output_at(entries, rounding, one.reading)
    margin = min(output - one.lowest, one.highest - output)
    [one.reading, one.lowest, output, one.highest, margin].list()
  })

  expect section.lines()[2..].map(numbers_in)
    == rows.sorted_by(row => (row[4], row[0])).first_items(5)
}

// `line` says why a table with these entries needs the one at `at`, to meet `needed`.
fn expect_true_cause(
  line: Str,
  needed: Measurement,
  given: [Measurement],
  entries: [Entry],
  at: Int,
  rounding: Rounding,
  doubt: Str,
) {
  if numbers_in(line) is [output] {
    expect line == "    without this entry the table gives {output}.{doubt}"
    expect output == model.output_at(entries[..at] + entries[at + 1..], rounding, needed.reading)
    expect output < needed.lowest or output > needed.highest
    return
  }

  [x0, low0, high0, x1, low1, high1, bound] = numbers_in(line) else panic("it names two more")
  left = measured(x0, low0, high0)
  right = measured(x1, low1, high1)
  expect given.has(left) and given.has(right) and x0 < entries[at].reading < x1

  // No segment gets even one step past the bound, and the middle measurement is all past it.
  past = if line.contains("gives at most") {
    expect needed.lowest > bound
    measured(needed.reading, bound + 1, needed.highest)
  } else {
    expect line.contains("gives at least") and needed.highest < bound
    measured(needed.reading, needed.lowest, bound - 1)
  }

  expect model.fewest_entries([left, past, right], rounding) != 2
}

fn doubt_unless(is_shortest: Bool) -> Str {
  if is_shortest { "" } else { " A shorter table may not need this bend." }
}

fn expect_bends(
  section: Str,
  given: [Measurement],
  entries: [Entry],
  rounding: Rounding,
  doubt: Str,
  zero: Int? = none,
) {
  lines = section.lines()
  expect lines.size == max(2 * entries.size - 3, 2)
  for at in 1..entries.size - 1 {
    if zero is some(reading)
        and lines[2 * at - 1]
          == "  At {entries[at].reading}: zero is held at reading {reading}, but" {
      expect model.segment_fits(given, entries[at - 1], entries[at + 1], rounding)
      expect_true_cause(lines[2 * at], measured(reading, 0, 0), given, entries, at, rounding, doubt)
      continue
    }

    [bend, reading, lowest, highest] = numbers_in(lines[2 * at - 1]) else panic("it has four")
    needed = measured(reading, lowest, highest)
    expect bend == entries[at].reading and given.has(needed)
    expect_true_cause(lines[2 * at], needed, given, entries, at, rounding, doubt)
  }
}

test "all that's printed with a table agrees with the model" (
  steps: Steps,
  rounding: Rounding,
  is_sampled: Bool,
) with scenarios {
  once = walk(steps).reversed()
  given = once + [measured(once[0].reading, once[0].lowest - 1, once[0].highest + 2)]
  input = sheet_of(given)
  arguments = "-n 10 -r {rounding.name}" + if is_sampled { " --beam 4" } else { "" }
  with_tool(() => {
    run = run_command(arguments, input: input)
    fewest = model.fewest_entries(given, rounding) else {
      [x0, low0, high0, x1, low1, high1] = numbers_in(run.stderr) else panic("it names two")
      expect run.exit_code == 1 and run.stdout == "" and x0 <= x1 and low0 > high1
      expect given.has(measured(x0, low0, high0)) and given.has(measured(x1, low1, high1))
      return
    }

    expect run.exit_code == 0 and run.stderr == ""
    [table_text, margins_text, bends_text] =
      run.stdout.split_text("\n\n").list() else panic("there are three sections")
    lines = table_text.lines()
    entries =
      lines[2..lines.size - 1].map(numbers_in).map(row => Entry { reading: row[0], output: row[1] })
    expect model.is_good_table(given, entries, rounding)

    verdict = lines[lines.size - 1]
    is_shortest = verdict == "No shorter table exists."
    if is_shortest {
      expect entries.size == fewest
    } else {
      expect is_sampled and numbers_in(verdict)[0] <= min(fewest, entries.size - 1)
    }

    expect_margins(margins_text, given, entries, rounding)
    expect_bends(bends_text, given, entries, rounding, doubt_unless(is_shortest))
  })
}

// Reads a guarded table back and checks it against the model. `fewest` is by guard. Returns the
// table's entries and the guard that's printed.
fn expect_guarded(
  output: Str,
  given: [Measurement],
  rounding: Rounding,
  fewest: [Int],
  max_entries: Int,
  is_most: Bool,
  is_sampled: Bool,
) -> (List<Entry>, Int) {
  [table_text, margins_text, bends_text] =
    output.split_text("\n\n").list() else panic("there are three sections")
  lines = table_text.lines()
  size = numbers_in(lines[0])[0]
  entries = lines[2..2 + size].map(numbers_in).map(row => Entry { reading: row[0], output: row[1] })
  guard = numbers_in(lines[2 + size])[0]
  expect size <= max_entries and model.is_good_table(given, entries, rounding)
  expect model.keeps_guard(given, entries, rounding, guard)

  // Only a sampled search may have doubts.
  is_shortest = not (is_sampled and table_text.contains("A shorter"))
  is_widest = not (is_sampled and table_text.contains("A wider"))
  var statements = List<Text>()
  if is_shortest {
    expect size == fewest[guard]
    statements.push("No shorter table keeps a guard of {guard}.")
  } else {
    statements.push("A shorter table may keep a guard of {guard}.")
  }

  if is_most and is_widest {
    expect fewest[guard + 1..].all(count => count > max_entries)
    statements.push("No wider guard fits.")
  } else if is_most {
    statements.push("A wider guard may fit.")
  }

  narrow = given.count(one => one.highest - one.lowest < 2 * guard)
  if narrow > 0 {
    statements.push("Too narrow for the guard: {narrow} of {given.size} rows.")
  }

  expect lines[2 + size..].join("\n") == statements.join("\n")

  expect_margins(margins_text, given, entries, rounding)
  expect bends_text.starts_with("Bends (intervals narrowed by the guard)\n")
  expect_bends(
    bends_text,
    model.with_guard(given, guard),
    entries,
    rounding,
    doubt_unless(is_shortest),
  )
  (entries, guard)
}

type Room = Int where 2 <= it <= 7

test "all that's printed with a guard agrees with the model" (
  steps: Steps,
  rounding: Rounding,
  max_entries: Room,
  is_sampled: Bool,
) with scenarios {
  given = roomy_walk(steps)
  fewest = model.fewest_by_guard(given, rounding)
  input = sheet_of(given)
  arguments = "-n {max_entries} -r {rounding.name}" + if is_sampled { " --beam 4" } else { "" }
  with_tool(() => {
    plain = run_command(arguments, input: input)
    most = run_command("{arguments} --guard most", input: input)
    if plain.exit_code != 0 {
      expect most == plain
      return
    }

    expect most.exit_code == 0 and most.stderr == ""
    (_, widest) =
      expect_guarded(most.stdout, given, rounding, fewest, max_entries, true, is_sampled)
    for guard in 0..=fewest.size {
      run = run_command("{arguments} --guard {guard}", input: input)
      if guard > widest and run.exit_code != 0 {
        expect run == refusal(
          1,
          if most.stdout.contains("No wider guard fits.") {
            "no table that fits keeps a guard of {guard}: the widest is {widest}"
          } else {
            "no table was found that fits and keeps a guard of {guard}: the widest found is {widest}"
          },
        )
        continue
      }

      expect run.exit_code == 0 and run.stderr == ""
      (entries, printed) =
        expect_guarded(run.stdout, given, rounding, fewest, max_entries, false, is_sampled)
      expect printed == guard
      if not is_sampled {
        widest_in_size =
          fewest.find_last_where(count => count <= entries.size) else panic("it fits")
        expect model.keeps_guard(given, entries, rounding, widest_in_size)
      }
    }
  })
}

// The fewest entries by guard, for all tables and for those that give 0 at `zero`.
data Fewest { zero: Int, overall: List<Int>, held: List<Int> }

// Reads back a table that holds a zero, and checks all that's said of it against the model. Returns
// its entries, and its guard or 0.
fn expect_held(
  output: Str,
  given: [Measurement],
  rounding: Rounding,
  fewest: Fewest,
  max_entries: Int,
  request: guards.Request?,
  is_sampled: Bool,
) -> (List<Entry>, Int) {
  [table_text, margins_text, bends_text, ..] =
    output.split_text("\n\n").list() else panic("there are three sections")
  lines = table_text.lines()
  size = numbers_in(lines[0])[0]
  entries = lines[2..2 + size].map(numbers_in).map(row => Entry { reading: row[0], output: row[1] })
  verdict = lines[2 + size]
  guard = if request is none { 0 } else { numbers_in(verdict)[0] }
  expect size <= max_entries and model.is_good_table(given, entries, rounding)
  expect model.keeps_guard(given, entries, rounding, guard)
  expect model.output_at(entries, rounding, fewest.zero) == 0

  // A full search makes the strongest statement that's true. A sampled one makes a true one.
  is_shortest = size == fewest.overall[guard]
  is_shortest_held = size == fewest.held[guard]
  bound = numbers_in(verdict).first() else size
  unsure = "A larger --beam may find a shorter table. None"
  about_shorter: List<(Bool, Text)> = if request is none {
    [
      (is_shortest, "No shorter table exists."),
      (is_shortest_held, "No shorter table holds the zero."),
      (bound <= fewest.overall[0], "{unsure} has fewer than {bound} entries."),
      (bound <= fewest.held[0], "{unsure} that holds the zero has fewer than {bound} entries."),
    ]
  } else {
    [
      (is_shortest, "No shorter table keeps a guard of {guard}."),
      (is_shortest_held, "No shorter table holds the zero and keeps a guard of {guard}."),
      (true, "A shorter table may keep a guard of {guard}."),
    ]
  }

  expect is_sampled or is_shortest_held
  expect_one_of(verdict, about_shorter, is_sampled)

  var rest = lines[3 + size..]
  if request is some(:most) {
    is_widest = fewest.overall[guard + 1..].all(count => count > max_entries)
    is_widest_held = fewest.held[guard + 1..].all(count => count > max_entries)
    about_wider: List<(Bool, Text)> = [
      (is_widest, "No wider guard fits."),
      (is_widest_held, "No table that fits holds the zero and keeps a wider guard."),
      (true, "A wider guard may fit."),
    ]
    expect is_sampled or is_widest_held
    expect_one_of(rest[0], about_wider, is_sampled)
    rest = rest[1..]
  }

  narrow = given.count(one => one.highest - one.lowest < 2 * guard)
  counted = if narrow > 0 {
    "Too narrow for the guard: {narrow} of {given.size} rows.\n"
  } else {
    ""
  }

  expect rest.join("\n") == "{counted}Zero is held at reading {fewest.zero}."

  expect_margins(margins_text, given, entries, rounding)
  doubt = if not verdict.starts_with("No shorter") {
    " A shorter table may not need this bend."
  } else if verdict.contains("zero") {
    " A shorter table without the zero may not need this bend."
  } else {
    ""
  }

  expect_bends(bends_text, model.with_guard(given, guard), entries, rounding, doubt, fewest.zero)
  (entries, guard)
}

// Each statement comes with whether it's true, and the strongest is first.
fn expect_one_of(line: Str, statements: [(Bool, Text)], is_sampled: Bool) {
  truths = statements.filter(pair => pair.0).map(pair => pair.1)
  expect if is_sampled { truths.any(truth => truth == line) } else { truths[0] == line }
}

test "all that's printed with a zero agrees with the model" (
  steps: Steps,
  rounding: Rounding,
  max_entries: Room,
  choice: u8,
  is_sampled: Bool,
) with scenarios {
  (given, zero) = around_zero(roomy_walk(steps), choice)
  held = model.fewest_by_guard(given, rounding, zero)
  fewest = Fewest { zero, overall: model.fewest_by_guard(given, rounding), held }
  input = sheet_of(given)
  beam = if is_sampled { " --beam 4" } else { "" }
  arguments = "-n {max_entries} -r {rounding.name} --zero {zero}{beam}"
  with_tool(() => {
    plain = run_command(arguments, input: input)
    most = run_command("{arguments} --guard most --sizes", input: input)
    if plain.exit_code != 0 {
      expect plain.exit_code == 1 and plain.stdout == "" and most == plain
      expect plain.stderr.starts_with("caltable: no table with zero at reading {zero} ")
      expect held.all(count => count > max_entries) or plain.stderr.contains("may do better")
      expect is_sampled or not plain.stderr.contains("may do better")
      return
    }

    _ = expect_held(plain.stdout, given, rounding, fewest, max_entries, none, is_sampled)
    (_, widest) = expect_held(most.stdout, given, rounding, fewest, max_entries, :most, is_sampled)

    (_, some(sizes_text)) = most.stdout.cut_text("  entries  guard\n") else panic("it lists sizes")
    rows = sizes_text.lines().map(numbers_in).filter(row => not row.is_empty())
    best = List
      .filled_by(max_entries, at => at + 1)
      .filter_map(
        size => held.find_last_where(count => count == size).map(guard => [size, guard].list())
      )
    expect rows.all(row => held[row[1]] <= row[0])
    expect if sizes_text.contains("may do better") { is_sampled } else { rows == best }

    for guard in 0..=widest {
      run = run_command("{arguments} --guard {guard}", input: input)
      (entries, printed) =
        expect_held(run.stdout, given, rounding, fewest, max_entries, :at_least(guard), is_sampled)
      widest_in_size = held.find_last_where(count => count <= entries.size) else panic("it fits")
      expect printed == guard
      expect is_sampled or model.keeps_guard(given, entries, rounding, widest_in_size)
    }

    if not is_sampled {
      expect run_command("{arguments} --guard {widest + 1}", input: input) == refusal(
        1,
        "no table with zero at reading {zero} that fits keeps a guard of {widest + 1}: the widest is {widest}",
      )
    }
  })
}
