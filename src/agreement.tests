// Runs the real main on generated inputs, and compares all that it prints with the model.
import server/scenarios { CommandResult, run_command }
import ./guards { Request }
import ./instrument { Entry, Rounding }
import ./main { refusal, with_tool }
import ./measurements { Measurement }
import ./model
import ./printout { Printout, numbers_in }
import ./samples { Steps, around_zero, measured, roomy_walk, sheet_of, walk }

fn expect_margins(section: Str, given: [Measurement], entries: [Entry], rounding: Rounding) {
  rows = given.map(one => {
    output = model.output_at(entries, rounding, one.reading)
    margin = min(output - one.lowest, one.highest - output)
    [one.reading, one.lowest, output, one.highest, margin].list()
  })

  expect section.lines()[2..].map(numbers_in)
    == rows.sorted_by(row => (row[4], row[0])).first_items(5)
}

// `line` says why a table with these entries needs the one at `at`, to meet `needed`.
fn expect_true_cause(
  line: Str,
  needed: Measurement,
  given: [Measurement],
  entries: [Entry],
  at: Int,
  rounding: Rounding,
  doubt: Str,
) {
  if numbers_in(line) is [output] {
    expect line == "    without this entry the table gives {output}.{doubt}"
    expect output == model.output_at(entries[..at] + entries[at + 1..], rounding, needed.reading)
    expect output < needed.lowest or output > needed.highest
    return
  }

  [x0, low0, high0, x1, low1, high1, bound] = numbers_in(line) else panic("it names two more")
  left = measured(x0, low0, high0)
  right = measured(x1, low1, high1)
  expect given.has(left) and given.has(right) and x0 < entries[at].reading < x1

  // No segment gets even one step past the bound, and the middle measurement is all past it.
  past = if line.contains("gives at most") {
    expect needed.lowest > bound
    measured(needed.reading, bound + 1, needed.highest)
  } else {
    expect line.contains("gives at least") and needed.highest < bound
    measured(needed.reading, needed.lowest, bound - 1)
  }

  expect model.fewest_entries([left, past, right], rounding) != 2
}

fn expect_bends(
  section: Str,
  given: [Measurement],
  entries: [Entry],
  rounding: Rounding,
  doubt: Str,
  zero: Int?,
) {
  lines = section.lines()
  expect lines.size == max(2 * entries.size - 3, 2)
  for at in 1..entries.size - 1 {
    if zero is some(reading)
        and lines[2 * at - 1]
          == "  At {entries[at].reading}: zero is held at reading {reading}, but" {
      expect model.segment_fits(given, entries[at - 1], entries[at + 1], rounding)
      expect_true_cause(lines[2 * at], measured(reading, 0, 0), given, entries, at, rounding, doubt)
      continue
    }

    [bend, reading, lowest, highest] = numbers_in(lines[2 * at - 1]) else panic("it has four")
    needed = measured(reading, lowest, highest)
    expect bend == entries[at].reading and given.has(needed)
    expect_true_cause(lines[2 * at], needed, given, entries, at, rounding, doubt)
  }
}

// An input and its options, with the model's fewest entries for each guard. `overall` is of all
// tables, and `held` of those that hold the zero, which is all of them if there's none.
data Case {
  given: List<Measurement>,
  rounding: Rounding,
  max_entries: Int,
  is_sampled: Bool,
  zero: Int?,
  overall: List<Int>,
  held: List<Int>,
}

fn Case.new(
  given: [Measurement],
  rounding: Rounding,
  max_entries: Int,
  is_sampled: Bool,
  zero: Int? = none,
) -> Case {
  overall = model.fewest_by_guard(given, rounding)
  held = if zero is none { overall } else { model.fewest_by_guard(given, rounding, zero) }
  Case { given, rounding, max_entries, is_sampled, zero, overall, held }
}

fn Case.arguments(self) -> Text {
  beam = if @is_sampled { " --beam 4" } else { "" }
  zero = if @zero is some(reading) { " --zero {reading}" } else { "" }
  "-n {@max_entries} -r {@rounding.name}{beam}{zero}"
}

// Something that a line may say, and whether the model finds it true.
data Statement { is_true: Bool, text: Text }

fn only_if(is_true: Bool, text: Str) -> Statement { Statement { is_true, text } }

// What may be said of shorter tables, strongest first. `bound` is the size that the line names.
fn Case.about_shorter(self, size: Int, guard: Int?, bound: Int) -> List<Statement> {
  is_shortest = size == @overall[guard else 0]
  is_shortest_held = @zero is not none and size == @held[guard else 0]
  if guard is some(kept) {
    return [
      only_if(is_shortest, "No shorter table keeps a guard of {kept}."),
      only_if(is_shortest_held, "No shorter table holds the zero and keeps a guard of {kept}."),
      only_if(@is_sampled, "A shorter table may keep a guard of {kept}."),
    ]
  }

  may_doubt = @is_sampled and bound < size
  doubt = "A larger --beam may find a shorter table. None"
  [
    only_if(is_shortest, "No shorter table exists."),
    only_if(is_shortest_held, "No shorter table holds the zero."),
    only_if(may_doubt and bound <= @overall[0], "{doubt} has fewer than {bound} entries."),
    only_if(
      may_doubt and @zero is not none and bound <= @held[0],
      "{doubt} that holds the zero has fewer than {bound} entries.",
    ),
  ]
}

// What may be said of wider guards, strongest first.
fn Case.about_wider(self, guard: Int) -> List<Statement> {
  is_widest = @overall[guard + 1..].all(count => count > @max_entries)
  is_widest_held = @zero is not none and @held[guard + 1..].all(count => count > @max_entries)
  [
    only_if(is_widest, "No wider guard fits."),
    only_if(is_widest_held, "No table that fits holds the zero and keeps a wider guard."),
    only_if(@is_sampled, "A wider guard may fit."),
  ]
}

// A full search makes the strongest statement that's true. A sampled one makes a true one.
fn Case.expect_one_of(self, line: Str, statements: [Statement]) {
  truths = statements.filter(one => one.is_true).map(one => one.text)
  expect if @is_sampled { truths.any(truth => truth == line) } else { truths[0] == line }
}

fn Case.expect_statements(self, printout: Printout, request: Request?, guard: Int) {
  size = printout.entries.size
  verdict = printout.statements[0]
  bound = numbers_in(verdict).first() else size
  @expect_one_of(verdict, @about_shorter(size, request.map(_ => guard), bound))

  var rest = printout.statements[1..]
  if request is some(:most) {
    @expect_one_of(rest[0], @about_wider(guard))
    rest = rest[1..]
  }

  var expected = List<Text>()
  narrow = @given.count(one => one.highest - one.lowest < 2 * guard)
  if narrow > 0 {
    expected.push("Too narrow for the guard: {narrow} of {@given.size} rows.")
  }

  if @zero is some(reading) { expected.push("Zero is held at reading {reading}.") }
  expect rest == expected
}

fn doubt_after(verdict: Str) -> Str {
  if not verdict.starts_with("No shorter") {
    " A shorter table may not need this bend."
  } else if verdict.contains("zero") {
    " A shorter table without the zero may not need this bend."
  } else {
    ""
  }
}

fn Case.expect_sizes(self, section: Str) {
  (_, some(listing)) = section.cut_text("  entries  guard\n") else panic("it lists sizes")
  rows = listing.lines().map(numbers_in).filter(row => not row.is_empty())
  best = List
    .filled_by(@max_entries, at => at + 1)
    .filter_map(
      size => @held.find_last_where(count => count == size).map(guard => [size, guard].list())
    )
  expect rows.all(row => @held[row[1]] <= row[0])
  expect if listing.contains("may do better") { @is_sampled } else { rows == best }
}

// Expects a table, and checks all that's printed with it. Returns its guard, or 0 with no request.
fn Case.expect_table(self, run: CommandResult, request: Request?, has_sizes: Bool = false) -> Int {
  expect run.exit_code == 0 and run.stderr == ""
  printout = Printout(run.stdout)
  entries = printout.entries
  verdict = printout.statements[0]
  guard = if request is none { 0 } else { numbers_in(verdict)[0] }
  expect entries.size <= @max_entries and model.is_good_table(@given, entries, @rounding)
  expect model.keeps_guard(@given, entries, @rounding, guard)
  if @zero is some(reading) { expect model.output_at(entries, @rounding, reading) == 0 }
  if request is some(:at_least(asked)) {
    widest_in_size = @held.find_last_where(count => count <= entries.size) else panic("it fits")
    expect guard == asked
    expect @is_sampled or model.keeps_guard(@given, entries, @rounding, widest_in_size)
  }

  @expect_statements(printout, request, guard)
  expect_margins(printout.margins_section, @given, entries, @rounding)

  heading = if request is none { "Bends\n" } else { "Bends (intervals narrowed by the guard)\n" }
  narrowed = model.with_guard(@given, guard)
  expect printout.bends_section.starts_with(heading)
  expect_bends(printout.bends_section, narrowed, entries, @rounding, doubt_after(verdict), @zero)

  expect (printout.sizes_section is not none) == has_sizes
  if printout.sizes_section is some(section) { @expect_sizes(section) }
  guard
}

test "all that's printed with a table agrees with the model" (
  steps: Steps,
  rounding: Rounding,
  is_sampled: Bool,
) with scenarios {
  once = walk(steps).reversed()
  given = once + [measured(once[0].reading, once[0].lowest - 1, once[0].highest + 2)]
  case = Case(given, rounding, 10, is_sampled)
  with_tool(() => {
    run = run_command(case.arguments(), input: sheet_of(given))
    if case.overall.is_empty() {
      [x0, low0, high0, x1, low1, high1] = numbers_in(run.stderr) else panic("it names two")
      expect run.exit_code == 1 and run.stdout == "" and x0 <= x1 and low0 > high1
      expect given.has(measured(x0, low0, high0)) and given.has(measured(x1, low1, high1))
      return
    }

    _ = case.expect_table(run, none)
  })
}

type Room = Int where 2 <= it <= 7

test "all that's printed with a guard agrees with the model" (
  steps: Steps,
  rounding: Rounding,
  max_entries: Room,
  is_sampled: Bool,
) with scenarios {
  case = Case(roomy_walk(steps), rounding, max_entries, is_sampled)
  input = sheet_of(case.given)
  arguments = case.arguments()
  with_tool(() => {
    plain = run_command(arguments, input: input)
    most = run_command("{arguments} --guard most", input: input)
    if plain.exit_code != 0 {
      expect most == plain
      return
    }

    widest = case.expect_table(most, :most)
    for guard in 0..=case.overall.size {
      run = run_command("{arguments} --guard {guard}", input: input)
      if guard <= widest or run.exit_code == 0 {
        _ = case.expect_table(run, :at_least(guard))
        continue
      }

      message = if most.stdout.contains("No wider guard fits.") {
        "no table that fits keeps a guard of {guard}: the widest is {widest}"
      } else {
        "no table was found that fits and keeps a guard of {guard}: the widest found is {widest}"
      }

      expect run == refusal(1, message)
    }
  })
}

test "all that's printed with a zero agrees with the model" (
  steps: Steps,
  rounding: Rounding,
  max_entries: Room,
  choice: u8,
  is_sampled: Bool,
) with scenarios {
  (given, zero) = around_zero(roomy_walk(steps), choice)
  case = Case(given, rounding, max_entries, is_sampled, zero)
  input = sheet_of(given)
  arguments = case.arguments()
  with_tool(() => {
    plain = run_command(arguments, input: input)
    most = run_command("{arguments} --guard most --sizes", input: input)
    if plain.exit_code != 0 {
      expect plain.exit_code == 1 and plain.stdout == "" and most == plain
      expect plain.stderr.starts_with("caltable: no table with zero at reading {zero} ")
      expect case.held.all(count => count > max_entries) or plain.stderr.contains("may do better")
      expect is_sampled or not plain.stderr.contains("may do better")
      return
    }

    _ = case.expect_table(plain, none)
    widest = case.expect_table(most, :most, has_sizes: true)
    for guard in 0..=widest {
      run = run_command("{arguments} --guard {guard}", input: input)
      _ = case.expect_table(run, :at_least(guard))
    }

    if not is_sampled {
      expect run_command("{arguments} --guard {widest + 1}", input: input) == refusal(
        1,
        "no table with zero at reading {zero} that fits keeps a guard of {widest + 1}: the widest is {widest}",
      )
    }
  })
}
