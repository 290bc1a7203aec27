// Chooses the table that's printed, and puts the report on it together.
import ./bends
import ./calibrate { Calibration, calibrate, finish }
import ./demands { Demands }
import ./effort { Beam }
import ./guards { Guarded, Request }
import ./instrument { Table }
import ./margins
import ./options { Options }
import ./promises
import ./report
import ./rules { is_good, keeps_guard, needs_entries }
import ./scopes
import ./search { Settings }
import ./sizes { Comparison }
import ./trials { Offer }
import ./zero { is_just_a_row }

// A table, with the two sections whose words depend on whether it has a guard.
data Described { lookup: Table, table_section: Text, bends_section: Text }

// Returns all that's to be printed, or fails with the reason that there's no table.
pub fn answer(demands: Demands, options: Options) -> Text {
  plain = calibrate(demands, options.rounding, options.max_entries, options.beam)
  (described, comparison) = if options.guard is some(request) {
    // The guard comes first, so that a refusal doesn't wait for the sizes.
    kept = guards.keep(request, plain, demands, options.max_entries, options.beam)
    proof is_just_a_row(kept.lookup, demands.measurements, demands.zero, kept.guard)
    (describe_guarded(kept, request, demands, options), sizes_if_asked(plain, demands, options))
  } else {
    offered = sizes_if_asked(plain, demands, options)
    shown = if offered?.shortest is some(first) {
      shorter_of(plain, first, demands, options.beam)
    } else {
      plain
    }

    proof is_just_a_row(shown.lookup, demands.measurements, demands.zero, 0)
    (describe_plain(shown, demands, options), offered)
  }

  spec table_text = described.table_section
  tightest = margins.tightest(described.lookup, demands.measurements, options.margin_count)
  var sections: List<Text> = [
    described.table_section,
    report.margins_section(tightest),
    described.bends_section,
  ]
  if comparison is some(offered) { sections.push(report.sizes_section(offered)) }

  output = sections.join("\n")
  proof more_may_follow(table_text.bytes, output.bytes, demands, options.max_entries)
  output
}

fn sizes_if_asked(plain: Calibration, demands: Demands, options: Options) -> Comparison? {
  proved require needs_entries(demands.rows, plain.lookup.rounding, plain.lower_bound)

  if options.sizes {
    sizes.compare(plain, demands, options.max_entries, options.beam)
  } else {
    none
  }
}

// After a sampled search, the first of the sizes can be shorter than the plain table. Its table is
// printed then, so that the list never offers a shorter one than the user was given.
fn shorter_of(plain: Calibration, first: Offer, demands: Demands, beam: Beam?) -> Calibration {
  claim result.lower_bound == plain.lower_bound and result.lookup.rounding == plain.lookup.rounding
  claim result.lookup.entries.size <= plain.lookup.entries.size
  claim if is_good(plain.lookup, demands.rows) { is_good(result.lookup, demands.rows) }
  claim result.lookup.entries.size <= max(first.entries.size, 1)

  if first.entries.size >= plain.lookup.entries.size { return plain }
  settings = Settings { rounding: plain.lookup.rounding, beam }
  Calibration { ..plain, lookup: finish(first.entries, first.guard, demands, settings) }
}

fn describe_plain(shown: Calibration, demands: Demands, options: Options) -> Described {
  proved require is_good(shown.lookup, demands.measurements)
  proved require needs_entries(demands.rows, shown.lookup.rounding, shown.lower_bound)
  claim promises.shows_table(
    result.table_section.bytes, shown.lookup, options.max_entries, demands.measurements,
    demands.zero,
  )

  scope = scopes.of_plain(shown, demands, options.beam)
  table_section = report.table_section(shown, options.max_entries, demands.zero, scope)
  found = bends.explain(shown.lookup, demands.measurements, demands.zero)
  bends_section = report.bends_section(found, shown.is_shortest(), scope)
  Described { lookup: shown.lookup, table_section, bends_section }
}

fn describe_guarded(
  kept: Guarded,
  request: Request,
  demands: Demands,
  options: Options,
) -> Described {
  proved require keeps_guard(kept.lookup, demands.measurements, kept.guard)
  proved require kept.is_true(demands.rows, options.max_entries) and request.allows(kept.guard)
  claim promises.shows_guarded_table(
    result.table_section.bytes, kept.lookup, kept.guard, request, options.max_entries,
    demands.measurements, demands.zero,
  )

  given = demands.measurements
  scope = scopes.of_guarded(kept, request, demands, options.max_entries, options.beam)
  table_section =
    report.guarded_table_section(kept, request, given, options.max_entries, demands.zero, scope)
  found = bends.explain(kept.lookup, margins.narrowed_by(given, kept.guard), demands.zero)
  bends_section = report.guarded_bends_section(found, kept.is_shortest, scope.shorter)
  Described { lookup: kept.lookup, table_section, bends_section }
}

// What's true of the table's section is true of any output that begins with it.
proof fn more_may_follow(section: [u8], output: [u8], demands: Demands, max_entries: Int) {
  require section.is_prefix_of(output)
  claim every lookup: Table {
    if promises.shows_table(section, lookup, max_entries, demands.measurements, demands.zero) {
      promises.shows_table(output, lookup, max_entries, demands.measurements, demands.zero)
    }
  }

  claim every lookup: Table, guard: Int, request: Request {
    if promises.shows_guarded_table(
      section, lookup, guard, request, max_entries, demands.measurements, demands.zero,
    ) {
      promises.shows_guarded_table(
        output, lookup, guard, request, max_entries, demands.measurements, demands.zero,
      )
    }
  }
}
