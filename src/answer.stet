// Chooses the table that's printed, and puts the report on it together.
import ./bends
import ./calibrate { Calibration, calibrate, finish }
import ./demands { Demands }
import ./effort { Beam }
import ./guards { Request }
import ./instrument { Table }
import ./margins
import ./options { Options }
import ./report
import ./rules { is_good }
import ./scopes
import ./search { Settings }
import ./sizes { Comparison }
import ./trials { Offer }
import ./zero { is_just_a_row }

// A table, with the two sections whose words depend on how it was chosen, and any sizes to list.
data Chosen { lookup: Table, table_section: Text, bends_section: Text, comparison: Comparison? }

// Returns all that's to be printed, or fails with the reason that there's no table.
pub fn answer(demands: Demands, options: Options) -> Text {
  plain = calibrate(demands, options.rounding, options.max_entries, options.beam)
  chosen = if options.guard is some(request) {
    choose_guarded(request, plain, demands, options)
  } else {
    choose_plain(plain, demands, options)
  }

  tightest = margins.tightest(chosen.lookup, demands.measurements, options.margin_count)
  var sections: List<Text> = [
    chosen.table_section,
    report.margins_section(tightest),
    chosen.bends_section,
  ]
  spec table_text = sections[0]
  if chosen.comparison is some(offered) { sections.push(report.sizes_section(offered)) }

  output = sections.join("\n")
  prove table_text.bytes.is_prefix_of(output.bytes)
  output
}

fn choose_plain(plain: Calibration, demands: Demands, options: Options) -> Chosen {
  comparison = sizes_if_asked(plain, demands, options)
  shown = if comparison is some(offered) {
    shorter_of(plain, offered.shortest, demands, options.beam)
  } else {
    plain
  }

  proof is_just_a_row(shown.lookup, demands.measurements, demands.zero, 0)
  scope = scopes.of_plain(shown, demands, options.beam)
  table_section = report.table_section(shown, options.max_entries, demands.zero, scope)
  found = bends.explain(shown.lookup, demands.measurements, demands.zero)
  bends_section = report.bends_section(found, shown.is_shortest(), scope)
  Chosen { lookup: shown.lookup, table_section, bends_section, comparison }
}

fn choose_guarded(
  request: Request,
  plain: Calibration,
  demands: Demands,
  options: Options,
) -> Chosen {
  // The guard comes first, so that a refusal doesn't wait for the sizes.
  kept = guards.keep(request, plain, demands, options.max_entries, options.beam)
  comparison = sizes_if_asked(plain, demands, options)

  given = demands.measurements
  proof is_just_a_row(kept.lookup, given, demands.zero, kept.guard)
  scope = scopes.of_guarded(kept, request, demands, options.max_entries, options.beam)
  table_section =
    report.guarded_table_section(kept, request, given, options.max_entries, demands.zero, scope)
  found = bends.explain(kept.lookup, margins.narrowed_by(given, kept.guard), demands.zero)
  bends_section = report.guarded_bends_section(found, kept.is_shortest, scope.shorter)
  Chosen { lookup: kept.lookup, table_section, bends_section, comparison }
}

fn sizes_if_asked(plain: Calibration, demands: Demands, options: Options) -> Comparison? {
  if options.sizes {
    sizes.compare(plain, demands, options.max_entries, options.beam)
  } else {
    none
  }
}

// After a sampled search, the first of the sizes can be shorter than the plain table. Its table is
// printed then, so that the list never offers a shorter one than the user was given.
fn shorter_of(plain: Calibration, first: Offer, demands: Demands, beam: Beam?) -> Calibration {
  claim result.lower_bound == plain.lower_bound and result.lookup.rounding == plain.lookup.rounding
  claim result.lookup.entries.size <= plain.lookup.entries.size
  claim if is_good(plain.lookup, demands.rows) { is_good(result.lookup, demands.rows) }
  claim result.lookup.entries.size <= max(first.entries.size, 1)

  if first.entries.size >= plain.lookup.entries.size { return plain }
  settings = Settings { rounding: plain.lookup.rounding, beam }
  Calibration { ..plain, lookup: finish(first.entries, first.guard, demands, settings) }
}
