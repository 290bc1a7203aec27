// The command: it reads the measurements, and prints either a table or why there's none.
import cli
import io
import system
import ./answer { answer }
import ./bands { Conflict }
import ./bends
import ./calibrate { TooLong, calibrate }
import ./demands { Demands }
import ./guards { OutOfReach }
import ./margins
import ./measurements { Measurement }
import ./options { Options }
import ./promises
import ./report
import ./rules { and_zero, holds_zero, is_good, is_narrowed, keeps_guard }
import ./sizes
import ./zero { find_zero }

const exit_no_table = 1
const exit_bad_input = 2
const exit_output_lost = 3

type NotText {}

NotText is Shown {
  fn text(self) -> LogLine { "the input isn't UTF-8" }
}

fn read_measurements(file: cli.FileOrDash?) -> List<Measurement> {
  bytes = io.reader_or_stdin(file?.path()).read_all()
  measurements.parse(bytes.utf8() else fail NotText {})
}

fn complain(exit_code: u8, message: Str) -> u8 {
  io.report(exit_code, "caltable: {system.unquoted_line(message)}")
}

fn main() -> u8 {
  // Nothing is written unless a plain run would have succeeded. The later claims don't cover this,
  // since they only say what `calibrate` is given and what follows if it fails.
  claim before io.write_stdout(_) { calibrate returned _ }

  // The only table that's shown is the one from `calibrate`, or with --sizes from `shorter_of`, or
  // with a guard from `guards.keep`.
  claim before report.table_section(shown, _, _, _) {
    last cli.read<Options> returned asked
      and if asked.sizes {
        last answer.shorter_of returned accepted and identical(shown, accepted)
      } else {
        last calibrate returned accepted and identical(shown, accepted)
      }
  }

  claim before report.guarded_table_section(shown, _, _, _, _, _) {
    last guards.keep returned kept and identical(shown, kept)
  }

  claim before calibrate(demands, rounding, max_entries, _) {
    last read_measurements returned supplied
      and last find_zero returned zero
      and demands.measurements == supplied
      and demands.zero == zero
      and demands.rows == and_zero(supplied, zero)
      and last cli.read<Options> returned asked
      and rounding == asked.rounding
      and max_entries == asked.max_entries
  }

  claim before read_measurements(file) {
    last cli.read<Options> returned asked and identical(file, asked.file)
  }

  claim before find_zero(named, used) {
    last cli.read<Options> returned asked
      and named == asked.zero
      and last read_measurements returned supplied
      and used == supplied
  }

  // What's written begins with a table that meets those measurements and holds that zero, under the
  // rounding and within the size limit that the user gave.
  claim before io.write_stdout(text) {
    last cli.read<Options> returned asked
      and last read_measurements returned supplied
      and last find_zero returned zero
      and if asked.guard is some(request) {
        last guards.keep returned kept
          and kept.lookup.rounding == asked.rounding
          and kept.lookup.entries.size <= asked.max_entries
          and keeps_guard(kept.lookup, supplied, kept.guard)
          and holds_zero(kept.lookup, zero)
          and promises.shows_guarded_table(
            text, kept.lookup, kept.guard, request, asked.max_entries, supplied, zero,
          )
      } else {
        last report.table_section(accepted, _, _, _) returned _
          and accepted.lookup.rounding == asked.rounding
          and accepted.lookup.entries.size <= asked.max_entries
          and is_good(accepted.lookup, supplied)
          and holds_zero(accepted.lookup, zero)
          and promises.shows_table(text, accepted.lookup, asked.max_entries, supplied, zero)
      }
  }

  // With --sizes, it ends with choices that are true of the same.
  claim before io.write_stdout(text) {
    last cli.read<Options> returned asked
      and last read_measurements returned supplied
      and last find_zero returned zero
      and if asked.sizes {
        last sizes.compare returned comparison
          and comparison.is_true(and_zero(supplied, zero), asked.rounding, asked.max_entries)
          and last report.sizes_section returned section
          and promises.shows_sizes(section.bytes, comparison)
          and text.ends_with(section.bytes)
      }
  }

  // Without a guard, the table is no longer than any of those choices.
  claim before report.table_section(shown, _, _, _) {
    last cli.read<Options> returned asked
      and if asked.sizes {
        last sizes.compare returned comparison
          and every choice in comparison.choices { shown.lookup.entries.size <= choice.entry_count }
      }
  }

  // The margins and the bends are those of the same table and measurements. A guard narrows the
  // measurements for the bends alone.
  claim before margins.tightest(lookup, used, _) {
    last cli.read<Options> returned asked
      and last read_measurements returned supplied
      and used == supplied
      and if asked.guard is none {
        last report.table_section(accepted, _, _, _) returned _ and lookup == accepted.lookup
      } else {
        last guards.keep returned kept and lookup == kept.lookup
      }
  }

  claim before bends.explain(lookup, used, held) {
    last cli.read<Options> returned asked
      and last find_zero returned zero
      and held == zero
      and last read_measurements returned supplied
      and if asked.guard is none {
        last report.table_section(accepted, _, _, _) returned _
          and lookup == accepted.lookup
          and used == supplied
      } else {
        last guards.keep returned kept
          and lookup == kept.lookup
          and is_narrowed(used, supplied, kept.guard)
      }
  }

  // Nothing else is printed, apart from the help.
  claim never uses Stdout except [io.write_stdout, cli.read, cli.report]
  claim io.write_stdout.calls.size <= 1

  // The user is only turned away in words that are true of their measurements and options.
  claim before complain(exit_code, message) {
    if exit_code == exit_no_table {
      last cli.read<Options> returned asked
        and last read_measurements returned supplied
        and last find_zero returned zero
        and (promises.is_true_refusal(
          message.bytes,
          and_zero(supplied, zero),
          asked.rounding,
          asked.max_entries,
          zero,
        )
          or (asked.guard is some(:at_least(guard))
            and promises.is_true_guard_refusal(
              message.bytes,
              guard,
              and_zero(supplied, zero),
              asked.rounding,
              asked.max_entries,
              zero,
            )))
    }
  }

  claim after find_zero(_, _) failed _ { result == exit_bad_input and complain called }
  claim after calibrate(_, _, _, _) failed _ { result == exit_no_table and complain called }
  claim after guards.keep(_, _, _, _, _) failed _ { result == exit_no_table and complain called }
  claim after read_measurements(_) returned _ { (result == 0) == io.write_stdout returned _ }

  options = cli.read<Options>("caltable") catch e { return cli.report(e) }
  given = read_measurements(options.file) catch e { return complain(exit_bad_input, "{e}") }
  zero = find_zero(options.zero, given) catch e { return complain(exit_bad_input, "{e}") }

  output = answer(Demands(given, zero), options) catch e {
    return complain(exit_no_table, match e {
      Conflict(conflict) => report.conflict(conflict, zero)
      TooLong(refusal) => report.too_long(refusal, options.max_entries, zero)
      OutOfReach(refusal) => report.out_of_reach(refusal, zero)
    })
  }

  io.write_stdout(output) catch e {
    return complain(exit_output_lost, "the output is incomplete: {e}")
  }

  0
}
