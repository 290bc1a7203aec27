// The command line. The comments on `Options` and its fields are the text of --help.
import cli
import ./calibrate { EntryLimit }
import ./effort { Beam }
import ./guards
import ./instrument { Rounding }
import ./zero { WholeNumber }

pub type MarginCount = Int where it >= 1

// Prints a short lookup table whose output is inside every measured tolerance, and never falls.
pub data Options {
  // CSV with the columns reading, lowest and highest (default: standard input)
  file: cli.FileOrDash?,
  max_entries: EntryLimit,  // how many entries the instrument has room for
  rounding: Rounding,  // how the instrument rounds between entries
  margin_count: MarginCount = 5,  // how many of the tightest margins to show
  beam: Beam?,  // the most corners to try for each entry (default: by the number of readings)
  guard: guards.Request?,  // keep a margin of G at every row, or the widest that fits if G is most
  sizes: Bool,  // list the widest guard that each size of table buys
  zero: WholeNumber?,  // give exactly 0 at R, the reading of the empty pan
}

pub Options is cli.Cli {
  file as "FILE",
  max_entries as "-n --max-entries N",
  rounding as "-r --rounding",
  margin_count as "--margins N",
  beam as "--beam N",
  guard as "--guard G",
  zero as "--zero R"
}
