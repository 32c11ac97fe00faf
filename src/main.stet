// The command: it reads the price lists, runs the searches on a simulated network, and prints them.
import cli
import io
import system
import ./cutoff { Top }
import ./input/node_names { node_names }
import ./input/part_option { read_named_parts }
import ./input/sources { read_sources }
import ./input/voucher_option { read_only_voucher }
import ./network { Conditions, Elapsed, Percent }
import ./parts { Part }
import ./report { report }
import ./search { Patience, Terms, fits_the_clock }
import ./simulation { Setup, simulate_searches }
import ./voucher { Voucher }

type Files = List<cli.File> where it.size > 0

// Finds the cheapest trips. Each LIST is one node's prices, as CSV with the columns destination and
// price, and as_of for a price that changes. Exits with 0 if every ranking is certain, and 1 if
// not.
data Options {
  lists: Files,
  top: Top = 10,              // how many destinations to rank
  part: List<Text>,           // nodes that sell the same part, such as flights=ryanair,wizz
  voucher: Text?,             // an amount off and its minimum spend, such as 50@200
  at: List<Elapsed>,          // start a search at this time, in place of one at 0s
  deadline: Elapsed = 5s,     // how long a search may take, in simulated time
  retry: Patience = 150ms,    // how long to wait for a reply before asking again
  silent: List<Text>,         // a node that never answers, such as hotels for hotels.csv
  loss: Percent = 0,          // the share of messages that are lost
  repeat: Percent = 0,        // the share of messages that arrive twice
  min_delay: Elapsed = 10ms,  // the least time that a message takes
  max_delay: Elapsed = 50ms,  // the most time that a message takes
  seed: Int = 0,              // picks which messages are late, repeated or lost
}
  where min_delay <= max_delay, "--min-delay is above --max-delay",
    at.all(start => fits_the_clock(start, deadline)), "--at plus --deadline is too far off"

Options is cli.Cli {
  lists as "LIST",
  part as "--part NAME=NODES",
  voucher as "--voucher OFF@MIN",
  silent as "--silent NODE",
  loss as "--loss PERCENT",
  repeat as "--repeat PERCENT"
}

fn Options.setup(self, named_parts: [Part], voucher: Voucher?) -> Setup {
  Setup {
    starts: if @at.is_empty() { [0s] } else { @at },
    terms: Terms { top: @top, deadline: @deadline, retry: @retry, named_parts, voucher },
    conditions: Conditions {
      loss: @loss,
      repeat: @repeat,
      min_delay: @min_delay,
      max_delay: @max_delay,
      seed: @seed,
    },
  }
}

fn main() -> u8 {
  options = cli.read<Options>("trips") catch e { return cli.report(e) }
  names = node_names(options.lists.map(file => "{file}"))
  (sources, named_parts, voucher) = (
    read_sources(options.lists, names, options.silent),
    read_named_parts(options.part, names),
    read_only_voucher(options.voucher),
  ) catch e {
    return io.report(2, "trips: {system.unquoted_line(e.message)}")
  }

  runs = simulate_searches(sources, options.setup(named_parts, voucher))
  io.write_stdout(runs.map(run => report(run, names)).join("\n")) catch e {
    return io.report(3, "trips: the output is incomplete: {e}")
  }

  if runs.all(run => run.outcome().ranking.is_certain) { 0 } else { 1 }
}
