// The command: it reads the price lists, runs the searches on a simulated network, and prints them.
import cli
import io
import printf
import system
import unicode
import ./amount { parse_amount }
import ./cutoff { Top }
import ./list_file
import ./network { Conditions, Elapsed, Percent }
import ./parts { Part, all_parts }
import ./price_list { Cents }
import ./report { report }
import ./search { Patience, Terms, fits_the_clock }
import ./simulation { Setup, Source, simulate_searches }
import ./voucher { Voucher }

type Files = List<cli.File> where it.size > 0

// Finds the cheapest trips. Each LIST is one node's prices, as CSV with the columns destination and
// price, and as_of for a price that changes. Exits with 0 if every ranking is certain, and 1 if
// not.
data Options {
  lists: Files,
  top: Top = 10,              // how many destinations to rank
  part: List<Text>,           // nodes that sell the same part, such as flights=ryanair,wizz
  voucher: Text?,             // an amount off and its minimum spend, such as 50@200
  at: List<Elapsed>,          // start a search at this time, in place of one at 0s
  deadline: Elapsed = 5s,     // how long a search may take, in simulated time
  retry: Patience = 150ms,    // how long to wait for a reply before asking again
  silent: List<Text>,         // a node that never answers, such as hotels for hotels.csv
  loss: Percent = 0,          // the share of messages that are lost
  repeat: Percent = 0,        // the share of messages that arrive twice
  min_delay: Elapsed = 10ms,  // the least time that a message takes
  max_delay: Elapsed = 50ms,  // the most time that a message takes
  seed: Int = 0,              // picks which messages are late, repeated or lost
}
  where min_delay <= max_delay, "--min-delay is above --max-delay",
    at.all(start => fits_the_clock(start, deadline)), "--at plus --deadline is too far off"

Options is cli.Cli {
  lists as "LIST",
  part as "--part NAME=NODES",
  voucher as "--voucher OFF@MIN",
  silent as "--silent NODE",
  loss as "--loss PERCENT",
  repeat as "--repeat PERCENT"
}

type BadInput { message: Text }

fn Options.setup(self, named_parts: [Part], voucher: Voucher?) -> Setup {
  Setup {
    starts: if @at.is_empty() { [0s] } else { @at },
    terms: Terms { top: @top, deadline: @deadline, retry: @retry, named_parts, voucher },
    conditions: Conditions {
      loss: @loss,
      repeat: @repeat,
      min_delay: @min_delay,
      max_delay: @max_delay,
      seed: @seed,
    },
  }
}

fn stem(path: Str) -> Str {
  (whole, name) = path.cut_last('/')
  (name else whole).trim_suffix(".csv")
}

// A node is named after its file, or after the whole path if that's needed to tell two apart.
fn node_names(paths: [Text]) -> List<Text> {
  paths.map(path => {
    is_unique = paths.count(other => stem(other) == stem(path) or other == stem(path)) == 1
    printf.replace_control_chars(if is_unique { stem(path) } else { path })
  })
}

// Two spellings of a path, or a link, can name one file.
fn is_among(file: cli.File, others: [cli.File]) -> Bool {
  others.any(other => io.is_same_file(file.path(), other.path())) catch e {
    fail BadInput { message: e.unquoted() }
  }
}

// Reads one `--part`, such as flights=ryanair,wizz.
fn read_part(option: Str, names: [Text], earlier: [Part]) -> Part {
  (name, rest) = option.cut('=')
  listed = rest else ""
  if name.is_blank() {
    fail BadInput { message: "--part {option}: the part has no name" }
  }

  if listed.is_empty() {
    fail BadInput { message: "--part {option}: the part has no nodes" }
  }

  var sellers = List<Size>()
  for seller in listed.split(',') {
    if not names.has(seller) {
      fail BadInput {
        message: "--part {option}: there's no node \"{seller}\", only {names.join(", ")}",
      }
    }

    for node, node_name in names {
      if node_name != seller { continue }
      if sellers.has(node) or earlier.any(part => part.sellers.has(node)) {
        fail BadInput { message: "--part {option}: {seller} is given twice" }
      }

      sellers.push(node)
    }
  }

  Part { name: printf.replace_control_chars(name), sellers }
}

fn read_named_parts(options: [Text], names: [Text]) -> List<Part> {
  var named = List<Part>()
  for option in options { named.push(read_part(option, names, named)) }

  headings = all_parts(named, names.size).map(part => part.heading(names))
  for name in named.map(part => part.heading(names)) {
    if headings.count(heading => heading == name) > 1 {
      fail BadInput { message: "--part: two parts are named {name}" }
    }
  }

  named
}

// Reads a `--voucher`, such as 50@200.
fn read_voucher(option: Str) -> Voucher {
  (before, some(after)) = option.cut('@') else fail BadInput {
    message: "--voucher {option}: give the amount off and the minimum spend, as in 50@200",
  }

  (off, minimum) = (read_amount(before, option), read_amount(after, option))
  if off == 0 {
    fail BadInput { message: "--voucher {option}: the amount off is 0" }
  }

  if off > minimum {
    fail BadInput { message: "--voucher {option}: the amount off is above the minimum spend" }
  }

  Voucher { off, minimum }
}

fn read_amount(text: Str, option: Str) -> Cents {
  parse_amount(unicode.trim(text)) catch mistake {
    fail BadInput { message: "--voucher {option}: {mistake.message}" }
  }
}

// cli keeps just the last of a repeated option, and if it were a List, --help would say that it can
// be repeated. So they're counted here.
fn read_only_voucher(options: Options) -> Voucher? {
  args = Env.args()
  before_operands = args[..args.find_where(arg => arg == "--") else args.size]
  if before_operands.count(arg => arg.cut('=').0 == "--voucher") > 1 {
    fail BadInput { message: "--voucher is given more than once" }
  }

  read_voucher(try options.voucher)
}

fn read_sources(options: Options, names: [Text]) -> List<Source> {
  for name in options.silent {
    if not names.has(name) {
      fail BadInput { message: "--silent {name}: the nodes are {names.join(", ")}" }
    }
  }

  var sources = List<Source>()
  for node, file in options.lists {
    text = io.read_text(file.path()) catch e { fail BadInput { message: e.unquoted() } }

    // Its prices would be added twice.
    if is_among(file, options.lists[..node]) { fail BadInput { message: "{file} is given twice" } }
    feed = list_file.parse(text) catch e { fail BadInput { message: "{file}: {e}" } }
    sources.push(Source { feed, is_silent: options.silent.has(names[node]) })
  }

  sources
}

fn main() -> u8 {
  options = cli.read<Options>("trips") catch e { return cli.report(e) }
  names = node_names(options.lists.map(file => "{file}"))
  (sources, named_parts, voucher) = (
    read_sources(options, names),
    read_named_parts(options.part, names),
    read_only_voucher(options),
  ) catch e {
    return io.report(2, "trips: {system.unquoted_line(e.message)}")
  }

  runs = simulate_searches(sources, options.setup(named_parts, voucher))
  io.write_stdout(runs.map(run => report(run, names)).join("\n")) catch e {
    return io.report(3, "trips: the output is incomplete: {e}")
  }

  if runs.all(run => run.outcome().ranking.is_certain) { 0 } else { 1 }
}
