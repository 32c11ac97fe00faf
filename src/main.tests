// These tests run the real main on a simulated machine. This file has the helpers for that, and the
// tests of the options. main_tests/ has the rest, by subject.
import server/scenarios { CommandResult, read_file, run_command, write_file }
import ./input/list_file
import ./simulation { Source }

pub fn on_empty_disk(scene: fn()) { scenarios.run(main, autostart: false, scene) }

pub const four_flights = "destination,price\nBaku,100\nOslo,110.50\nRome,900\nLima,950\n"
pub const three_hotels = "destination,price\nOslo,10.25\nBaku,50\nRome,900\n"
pub const two_flights = "destination,price\nBaku,100\nOslo,110.50\n"
pub const two_hotels = "destination,price\nOslo,10.25\nBaku,50\n"

pub fn with_lists(scene: fn()) {
  files: [(Str, [u8])] = [("flights.csv", four_flights), ("hotels.csv", three_hotels)]
  scenarios.run(main, autostart: false, files: files, scene)
}

// Every message takes 10ms, so that the times can be worked out by hand.
pub fn trips(options: Str) -> CommandResult {
  run_command("flights.csv hotels.csv --max-delay 10ms {options}")
}

// Runs a search at each of these times on one list.
pub fn search_one_list(text: Str, starts: Str) -> CommandResult {
  write_file("flights.csv", text)
  run_command("flights.csv --min-delay 10ms --max-delay 10ms {starts}")
}

pub fn airline_trips(options: Str) -> CommandResult {
  run_command("ryanair.csv wizz.csv hotels.csv --max-delay 10ms {options}")
}

pub fn refusal(message: Str) -> CommandResult {
  CommandResult { exit_code: 2, stderr: "trips: {message}\n" }
}

// What the command should print for this setup, without its options having been read.
fn simulated(setup: Setup) -> Text {
  names: List<Text> = ["flights", "hotels"]
  var sources = List<Source>()
  for name in names {
    text = read_file("{name}.csv") else panic("the scene has both lists")
    sources.push(Source { feed: list_file.parse(text) })
  }

  simulate_searches(sources, setup).map(run => report(run, names)).join("\n")
}

test "with no options, one search ranks ten trips in 5s, on a network that only delays"
    with scenarios {
  on_empty_disk(() => {
    rows = List.filled_by(11, place => "d{place},{place}\n").join("")
    for name in ["flights", "hotels"] { write_file("{name}.csv", "destination,price\n{rows}") }

    usual = Setup {
      starts: [0s],
      terms: Terms { top: 10, deadline: 5s, retry: 150ms },
      conditions: Conditions { min_delay: 10ms, max_delay: 50ms },
    }

    expect run_command("flights.csv hotels.csv").stdout == simulated(usual)
    expect run_command("flights.csv hotels.csv --loss 100").stdout
      == simulated(Setup { ..usual, conditions: Conditions { ..usual.conditions, loss: 100 } })
  })
}

test "each option reaches the simulation as it was given" with scenarios {
  with_lists(() => {
    for seed in -2..3 {
      search = "--top 1 --at 7ms --at 3ms --deadline 400ms --retry 45ms"
      network = "--loss 35 --repeat 60 --min-delay 4ms --max-delay 33ms --seed={seed}"
      expect run_command("flights.csv hotels.csv {search} {network}").stdout == simulated(Setup {
        starts: [7ms, 3ms],
        terms: Terms { top: 1, deadline: 400ms, retry: 45ms },
        conditions: Conditions { loss: 35, repeat: 60, min_delay: 4ms, max_delay: 33ms, seed },
      })
    }
  })
}

test "with --repeat, requests arrive twice and are answered twice" with scenarios {
  with_lists(() => {
    expect trips("--top 2 --repeat 100").stdout.lines().last()
      == "Traveled: 8 entries of 7 listed, and 0 lookups, in 6 messages"
  })
}

test "the same --seed gives the same run, and others give other runs" with scenarios {
  with_lists(() => {
    runs = List.filled_by(6, turn => run_command("flights.csv hotels.csv --seed {turn / 2}").stdout)
    expect runs[0] == runs[1] and runs[2] == runs[3] and runs[4] == runs[5]
    expect Set.of(runs).size == 3
  })
}

test "nodes whose files have the same name go by their paths" with scenarios {
  on_empty_disk(() => {
    write_file("air/prices.csv", two_flights)
    write_file("inn/prices.csv", two_hotels)
    expect run_command("air/prices.csv inn/prices.csv --repeat 100 --max-delay 10ms")
      == CommandResult {
        stdout: """
          Search at 0s: certain, after 20ms
              destination  air/prices.csv  inn/prices.csv   total
          1.  Oslo                 110.50           10.25  120.75
          2.  Baku                 100.00           50.00  150.00
          Prices: air/prices.csv as of 0s, inn/prices.csv as of 0s
          Traveled: 8 entries of 4 listed, and 0 lookups, in 6 messages

          """,
      }
  })
}

test "bad input is refused" with scenarios {
  with_lists(() => {
    expect trips("cars.csv") == refusal("cars.csv: no such file or folder")
    expect trips("hotels.csv") == refusal("hotels.csv is given twice")
    expect trips("./hotels.csv") == refusal("./hotels.csv is given twice")
    expect trips("--silent cars") == refusal("--silent cars: the nodes are flights, hotels")
    for options in ["--top 0", "--loss 101", "--retry 0s", "--deadline=-1s", "--min-delay 11ms"] {
      expect trips(options).exit_code == 2
    }

    expect run_command("").exit_code == 2
    write_file("hotels.csv", "destination,price\nOslo,-1\n")
    expect trips("") == refusal("hotels.csv: line 2: a price can't be negative")
  })
}

test "a search that would outlast the simulated clock is refused" with scenarios {
  with_lists(() => {
    expect trips("--at 0s --at 320255973h --deadline 2h --loss 100").exit_code == 2
    expect trips("--at 320255973h --deadline 30m --loss 100").stdout.contains("the 1800s deadline")
  })
}
