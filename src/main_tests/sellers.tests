// Sellers that compete for a part, and `--part`.
import server/scenarios { CommandResult, run_command, write_file }
import ../main { airline_trips, on_empty_disk, refusal }

fn write_two_airlines() {
  write_file(
    "ryanair.csv",
    "destination,price\nGdansk,36.99\nPorto,58.99\nRiga,45.00\nMalta,19.99\n",
  )
  write_file("wizz.csv", "destination,price\nGdansk,29.99\nRiga,45.00\nTirana,41.50\nPorto,61.00\n")
  write_file(
    "hotels.csv",
    "destination,price\nGdansk,107.50\nPorto,108.50\nRiga,130.00\nTirana,133.50\nZurich,90.00\n",
  )
}

test "a part costs its cheapest offer, and the table names the seller" with scenarios {
  on_empty_disk(() => {
    write_two_airlines()
    expect airline_trips("--part flights=ryanair,wizz") == CommandResult {
      stdout: """
        Search at 0s: certain, after 20ms
            destination  flights  from     hotels   total
        1.  Gdansk         29.99  wizz     107.50  137.49
        2.  Porto          58.99  ryanair  108.50  167.49
        3.  Riga           45.00  ryanair  130.00  175.00
        4.  Tirana         41.50  wizz     133.50  175.00
        Prices: ryanair as of 0s, wizz as of 0s, hotels as of 0s
        Traveled: 13 entries of 13 listed, and 0 lookups, in 6 messages

        """,
    }
  })
}

test "parts are in the order of their lists, and ties in the order of --part" with scenarios {
  on_empty_disk(() => {
    write_file("inns.csv", "destination,price\nOslo,80.00\nRome,70.00\n")
    write_file("ryanair.csv", "destination,price\nOslo,30.00\nBaku,20.00\n")
    write_file("lodges.csv", "destination,price\nOslo,80.00\nBaku,95.00\n")
    write_file("wizz.csv", "destination,price\nRome,45.00\nOslo,30.00\n")
    options = "--part flights=wizz,ryanair --part rooms=inns,lodges --top 2 --max-delay 10ms"
    expect run_command("inns.csv ryanair.csv lodges.csv wizz.csv {options}") == CommandResult {
      stdout: """
        Search at 0s: certain, after 20ms
            destination  rooms  from    flights  from      total
        1.  Oslo         80.00  inns      30.00  wizz     110.00
        2.  Baku         95.00  lodges    20.00  ryanair  115.00
        Prices: inns as of 0s, ryanair as of 0s, lodges as of 0s, wizz as of 0s
        Traveled: 8 entries of 8 listed, and 0 lookups, in 8 messages

        """,
    }
  })
}

test "a silent seller's rivals' offers are shown, and marked" with scenarios {
  on_empty_disk(() => {
    write_two_airlines()
    expect airline_trips("--part flights=ryanair,wizz --silent wizz --deadline 100ms")
      == CommandResult {
        exit_code: 1,
        stdout: """
          Search at 0s: NOT CERTAIN at the 100ms deadline, with 0 places settled
              destination  flights  from     hotels     total
          1?  Gdansk       <=36.99  ryanair  107.50  <=144.49
          2?  Porto        <=58.99  ryanair  108.50  <=167.49
          3?  Riga         <=45.00  ryanair  130.00  <=175.00
          4?  Zurich       unknown            90.00   unknown
          5?  Tirana       unknown           133.50   unknown
          Prices: ryanair as of 0s, wizz silent, hotels as of 0s
          Traveled: 9 entries of 13 listed, and 0 lookups, in 5 messages

          """,
      }
  })
}

test "with --part, a trip needs every part and not every list" with scenarios {
  on_empty_disk(() => {
    write_file("ryanair.csv", "destination,price\nOslo,50.00\n")
    write_file("wizz.csv", "destination,price\nRiga,20.00\n")
    write_file("hotels.csv", "destination,price\nRome,70.00\nBaku,60.00\n")
    expect airline_trips("--part flights=ryanair,wizz") == CommandResult {
      stdout: """
        Search at 0s: certain, after 20ms
        No destination has every part.
        Prices: ryanair as of 0s, wizz as of 0s, hotels as of 0s
        Traveled: 4 entries of 4 listed, and 0 lookups, in 6 messages

        """,
    }
  })
}

test "a part may have one seller, and the name of a node that's in a part" with scenarios {
  on_empty_disk(() => {
    write_two_airlines()
    expect airline_trips("--part hotels=wizz,ryanair --part wizz=hotels").stdout.lines()[1..3] == [
      "    destination  hotels  from       wizz  from     total",
      "1.  Gdansk        29.99  wizz     107.50  hotels  137.49",
    ]
  })
}

test "a bad --part is refused, and the culprit is named" with scenarios {
  on_empty_disk(() => {
    write_two_airlines()
    nodes = "only ryanair, wizz, hotels"
    for (option, problem) in [
      ("flights=ryanair,easyjet", "there's no node \"easyjet\", {nodes}"),
      ("flights=ryanair,", "there's no node \"\", {nodes}"),
      ("a=b=wizz", "there's no node \"b=wizz\", {nodes}"),
      ("flights=wizz,ryanair,wizz", "wizz is given twice"),
      ("=wizz", "the part has no name"),
      ("flights=", "the part has no nodes"),
      ("flights", "the part has no nodes"),
    ] {
      expect airline_trips("--part {option}") == refusal("--part {option}: {problem}")
    }

    expect airline_trips("--part flights=ryanair,wizz --part rooms=hotels,wizz")
      == refusal("--part rooms=hotels,wizz: wizz is given twice")
    for options in ["--part hotels=ryanair,wizz", "--part hotels=wizz --part hotels=hotels"] {
      expect airline_trips(options) == refusal("--part: two parts are named hotels")
    }
  })
}
