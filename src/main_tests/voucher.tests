// What `--voucher` does to the ranking, and when it's refused.
import server/scenarios { CommandResult, write_file }
import ../main {
  airline_trips, on_empty_disk, refusal, search_one_list, three_hotels, trips, with_lists,
}

test "the voucher comes off a trip that earns it, in a column of its own" with scenarios {
  on_empty_disk(() => {
    write_file("flights.csv", "destination,price\nGdansk,36.99\nPorto,58.99\n")
    write_file("hotels.csv", "destination,price\nGdansk,107.50\nPorto,160.00\n")
    expect trips("--voucher 50@200") == CommandResult {
      stdout: """
        Search at 0s: certain, after 20ms
            destination  flights  hotels  voucher   total
        1.  Gdansk         36.99  107.50           144.49
        2.  Porto          58.99  160.00   -50.00  168.99
        Prices: flights as of 0s, hotels as of 0s
        Traveled: 4 entries of 4 listed, and 0 lookups, in 4 messages

        """,
    }
  })
}

test "trips are ranked by their totals after the voucher, and then by name" with scenarios {
  on_empty_disk(() => {
    write_file("flights.csv", "destination,price\nOslo,40.00\nRiga,40.00\nBaku,30.00\nRome,30.00\n")
    write_file(
      "hotels.csv",
      "destination,price\nOslo,160.00\nRiga,159.99\nBaku,120.00\nRome,120.00\n",
    )
    expect trips("--voucher 50.00@200.00") == CommandResult {
      stdout: """
        Search at 0s: certain, after 20ms
            destination  flights  hotels  voucher   total
        1.  Baku           30.00  120.00           150.00
        2.  Oslo           40.00  160.00   -50.00  150.00
        3.  Rome           30.00  120.00           150.00
        4.  Riga           40.00  159.99           199.99
        Prices: flights as of 0s, hotels as of 0s
        Traveled: 8 entries of 8 listed, and 0 lookups, in 4 messages

        """,
    }
  })
}

test "a voucher can make a trip free" with scenarios {
  on_empty_disk(() => {
    write_file("flights.csv", "destination,price\nOslo,10.00\nRiga,20.00\n")
    write_file("hotels.csv", "destination,price\nOslo,15.50\nRiga,80.00\n")
    expect trips("--voucher 25.5@25.50") == CommandResult {
      stdout: """
        Search at 0s: certain, after 20ms
            destination  flights  hotels  voucher  total
        1.  Oslo           10.00   15.50   -25.50   0.00
        2.  Riga           20.00   80.00   -25.50  74.50
        Prices: flights as of 0s, hotels as of 0s
        Traveled: 4 entries of 4 listed, and 0 lookups, in 4 messages

        """,
    }
  })
}

test "the search reads on to a dearer trip that wins by the voucher" with scenarios {
  on_empty_disk(() => {
    write_file("flights.csv", "destination,price\nBaku,40\nOslo,60\nRiga,70\n")
    write_file("hotels.csv", "destination,price\nBaku,120\nOslo,130\nRiga,135\n")
    expect trips("--top 1 --voucher 50@200") == CommandResult {
      stdout: """
        Search at 0s: certain, after 60ms
            destination  flights  hotels  voucher   total
        1.  Riga           70.00  135.00   -50.00  155.00
        Prices: flights as of 0s, hotels as of 0s
        Traveled: 6 entries of 6 listed, and 0 lookups, in 12 messages

        """,
    }
  })
}

test "a part is its cheapest offer, even where a dearer one would earn the voucher" with scenarios {
  on_empty_disk(() => {
    write_file("ryanair.csv", "destination,price\nGdansk,51.00\nPorto,70.00\n")
    write_file("wizz.csv", "destination,price\nGdansk,49.00\nPorto,75.00\n")
    write_file("hotels.csv", "destination,price\nGdansk,150.00\nPorto,180.00\n")
    expect airline_trips("--part flights=ryanair,wizz --voucher 50@200") == CommandResult {
      stdout: """
        Search at 0s: certain, after 20ms
            destination  flights  from     hotels  voucher   total
        1.  Gdansk         49.00  wizz     150.00           199.00
        2.  Porto          70.00  ryanair  180.00   -50.00  200.00
        Prices: ryanair as of 0s, wizz as of 0s, hotels as of 0s
        Traveled: 6 entries of 6 listed, and 0 lookups, in 6 messages

        """,
    }
  })
}

test "a marked total has the voucher taken off, and an unknown one stays unknown" with scenarios {
  on_empty_disk(() => {
    write_file("ryanair.csv", "destination,price\nGdansk,36.99\nPorto,58.99\n")
    write_file("wizz.csv", "destination,price\nGdansk,29.99\nZurich,61.00\n")
    write_file("hotels.csv", "destination,price\nGdansk,107.50\nPorto,210.00\nZurich,300.00\n")
    expect airline_trips(
      "--part flights=ryanair,wizz --voucher 50@200 --silent wizz --deadline 100ms"
    )
      == CommandResult {
        exit_code: 1,
        stdout: """
          Search at 0s: NOT CERTAIN at the 100ms deadline, with 0 places settled
              destination  flights  from     hotels  voucher     total
          1?  Gdansk       <=36.99  ryanair  107.50           <=144.49
          2?  Porto        <=58.99  ryanair  210.00   -50.00  <=218.99
          3?  Zurich       unknown           300.00            unknown
          Prices: ryanair as of 0s, wizz silent, hotels as of 0s
          Traveled: 5 entries of 7 listed, and 0 lookups, in 5 messages

          """,
      }
  })
}

test "a marked total earns the voucher by its offers, though a silent seller's would lose it"
    with scenarios {
  on_empty_disk(() => {
    write_file("ryanair.csv", "destination,price\nGdansk,51.00\n")
    write_file("wizz.csv", "destination,price\nGdansk,49.00\n")
    write_file("hotels.csv", "destination,price\nGdansk,150.00\n")
    result = airline_trips("--part flights=ryanair,wizz --voucher 50@200 --silent wizz")
    expect result.stdout.lines()[2]
      == "1?  Gdansk       <=51.00  ryanair  150.00   -50.00  <=151.00"
  })
}

test "unknown totals are ordered by the least that they could cost with the voucher"
    with scenarios {
  on_empty_disk(() => {
    write_file("hotels.csv", three_hotels)
    write_file("flights.csv", "destination,price\nRome,140\nOslo,160\nBaku,199\nApia,201\n")
    expect trips("--voucher 50@200 --silent hotels").stdout.lines()[1..6] == [
      "    destination  flights   hotels  voucher    total",
      "1?  Rome          140.00  unknown           unknown",
      "2?  Baku          199.00  unknown           unknown",
      "3?  Oslo          160.00  unknown           unknown",
      "4?  Apia          201.00  unknown           unknown",
    ]
  })
}

const unclear_point = "a point before three digits could mark thousands, so write 1500 or 1.50"

test "a bad --voucher is refused" with scenarios {
  with_lists(() => {
    malformed = "a price is an amount such as 89 or 89.50, with no fraction of a cent"
    for (option, problem) in [
      ("50", "give the amount off and the minimum spend, as in 50@200"),
      ("50@", malformed),
      ("@200", malformed),
      ("fifty@200", malformed),
      ("50@200@300", malformed),
      ("50@1,000", malformed),
      ("0.0050@200", malformed),
      ("0.005@200", unclear_point),
      ("-50@200", "a price can't be negative"),
      ("50@-200", "a price can't be negative"),
      ("0@200", "the amount off is 0"),
      ("0.00@0", "the amount off is 0"),
      ("50@49.99", "the amount off is above the minimum spend"),
    ] {
      expect trips("--voucher {option}") == refusal("--voucher {option}: {problem}")
    }

    for second in ["--voucher 10@100", "--voucher=10@100", "--voucher 50@200"] {
      expect trips("--voucher 50@200 {second}") == refusal("--voucher is given more than once")
    }

    for options in ["--voucher", "--voucher=", "--voucher --top 1"] {
      result = trips(options)
      expect result.exit_code == 2 and result.stdout == "" and result.stderr.contains("--voucher")
    }
  })
}

test "a list that's named --voucher isn't a second voucher" with scenarios {
  with_lists(() => {
    write_file("--voucher", "destination,price\nOslo,100\n")
    expect trips("--voucher 50@200 -- --voucher").stdout.contains("-50.00  170.75")
  })
}

test "a price with a dot for thousands is refused, in a list or a voucher" with scenarios {
  with_lists(() => {
    for option in ["1@1.500", "1.500@2000", " 1.500 @ 2e2 "] {
      expect trips("--voucher '{option}'") == refusal("--voucher {option}: {unclear_point}")
    }

    for row in ["Tokyo,1.500,", "Tokyo,\" 1.500 \",", "Oslo,1.500,10s"] {
      expect search_one_list("destination,price,as_of\nOslo,90,\n{row}\n", "")
        == refusal("flights.csv: line 3: {unclear_point}")
    }
  })
}
