// What the command prints and exits with, whether or not a search is certain.
import server/scenarios { CommandResult, write_file }
import ../main { four_flights, on_empty_disk, trips, two_flights, two_hotels, with_lists }

test "it prints the ranking, its certainty and the traffic" with scenarios {
  with_lists(() => {
    expect trips("--top 2") == CommandResult {
      stdout: """
        Search at 0s: certain, after 20ms
            destination  flights  hotels   total
        1.  Oslo          110.50   10.25  120.75
        2.  Baku          100.00   50.00  150.00
        Prices: flights as of 0s, hotels as of 0s
        Traveled: 4 entries of 7 listed, and 0 lookups, in 4 messages

        """,
    }
  })
}

test "a short deadline keeps the places that were settled" with scenarios {
  on_empty_disk(() => {
    write_file("flights.csv", four_flights)
    write_file("hotels.csv", "destination,price\nOslo,10.25\nRome,20\nBaku,50\n")
    expect trips("--top 2 --deadline 30ms") == CommandResult {
      exit_code: 1,
      stdout: """
        Search at 0s: NOT CERTAIN at the 30ms deadline, with 1 place settled
            destination  flights   hotels    total
        1.  Oslo          110.50    10.25   120.75
        2?  Baku          100.00  unknown  unknown
        Prices: flights as of 0s, hotels as of 0s
        Traveled: 6 entries of 7 listed, and 2 lookups, in 8 messages

        """,
    }
  })
}

test "a silent node's prices, and so the totals, are unknown" with scenarios {
  with_lists(() => {
    expect trips("--top 2 --silent hotels --deadline 200ms") == CommandResult {
      exit_code: 1,
      stdout: """
        Search at 0s: NOT CERTAIN at the 200ms deadline, with 0 places settled
            destination  flights   hotels    total
        1?  Baku          100.00  unknown  unknown
        2?  Oslo          110.50  unknown  unknown
        Prices: flights as of 0s, hotels silent
        Traveled: 2 entries of 7 listed, and 0 lookups, in 4 messages

        """,
    }
  })
}

test "a silent node isn't asked again if the deadline comes before the retry" with scenarios {
  on_empty_disk(() => {
    write_file("flights.csv", two_flights)
    write_file("hotels.csv", two_hotels)
    expect trips("--silent hotels --deadline 100ms") == CommandResult {
      exit_code: 1,
      stdout: """
        Search at 0s: NOT CERTAIN at the 100ms deadline, with 0 places settled
            destination  flights   hotels    total
        1?  Baku          100.00  unknown  unknown
        2?  Oslo          110.50  unknown  unknown
        Prices: flights as of 0s, hotels silent
        Traveled: 2 entries of 4 listed, and 0 lookups, in 3 messages

        """,
    }
  })
}

test "no trips, and no news of any, are told apart" with scenarios {
  with_lists(() => {
    unheard = trips("--loss 100")
    expect unheard.exit_code == 1 and unheard.stdout.contains("No trip was found in time.")

    write_file("hotels.csv", "destination,price\nNuuk,1\n")
    disjoint = trips("")
    expect disjoint.exit_code == 0 and disjoint.stdout.contains("No destination is in every list.")
  })
}

test "a search that hears nothing says so, and counts its requests" with scenarios {
  on_empty_disk(() => {
    write_file("flights.csv", two_flights)
    write_file("hotels.csv", two_hotels)
    expect trips("--loss 100 --deadline 400ms") == CommandResult {
      exit_code: 1,
      stdout: """
        Search at 0s: NOT CERTAIN at the 400ms deadline, with 0 places settled
        No trip was found in time.
        Prices: flights silent, hotels silent
        Traveled: 0 entries of 4 listed, and 0 lookups, in 6 messages

        """,
    }
  })
}

test "an empty list makes it certain that there's no trip, even with a silent node" with scenarios {
  on_empty_disk(() => {
    write_file("flights.csv", "destination,price\n")
    write_file("hotels.csv", two_hotels)
    expect trips("--silent hotels") == CommandResult {
      stdout: """
        Search at 0s: certain, after 150ms
        No destination is in every list.
        Prices: flights as of 0s, hotels silent
        Traveled: 0 entries of 2 listed, and 0 lookups, in 3 messages

        """,
    }
  })
}

test "searches are printed in the order of --at, and not of their times" with scenarios {
  on_empty_disk(() => {
    write_file("flights.csv", "destination,price\nBaku,100\nOslo,110\n")
    write_file("hotels.csv", "destination,price,as_of\nBaku,10,\nOslo,50,\nOslo,5,1s\n")
    expect trips("--top 1 --deadline 30ms --at 2s --at 0s") == CommandResult {
      exit_code: 1,
      stdout: """
        Search at 2s: NOT CERTAIN at the 30ms deadline, with 0 places settled
            destination  flights   hotels    total
        1?  Baku          100.00  unknown  unknown
        Prices: flights as of 0s, hotels as of 1s
        Traveled: 4 entries of 4 listed, and 2 lookups, in 8 messages

        Search at 0s: certain, after 20ms
            destination  flights  hotels   total
        1.  Baku          100.00   10.00  110.00
        Prices: flights as of 0s, hotels as of 0s
        Traveled: 2 entries of 4 listed, and 0 lookups, in 4 messages

        """,
    }
  })
}

test "it exits with 0 only if every search is certain" with scenarios {
  on_empty_disk(() => {
    write_file("flights.csv", four_flights)

    // From 1s on, the cheapest flight and hotel differ, and there's no time to look them up.
    write_file("hotels.csv", "destination,price,as_of\nBaku,10,\nOslo,50,\nOslo,5,1s\n")
    for (starts, verdicts, exit_code) in [
      ("--at 0s --at 500ms", "certain certain", 0),
      ("--at 0s --at 2s", "certain NOT", 1),
      ("--at 2s --at 0s", "NOT certain", 1),
      ("--at 0s --at 2s --at 500ms", "certain NOT certain", 1),
      ("--at 2s --at 3s", "NOT NOT", 1),
    ] {
      result = trips("--top 1 --deadline 30ms {starts}")
      headings = result.stdout.lines().filter(line => line.starts_with("Search at"))
      expect headings
          .map(line => if line.contains("NOT CERTAIN") { "NOT" } else { "certain" })
          .join(" ")
        == verdicts
      expect result.exit_code == exit_code
    }
  })
}
