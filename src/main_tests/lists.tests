// How the command reads the headings, names and amounts in a list.
import server/scenarios { CommandResult, write_file }
import ../main { airline_trips, on_empty_disk, refusal, search_one_list, trips }

test "a price under the heading \"as of\" isn't ranked before its time" with scenarios {
  on_empty_disk(() => {
    expect search_one_list("destination,price,as of\nOslo,50,\nRiga,20,10s\n", "--at 0s --at 20s")
      == CommandResult {
        stdout: """
          Search at 0s: certain, after 20ms
              destination  flights  total
          1.  Oslo           50.00  50.00
          Prices: flights as of 0s
          Traveled: 1 entry of 1 listed, and 0 lookups, in 2 messages

          Search at 20s: certain, after 20ms
              destination  flights  total
          1.  Riga           20.00  20.00
          2.  Oslo           50.00  50.00
          Prices: flights as of 10s
          Traveled: 2 entries of 2 listed, and 0 lookups, in 2 messages

          """,
      }
  })
}

test "a price under the heading As-Of replaces the earlier one" with scenarios {
  on_empty_disk(() => {
    list = "Airline,Destination,Price,As-Of\nSK,Oslo,50,\nSK,Oslo,45,10s\nBT,Riga,48,\n"
    expect search_one_list(list, "--at 0s --at 20s") == CommandResult {
      stdout: """
        Search at 0s: certain, after 20ms
            destination  flights  total
        1.  Riga           48.00  48.00
        2.  Oslo           50.00  50.00
        Prices: flights as of 0s
        Traveled: 2 entries of 2 listed, and 0 lookups, in 2 messages

        Search at 20s: certain, after 20ms
            destination  flights  total
        1.  Oslo           45.00  45.00
        2.  Riga           48.00  48.00
        Prices: flights as of 10s
        Traveled: 2 entries of 2 listed, and 0 lookups, in 2 messages

        """,
    }
  })
}

test "a heading that only begins with \"as of\" is ignored" with scenarios {
  on_empty_disk(() => {
    list = "destination,price,AsOf,as of late\nOslo,50,,dear\nRiga,20,10s,cheap\n"
    expect search_one_list(list, "--at 0s") == CommandResult {
      stdout: """
        Search at 0s: certain, after 20ms
            destination  flights  total
        1.  Oslo           50.00  50.00
        Prices: flights as of 0s
        Traveled: 1 entry of 1 listed, and 0 lookups, in 2 messages

        """,
    }
  })
}

test "two spellings of as_of are refused, as a repeated heading is" with scenarios {
  on_empty_disk(() => {
    repeated = search_one_list("destination,price,as_of,AS_OF\nOslo,50,,\n", "")
    expect repeated.exit_code == 2 and repeated.stdout == ""
    expect repeated.stderr.starts_with("trips: flights.csv: ")
    expect search_one_list("destination,price,as_of,as of\nOslo,50,,\n", "") == repeated
  })
}

// An accented letter as one character, and as a letter and a combining accent.
const composed_krakow = "Krak\u{f3}w"

const combining_krakow = "Krako\u{301}w"

test "a trip isn't lost when two lists write its accent differently" with scenarios {
  on_empty_disk(() => {
    write_file("flights.csv", "destination,price\n{composed_krakow},10\nOslo,90\n")
    write_file("hotels.csv", "destination,price\n{combining_krakow},10\nOslo,90\n")
    expect trips("") == CommandResult {
      stdout: """
        Search at 0s: certain, after 20ms
            destination  flights  hotels   total
        1.  Krak\u{f3}w         10.00   10.00   20.00
        2.  Oslo           90.00   90.00  180.00
        Prices: flights as of 0s, hotels as of 0s
        Traveled: 4 entries of 4 listed, and 0 lookups, in 4 messages

        """,
    }
  })
}

test "names are shown and tied in composed form, and case and missing accents count"
    with scenarios {
  on_empty_disk(() => {
    write_file("flights.csv", "destination,price\nE\u{301}vora,30\nFaro,20\nParis,1\nKrakow,1\n")
    write_file(
      "hotels.csv",
      "destination,price\nE\u{301}vora,20\nFaro,30\nparis,1\n{combining_krakow},1\n",
    )
    expect trips("") == CommandResult {
      stdout: """
        Search at 0s: certain, after 20ms
            destination  flights  hotels  total
        1.  Faro           20.00   30.00  50.00
        2.  \u{c9}vora          30.00   20.00  50.00
        Prices: flights as of 0s, hotels as of 0s
        Traveled: 8 entries of 8 listed, and 0 lookups, in 4 messages

        """,
    }
  })
}

test "either spelling of an accent changes or withdraws a price" with scenarios {
  on_empty_disk(() => {
    write_file("ryanair.csv", "destination,price\n{composed_krakow},40\n")
    changes = "{composed_krakow},25,10s\n{combining_krakow},,20s\n"
    write_file("wizz.csv", "destination,price,as_of\n{combining_krakow},30,\n{changes}")
    write_file("hotels.csv", "destination,price\n{composed_krakow},100\n")
    expect airline_trips("--part flights=ryanair,wizz --at 0s --at 10s --at 20s") == CommandResult {
      stdout: """
        Search at 0s: certain, after 20ms
            destination  flights  from  hotels   total
        1.  Krak\u{f3}w         30.00  wizz  100.00  130.00
        Prices: ryanair as of 0s, wizz as of 0s, hotels as of 0s
        Traveled: 3 entries of 3 listed, and 0 lookups, in 6 messages

        Search at 10s: certain, after 20ms
            destination  flights  from  hotels   total
        1.  Krak\u{f3}w         25.00  wizz  100.00  125.00
        Prices: ryanair as of 0s, wizz as of 10s, hotels as of 0s
        Traveled: 3 entries of 3 listed, and 0 lookups, in 6 messages

        Search at 20s: certain, after 20ms
            destination  flights  from     hotels   total
        1.  Krak\u{f3}w         40.00  ryanair  100.00  140.00
        Prices: ryanair as of 0s, wizz as of 20s, hotels as of 0s
        Traveled: 2 entries of 2 listed, and 0 lookups, in 6 messages

        """,
    }
  })
}

test "both spellings of an accent at one time are a repeated price" with scenarios {
  on_empty_disk(() => {
    for as_of in ["", "10s"] {
      rows = "{composed_krakow},10,{as_of}\n{combining_krakow},12,{as_of}\n"
      expect search_one_list("destination,price,as_of\n{rows}", "")
        == refusal("flights.csv: line 3: this destination already has a price at that time")
    }
  })
}

test "an amount with more or fewer digits after its point, or an exponent, is read" with scenarios {
  on_empty_disk(() => {
    list = "destination,price\nTokyo,1.5e3\nLima,1500\nRiga,1.5000\nOslo,1.50\n"
    expect search_one_list(list, "") == CommandResult {
      stdout: """
        Search at 0s: certain, after 20ms
            destination  flights    total
        1.  Oslo            1.50     1.50
        2.  Riga            1.50     1.50
        3.  Lima         1500.00  1500.00
        4.  Tokyo        1500.00  1500.00
        Prices: flights as of 0s
        Traveled: 4 entries of 4 listed, and 0 lookups, in 2 messages

        """,
    }
  })
}
