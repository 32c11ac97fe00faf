// Searches while the prices change.
import server/scenarios { CommandResult, run_command, write_file }
import ../main { airline_trips, four_flights, on_empty_disk, trips }

test "a search keeps its prices when they change, and the next one gets the new ones"
    with scenarios {
  on_empty_disk(() => {
    write_file("flights.csv", four_flights)

    // The first search has heard from the hotels, but not of Baku, when both prices change.
    write_file(
      "hotels.csv",
      "destination,price,as_of\nOslo,10,\nBaku,15,\nOslo,5,25ms\nBaku,99,25ms\n",
    )
    expect trips("--top 1 --at 0s --at 1s") == CommandResult {
      stdout: """
        Search at 0s: certain, after 40ms
            destination  flights  hotels   total
        1.  Baku          100.00   15.00  115.00
        Prices: flights as of 0s, hotels as of 0s
        Traveled: 4 entries of 6 listed, and 2 lookups, in 8 messages

        Search at 1s: certain, after 40ms
            destination  flights  hotels   total
        1.  Oslo          110.50    5.00  115.50
        Prices: flights as of 0s, hotels as of 25ms
        Traveled: 4 entries of 6 listed, and 2 lookups, in 8 messages

        """,
    }
  })
}

// Ten flights and ten hotels, each followed by these changes. The cheap flights have dear hotels.
fn write_ten_trips(cork_hotel: Int, flight_changes: Str, hotel_changes: Str = "") {
  heading = "destination,price,as_of\n"
  flights = "Baku,20,\nCork,30,\nFaro,40,\nGraz,50,\nKyiv,60,\n"
    + "Lyon,70,\nNice,80,\nOslo,90,\nRiga,100,\nRome,110,\n"
  hotels = "Baku,150,\nCork,{cork_hotel},\nFaro,140,\nGraz,130,\nKyiv,120,\n"
    + "Lyon,90,\nNice,80,\nOslo,70,\nRiga,60,\nRome,50,\n"
  write_file("flights.csv", heading + flights + flight_changes)
  write_file("hotels.csv", heading + hotels + hotel_changes)
}

test "later searches don't make an earlier one miss its deadline" with scenarios {
  on_empty_disk(() => {
    write_ten_trips(cork_hotel: 95, flight_changes: "Rome,111,12ms\nRome,112,17ms\n")
    expect trips("--top 1 --deadline 90ms --at 0ms --at 5ms --at 10ms") == CommandResult {
      stdout: """
        Search at 0s: certain, after 80ms
            destination  flights  hotels   total
        1.  Cork           30.00   95.00  125.00
        Prices: flights as of 0s, hotels as of 0s
        Traveled: 11 entries of 20 listed, and 6 lookups, in 16 messages

        Search at 5ms: certain, after 80ms
            destination  flights  hotels   total
        1.  Cork           30.00   95.00  125.00
        Prices: flights as of 12ms, hotels as of 0s
        Traveled: 11 entries of 20 listed, and 6 lookups, in 16 messages

        Search at 10ms: certain, after 80ms
            destination  flights  hotels   total
        1.  Cork           30.00   95.00  125.00
        Prices: flights as of 17ms, hotels as of 0s
        Traveled: 11 entries of 20 listed, and 6 lookups, in 16 messages

        """,
    }
  })
}

test "each of several searches ranks the prices that it first reached" with scenarios {
  on_empty_disk(() => {
    write_ten_trips(
      cork_hotel: 45,
      flight_changes: "Cork,99,12ms\nRome,10,17ms\nRome,,22ms\n",
      hotel_changes: "Baku,40,13ms\nBaku,200,18ms\nFaro,1,500ms\n",
    )
    expect trips("--top 2 --at 0ms --at 5ms --at 10ms --at 15ms --at 1000ms") == CommandResult {
      stdout: """
        Search at 0s: certain, after 100ms
            destination  flights  hotels   total
        1.  Cork           30.00   45.00   75.00
        2.  Lyon           70.00   90.00  160.00
        Prices: flights as of 0s, hotels as of 0s
        Traveled: 17 entries of 20 listed, and 8 lookups, in 20 messages

        Search at 5ms: certain, after 80ms
            destination  flights  hotels   total
        1.  Baku           20.00   40.00   60.00
        2.  Cork           99.00   45.00  144.00
        Prices: flights as of 12ms, hotels as of 13ms
        Traveled: 12 entries of 20 listed, and 6 lookups, in 16 messages

        Search at 10ms: certain, after 80ms
            destination  flights  hotels   total
        1.  Rome           10.00   50.00   60.00
        2.  Cork           99.00   45.00  144.00
        Prices: flights as of 17ms, hotels as of 18ms
        Traveled: 12 entries of 20 listed, and 6 lookups, in 16 messages

        Search at 15ms: certain, after 80ms
            destination  flights  hotels   total
        1.  Cork           99.00   45.00  144.00
        2.  Lyon           70.00   90.00  160.00
        Prices: flights as of 22ms, hotels as of 18ms
        Traveled: 14 entries of 20 listed, and 6 lookups, in 14 messages

        Search at 1s: certain, after 80ms
            destination  flights  hotels   total
        1.  Faro           40.00    1.00   41.00
        2.  Cork           99.00   45.00  144.00
        Prices: flights as of 22ms, hotels as of 500ms
        Traveled: 12 entries of 19 listed, and 6 lookups, in 16 messages

        """,
    }
  })
}

test "a search's own retries don't move it to later prices" with scenarios {
  on_empty_disk(() => {
    write_ten_trips(cork_hotel: 45, flight_changes: "Cork,99,130ms\nRome,10,190ms\nRome,,250ms\n")
    slow = "--min-delay 100ms --max-delay 100ms --retry 60ms"
    expect run_command("flights.csv hotels.csv --top 2 --at 0ms {slow}") == CommandResult {
      stdout: """
        Search at 0s: certain, after 1s
            destination  flights  hotels   total
        1.  Cork           30.00   45.00   75.00
        2.  Lyon           70.00   90.00  160.00
        Prices: flights as of 0s, hotels as of 0s
        Traveled: 68 entries of 20 listed, and 32 lookups, in 80 messages

        """,
    }
  })
}

test "each seller has its own version" with scenarios {
  on_empty_disk(() => {
    write_file("ryanair.csv", "destination,price,as_of\nOslo,50.00,\nRiga,60.00,\nRiga,,20s\n")
    write_file("wizz.csv", "destination,price,as_of\nOslo,20.00,\nOslo,,10s\nRiga,65.00,10s\n")
    write_file("hotels.csv", "destination,price\nOslo,100.00\nRiga,80.00\n")
    expect airline_trips("--part flights=ryanair,wizz --at 0s --at 15s --at 30s") == CommandResult {
      stdout: """
        Search at 0s: certain, after 20ms
            destination  flights  from     hotels   total
        1.  Oslo           20.00  wizz     100.00  120.00
        2.  Riga           60.00  ryanair   80.00  140.00
        Prices: ryanair as of 0s, wizz as of 0s, hotels as of 0s
        Traveled: 5 entries of 5 listed, and 0 lookups, in 6 messages

        Search at 15s: certain, after 20ms
            destination  flights  from     hotels   total
        1.  Riga           60.00  ryanair   80.00  140.00
        2.  Oslo           50.00  ryanair  100.00  150.00
        Prices: ryanair as of 0s, wizz as of 10s, hotels as of 0s
        Traveled: 5 entries of 5 listed, and 0 lookups, in 6 messages

        Search at 30s: certain, after 20ms
            destination  flights  from     hotels   total
        1.  Riga           65.00  wizz      80.00  145.00
        2.  Oslo           50.00  ryanair  100.00  150.00
        Prices: ryanair as of 20s, wizz as of 10s, hotels as of 0s
        Traveled: 4 entries of 4 listed, and 0 lookups, in 6 messages

        """,
    }
  })
}
