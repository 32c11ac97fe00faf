import ../samples { list_of }

test "prices are read to the cent" {
  expect parse("destination,price\nBaku,89\nOslo,0.1\nRome,0\n").prices
    == list_of("Baku 8900, Oslo 10, Rome 0")
  expect parse("destination,price\n").prices.is_empty()
}

test "a spreadsheet's headings, spaces and quotes are understood" {
  expect parse("Price, Destination\r\n 1.50 ,\"Paris, TX \"\r\n").prices.get("Paris, TX") == 150
}

test "a name's case counts, and spaces at either end don't" {
  expect parse("destination,price\nParis,1\n\u{a0}paris\u{a0},2\n").prices
    == list_of("Paris 100, paris 200")
}

test "unknown columns are ignored, and both known ones are needed" {
  expect parse("id,destination,note,price\n7,Baku,sunny,1\n").prices == list_of("Baku 100")
  expect parse(each("destination,cost\nBaku,1\n", "city,price\nBaku,1\n")) fails BadRow {
    line: 1,
    mistake: :bad_header,
  }
}

fn mistake_in(rows: Str) -> BadRow? {
  _ = parse("destination,price\nBaku,1\n{rows}\n") catch BadRow(bad) { return bad }
  none
}

test "a mistake is refused, with its line" {
  expect mistake_in(" ,2") == BadRow { line: 3, mistake: :no_destination }
  expect mistake_in("Oslo,2\nBaku,2") == BadRow { line: 4, mistake: :repeated }
  expect mistake_in("Oslo,-0.01")?.mistake == :bad_price(:negative)
  expect mistake_in("Oslo,{each("", "free", "1.0050", "92233720368547758.08")}")?.mistake
    == :bad_price(:malformed)
  expect mistake_in("Oslo,{each("1.005", ".500", "1.000.000", "-1.500")}")?.mistake
    == :bad_price(:unclear_point)
  expect parse(each("", "Baku,1\n")) fails BadRow { line: 1, mistake: :bad_header }
}

test "any price reads back as it was written" (price: Cents) {
  expect parse("destination,price\nBaku,{price / 100}.{(price % 100).zero_pad(2)}").prices
      .get("Baku")
    == price
}

test "a row with a time is a change" {
  var feed = parse("destination,price,as_of\nBaku,2,1s\nBaku,1,\nOslo,3,0s\nOslo,,1000ms\n")
  expect feed.prices == list_of("Baku 100, Oslo 300")
  feed.advance(1s)
  expect feed.prices == list_of("Baku 200")
}

test "a change needs a time, and one of its own" {
  expect parse("destination,price,as_of\nBaku,1,{each("soon", "5", "-1s")}\n") fails BadRow {
    line: 2,
    mistake: :bad_time,
  }

  expect parse("destination,price,as_of\nBaku,1,1s\nBaku,,1000ms\n") fails BadRow {
    line: 3,
    mistake: :repeated,
  }
}

test "a heading is trimmed as a cell is, so a later price isn't taken for today's" {
  expect parse("destination,price,as_of\u{a0}\nBaku,1,1h\nOslo,5,\n").prices == list_of("Oslo 500")
  expect parse("\u{a0}destination,price\u{3000}\nBaku,1\n").prices == list_of("Baku 100")
}

test "a time is trimmed as any other cell is" {
  expect parse("destination,price,as_of\nBaku,1,1h\u{a0}\nOslo,5,\u{a0}\n").prices
    == list_of("Oslo 500")
}

type Filler = Int where 0 <= it <= 7
data Spelling { gaps: [List<Filler>; 5], capitals: [Bool; 4] }

// Writes a word of four letters in any case, with any spaces, hyphens and underscores around them.
fn Spelling.of(self, word: Str) -> Text {
  fillers = [" ", "-", "_", "\t", "\u{a0}", "\u{3000}", "\u{2010}", "\u{2011}"]
  var heading = ""
  for at, gap in @gaps {
    for filler in gap { heading.add(fillers[filler]) }
    if at == 4 { break }
    letter = word[at..at + 1]
    heading.add(if @capitals[at] { letter.upper_ascii() } else { letter })
  }

  heading
}

test "however as_of is spelled, a price counts from its time, and not before" (spelling: Spelling) {
  var feed = parse("destination,{spelling.of("asof")},price\nOslo,,50\nRiga,10s,20\n")
  expect feed.prices == list_of("Oslo 5000")
  feed.advance(10s)
  expect feed.prices == list_of("Oslo 5000, Riga 2000")
}

test "any two spellings of as_of are one heading twice" (first: Spelling, second: Spelling) {
  text = "destination,price,{first.of("asof")},{second.of("asof")}\nOslo,50,,\n"
  expect parse(text) fails csv.ParseError { line: 1, kind: :duplicate_column }
}

test "any other heading is ignored, and differs by its hyphens" (spelling: Spelling) {
  other = each(spelling.of("asif"), spelling.of("asof") + "x", "as.of", "pri-ce", "desti nation")
  expect parse("destination,price,{other},{other}-\nRiga,20,10s,soon\n").prices
    == list_of("Riga 2000")
}

fn price_in(written: Str) -> Cents? {
  feed = parse("destination,price\nBaku,\"{written}\"\n") catch BadRow(_) { return none }
  feed.prices.get("Baku")
}

type Group = Int where 0 <= it <= 999
type Groups = List<Group> where 1 <= it.size <= 3
type Hundredths = Int where 0 <= it <= 99

test "however its thousands and cents are marked, a price is read as it was meant, or refused" (
  groups: Groups,
  cents: Hundredths,
) {
  var whole = 0
  for group in groups { whole = whole * 1000 + group }
  (thousands, point) = each((".", ","), (",", "."), (" ", ","), (" ", "."), ("'", "."))
  grouped = whole.with_commas().replace(",", thousands)
  for (written, meant) in [
    (grouped, whole * 100),
    ("{grouped}{point}{cents.zero_pad(2)}", whole * 100 + cents),
  ] {
    read = price_in(written)
    expect read is none or read == meant
  }
}

test "a price that's padded with zeros is read, unless just three digits end it" (
  whole: Group,
  cents: Hundredths,
) {
  places = each(2..=6)
  written = "{whole}.{cents.zero_pad(2).pad_end(places, '0')}"
  meant = whole * 100 + cents
  expect price_in(written) == if places == 3 { none } else { some(meant) }
  expect price_in("{written}e0") == meant and price_in("{whole}.e00") == whole * 100
}
