// Reads a node's price list from CSV. A row with a time in the optional column as_of changes the
// list at that time, and takes the destination off it if the price is blank.
import csv
import time
import unicode
import ../amount { BadAmount, parse_amount }
import ../feed { Change, Feed }
import ../price_list { Cents, Destination, Prices }

pub type Mistake = bad_header | no_destination | bad_price(BadAmount) | bad_time | repeated

fn Mistake.message(self) -> Str {
  match self {
    :bad_header => "the first line has to name the columns destination and price"
    :no_destination => "the destination is blank"
    :bad_price(reason) => reason.message
    :bad_time => "as_of is a time such as 500ms or 2s"
    :repeated => "this destination already has a price at that time"
  }
}

pub data BadRow { line: Size, mistake: Mistake }

BadRow is Shown {
  fn text(self) -> Text { "line {@line}: {@mistake.message()}" }
}

type Rows { opening: Prices = Prices(), changes: Map<(Duration, Destination), Cents?> = Map() }

pub fn parse(text: Str) -> Feed {
  var reader = csv.named_reader(text, ','), rows = Rows {}
  reader.rename_columns(column_name)
  if not (reader.names.has("destination") and reader.names.has("price")) {
    fail BadRow { line: 1, mistake: :bad_header }
  }

  while reader.next() {
    rows.add(reader) catch mistake { fail BadRow { line: reader.line, mistake } }
  }

  changes = rows.changes.map((key, price) => Change { at: key.0, destination: key.1, price })
  Feed(take rows.opening, changes)
}

// An unknown column is ignored, so missing a spelling of as_of would bring its prices forward.
fn column_name(heading: Str) -> Text {
  name = unicode.trim(heading).lower_ascii()
  if unicode.split_where(name, is_separator).join("") == "asof" { "as_of" } else { name }
}

// Unicode has a hyphen and a no-break hyphen of its own, which look just like ASCII's.
fn is_separator(c: Char) -> Bool { c.is_space() or c is '_' | '-' | '\u{2010}' | '\u{2011}' }

fn Rows.add(edit self, row: csv.Reader) {
  // From here on, names are compared by their bytes, so each has just one spelling.
  name = unicode.nfc(cell(row, "destination"))
  destination = Destination.of(name) else fail Mistake.no_destination
  price = cell(row, "price")
  as_of = unicode.trim(row.get("as_of") else "")
  at = if as_of.is_empty() { 0s } else { parse_time(as_of) }

  if at == 0s {
    if @opening.has(destination) { fail Mistake.repeated }
    @opening[destination] = parse_price(price)
  } else {
    if @changes.has((at, destination)) { fail Mistake.repeated }
    @changes[(at, destination)] = if price.is_empty() { none } else { parse_price(price) }
  }
}

fn cell(row: csv.Reader, column: Str) -> Str {
  unicode.trim(row.get(column) else panic("the header was checked"))
}

fn parse_price(text: Str) -> Cents {
  parse_amount(text) catch reason { fail Mistake.bad_price(reason) }
}

fn parse_time(text: Str) -> Duration {
  at = time.parse_duration(text) else fail Mistake.bad_time
  if at < 0s { fail Mistake.bad_time }
  at
}
