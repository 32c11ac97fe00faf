// Reads a node's price list from CSV.
import csv
import unicode
import ./price_list { Cents, Destination, Prices }

type Money = Decimal(2)

pub table Mistake | message: Str {
  bad_header      | "the first line has to name the columns destination and price"
  no_destination  | "the destination is blank"
  bad_price       | "a price is an amount such as 89 or 89.50, with no fraction of a cent"
  negative_price  | "a price can't be negative"
  repeated        | "this destination already has a price"
}

pub data BadRow { line: Size, mistake: Mistake }

BadRow is Shown {
  fn text(self) -> Text { "line {@line}: {@mistake.message}" }
}

pub fn parse(text: Str) -> Prices {
  var reader = csv.named_reader(text, ','), prices = Prices()
  reader.rename_columns(name => name.trim().lower_ascii())
  if not (reader.names.has("destination") and reader.names.has("price")) {
    fail BadRow { line: 1, mistake: :bad_header }
  }

  while reader.next() {
    add_row(edit prices, reader) catch mistake { fail BadRow { line: reader.line, mistake } }
  }

  prices
}

fn add_row(edit prices: Prices, row: csv.Reader) {
  destination = Destination.of(cell(row, "destination")) else fail Mistake.no_destination
  if prices.has(destination) { fail Mistake.repeated }
  prices[destination] = parse_price(cell(row, "price"))
}

fn cell(row: csv.Reader, column: Str) -> Str {
  unicode.trim(row.get(column) else panic("the header was checked"))
}

fn parse_price(text: Str) -> Cents {
  amount = Money.read(text) else fail Mistake.bad_price
  Cents.of(amount.units) else fail Mistake.negative_price
}
