// How an amount of money is written, in a list, in a voucher and in a report.
import ./price_list { Cents, Total }

type Money = Decimal(2)

pub table BadAmount | message: Str {
  malformed         | "a price is an amount such as 89 or 89.50, with no fraction of a cent"
  unclear_point     | "a point before three digits could mark thousands, so write 1500 or 1.50"
  negative          | "a price can't be negative"
}

pub fn parse_amount(text: Str) -> Cents {
  if text.cut_last('.').1 is some(end) and end.size == 3 and end.bytes.all(c => c.is_digit()) {
    fail BadAmount.unclear_point
  }

  amount = Money.read(text) else fail BadAmount.malformed
  Cents.of(amount.units) else fail BadAmount.negative
}

pub fn money(cents: Total) -> Text { "{cents / 100}.{Int(cents % 100).zero_pad(2)}" }

expect money(0) == "0.00" and money(5) == "0.05" and money(123_450) == "1234.50"
