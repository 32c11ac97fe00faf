// Reads and checks `--voucher`.
import unicode
import ../amount { parse_amount }
import ../price_list { Cents }
import ../voucher { Voucher }
import ./bad_input { BadInput }

// cli keeps just the last of a repeated option, and if it were a List, --help would say that it can
// be repeated. So they're counted here.
pub fn read_only_voucher(option: Str?) -> Voucher? {
  args = Env.args()
  before_operands = args[..args.find_where(arg => arg == "--") else args.size]
  if before_operands.count(arg => arg.cut('=').0 == "--voucher") > 1 {
    fail BadInput { message: "--voucher is given more than once" }
  }

  read_voucher(try option)
}

// Reads a `--voucher`, such as 50@200.
fn read_voucher(option: Str) -> Voucher {
  (before, some(after)) = option.cut('@') else fail BadInput {
    message: "--voucher {option}: give the amount off and the minimum spend, as in 50@200",
  }

  (off, minimum) = (read_amount(before, option), read_amount(after, option))
  if off == 0 {
    fail BadInput { message: "--voucher {option}: the amount off is 0" }
  }

  if off > minimum {
    fail BadInput { message: "--voucher {option}: the amount off is above the minimum spend" }
  }

  Voucher { off, minimum }
}

fn read_amount(text: Str, option: Str) -> Cents {
  parse_amount(unicode.trim(text)) catch mistake {
    fail BadInput { message: "--voucher {option}: {mistake.message}" }
  }
}

expect read_voucher(" 1.5000 @ 2e2 ") == Voucher { off: 150, minimum: 20_000 }
