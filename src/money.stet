// Amounts of money and percentages, as the manager types and reads them.

pub type Amount = Decimal(2)

pub type Hourly = Amount where 0.01 <= it <= 9999.99

// A percentage of the wage.
pub type Percent = Amount where 100 <= it <= 1000

pub fn parse_hourly(text: Str) -> Hourly? { Hourly.of(try parse_amount(text)) }

// Reads a percentage such as 150, 162.5 or 162.5%.
pub fn parse_percent(text: Str) -> Percent? {
  Percent.of(try parse_amount(text.trim().trim_suffix("%")))
}

pub fn format_percent(percent: Percent) -> Text { "{percent.text().without_trailing_zeros()}%" }

// Reads digits with at most two decimals. 12.500 is refused, since it may be meant as thousands.
fn parse_amount(text: Str) -> Amount? {
  number = text.trim()
  decimals = number.cut('.').1 else ""
  if decimals.size > 2 or not number.bytes.all(byte => byte.is_digit() or byte == '.') {
    return none
  }

  Amount.read(number)
}
