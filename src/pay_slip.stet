// The lines that lead to a person's gross pay.
import ./gross { Gross }
import ./money
import ./pay { Rate }
import ./rules { Rates }

// Returns lines such as "  120 night minutes at 15.00 × 125%", by rate and then by wage.
pub fn working(earned: Gross, rates: Rates) -> List<Text> {
  earned.working.sorted_by(line => (Int(line.rate), line.wage)).map(line => {
    count = "{line.minutes}".pad_start(5)
    noun = if line.minutes == 1 { "minute" } else { "minutes" }
    percent = money.format_percent(line.rate.percent(rates))
    "{count} {line.rate.name} {noun} at {line.wage} × {percent}"
  })
}

table rate_title(rate: Rate) -> Str {
  :ordinary => "Ordinary"
  :overtime => "Overtime"
  :night    => "Night"
  :holiday  => "Holiday"
}

// Returns a line such as "Night pay: 117.50" for each rate that has any minutes.
pub fn pay_by_rate(earned: Gross) -> List<Text> {
  Rate.all
    .filter(rate => earned.working.any(line => line.rate == rate))
    .map(rate => "{rate_title(rate)} pay: {earned.pay_at(rate)}")
}
