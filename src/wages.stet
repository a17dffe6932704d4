// The shop's hourly wages, each of which holds from its date until that person's next.
import time { Date }
import ./clock
import ./money { Hourly }
import ./names
import ./week { Reading }

pub data Wage { name: Text, from: Date, hourly: Hourly }

pub fn Wage.description(self) -> Text { "{@name}'s wage of {@hourly} from {@from}" }

pub fn Wage.person_key(self) -> Text { names.key(@name) }

pub type Wages {
  // By name, and then by date.
  pub readonly list: List<Wage>,
  by_person: Map<Text, List<Wage>>,
}
  claim every key: Text {
    every wage: Wage {
      is_filed(@by_person, key, wage) == (@list.has(wage) and wage.person_key() == key)
    }
  }

  // Nobody has two wages from one date.
  claim every _, own in @by_person { have_different_dates(own) }

spec fn is_filed(by_person: Map<Text, List<Wage>>, key: Str, wage: Wage) -> Bool {
  by_person.get(key) is some(own) and own.has(wage)
}

spec fn have_different_dates(own: [Wage]) -> Bool {
  every later in 0..own.size {
    every earlier in 0..later { own[earlier].from != own[later].from }
  }
}

// The wage at this position is the second for its person and date.
pub data Duplicate { index: Size, first: Wage }

pub Duplicate is Shown {
  fn text(self) -> Text { "{@first.name} already has a wage from {@first.from}." }
}

pub fn Wages.empty() -> Wages { Wages { list: [], by_person: Map() } }

pub fn Wages.of(listed: [Wage]) -> Wages {
  claim if succeeds {
    every wage: Wage { result.list.has(wage) == listed.has(wage) }
  }

  var by_person = Map<Text, List<Wage>>()
  for index, wage in listed {
    invariant every _, own in by_person { have_different_dates(own) }
    invariant every key: Text {
      every other: Wage {
        is_filed(by_person, key, other)
          == (listed[..index].has(other) and other.person_key() == key)
      }
    }

    edit own = by_person.get_or_insert(wage.person_key(), [])
    if own.first_where(other => other.from == wage.from) is some(first) {
      fail Duplicate { index, first }
    }

    own.push(wage)
  }

  Wages { list: listed.sorted_by(wage => (names.wage_order(wage.name), wage.from)), by_person }
}

// With no `after`, the wage is removed.
pub data Change { before: Wage, after: Wage? }

pub spec fn Change.leads(self, from: [Wage], to: [Wage]) -> Bool {
  every wage: Wage {
    to.has(wage) == (@after == wage or (from.has(wage) and wage != @before))
  }
}

pub fn Wages.changed(self, change: Change) -> Wages {
  claim if succeeds { change.leads(@list, result.list) }

  var listed = @list.filter(wage => wage != change.before)
  if change.after is some(wage) { listed.push(wage) }
  Wages.of(listed)
}

pub fn Wages.of_person(self, key: Str) -> [Wage] {
  claim every wage: Wage {
    result.has(wage) == (@list.has(wage) and wage.person_key() == key)
  }

  claim have_different_dates(result)

  @by_person.get(key) else []
}

spec fn has_begun(wage: Wage, reading: Int) -> Bool { wage.from.day_number() * 1440 <= reading }

// Whether this is the latest of a person's wages whose midnight has come, or none if none's has.
pub spec fn is_in_force(hourly: Hourly?, own: [Wage], reading: Int) -> Bool {
  match hourly {
    none => every wage in own { not has_begun(wage, reading) }
    some(amount) => any wage in own {
      wage.hourly == amount and has_begun(wage, reading) and every other in own {
        other.from.day_number() <= wage.from.day_number() or not has_begun(other, reading)
      }
    }
  }
}

// `own` are one person's wages, in any order.
pub fn in_force(own: [Wage], reading: Reading) -> Hourly? {
  claim is_in_force(result, own, reading)

  today = reading.floor_div(clock.minutes_per_day)
  begun = own.filter(wage => wage.from.day_number() <= today)
  begun.max_by(wage => wage.from.day_number())?.hourly
}
