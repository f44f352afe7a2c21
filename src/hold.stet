// Works out how long a plan holds routine calls, on average.
import big { Nat }
import ./chance
import ./clock { Minutes }
import ./night { Night }
import ./switchboard { Plan }

// Of all the equally likely ways that a night's routine calls can fall, how many have a call in
// each quarter hour. These are the routine chances, over a common denominator.
pub fn weights(night: Night) -> List<Nat> {
  var common = Nat.from_u64(1)
  for quarter in night.quarters { common = common.mul(quarter.routine.out_of) }
  night.quarters.map(quarter => {
    quarter.routine.ways.mul(chance.quotient(common, quarter.routine.out_of))
  })
}

// Over all of those ways, the routine calls that come in and the minutes for which they're held.
// All of a night's plans have the same `calls`, so their averages compare as their `minutes` do.
pub data Hold { minutes: Nat, calls: Nat }

pub fn average(weights: [Nat], plan: Plan) -> Hold {
  require weights.size == plan.routings.size

  var minutes = Nat.zero(), calls = Nat.zero()
  for offset, weight in weights {
    minutes = minutes.add(weight.mul(Nat.from_u64(u64(plan.wait(offset)))))
    calls = calls.add(weight)
  }

  Hold { minutes, calls }
}

pub fn Hold.is_at_most(self, average: Minutes) -> Bool {
  @minutes.compare(@calls.mul(Nat.from_u64(u64(average)))) <= 0
}

// Where no routine call is possible, no minutes are held, and the average is zero.
fn Hold.divisor(self) -> Nat {
  if @calls.is_zero() { Nat.from_u64(1) } else { @calls }
}

// The exact average, such as 315/17 min.
pub fn Hold.fraction(self) -> Text { "{chance.show_fraction(@minutes, @divisor())} min" }

// The average to the nearest tenth, such as 18.5 min.
pub fn Hold.decimal(self) -> Text {
  scaled = @minutes.to_integer().mul_int(10)
  tenths = scaled.div_rounded(@divisor().to_integer(), :half_up)?.to_int()
    else panic("no call is held for more than a day")

  "{tenths / 10}.{tenths % 10} min"
}
