// How wide a tail is, as the user writes it: "0.5%" of the run, or "200" years.
import ./years { Count }

type Number = Decimal(10)
type Percent = Number where 0 < it <= 100

// 100%, in a Percent's units.
const whole_run = 1_000_000_000_000

pub type Width = years(Count) | percent(Percent)

pub const usual: List<Width> = [:percent(1), :percent(0.5), :percent(0.1)]

pub Width is Shown {
  fn text(self) -> Text {
    match self {
      :years(count) => "{count}"
      :percent(percent) => "{percent.text().without_trailing_zeros()}%"
    }
  }
}

pub Width is FromText {
  misfit = "must be a number of years, or a percentage up to 100%"

  fn read(text: Str) -> Width? {
    if text.strip_suffix("%") is some(number) {
      return :percent(try Percent.of(try Number.read(number)))
    }

    :years(try Count.of(try text.to_int()))
  }
}

// Returns the number of years in the tail. A percentage is rounded up to whole years.
pub fn Width.size(self, run_years: Count) -> Count {
  claim if self is :years(count) { result == count }
  claim if self is :percent(percent) {
    (result - 1) * whole_run < percent.units * run_years <= result * whole_run
      and result <= run_years
  }

  // This one doesn't rest on `whole_run`.
  claim if self == :percent(1) { result == run_years.ceil_div(100) }

  match self {
    :years(count) => count
    :percent(percent) => Int((i128(percent.units) * run_years + whole_run - 1) / whole_run)
  }
}
