// The figures that get invented, and who publishes them.
import json { Json }
import ./calendar { date_of, month_name }
import ./timeline { Period }

pub type Source = company | statistics_office

pub table Unit | prefix: Str | suffix: Str | decimals: Int {
  dollars      | "$"         | ""          | 2
  millions     | "$"         | "m"         | 1
  percent      | ""          | "%"         | 1
  thousands    | ""          | "k"         | 0
}

// A value counts its unit's last digit. It starts between `low` and `high`, and a revision moves it
// by up to `swing`.
pub table Metric | label: Str | source: Source | unit: Unit | months: Int | low: Int | high: Int
    | swing: Int {
  earnings    | "earnings per share"      | :company           | :dollars   | 3 | 60  | 380  | 14
  revenue     | "revenue"                 | :company           | :millions  | 3 | 900 | 8500 | 70
  margin      | "operating margin"        | :company           | :percent   | 3 | 70  | 260  | 12
  store_sales | "same-store sales growth" | :company           | :percent   | 1 | -15 | 60   | 8
  growth      | "GDP growth"              | :statistics_office | :percent   | 3 | -10 | 40   | 6
  hiring      | "net hiring"              | :statistics_office | :thousands | 1 | 40  | 290  | 35
  factories   | "factory output growth"   | :statistics_office | :percent   | 1 | -20 | 35   | 7
  housing     | "housing starts"          | :statistics_office | :thousands | 1 | 180 | 640  | 22
}

pub Metric is Json

const companies: List<Text> = [
  "Orrin & Vale", "Tamsworth Mills", "Bluequill Books", "Harrowgate Outfitters", "Pellam Grocers",
  "Nine Lanterns Tea", "Corvid Cycle Works", "Marlowe Pike Hardware",
]

const statistics_offices: List<Text> = [
  "Statistics Veldmark",
  "Arrow Isles Census Bureau",
  "Calderune Office of Figures",
  "Bank of Tessary",
]

pub fn Metric.publishers(self) -> List<Text> {
  match @source {
    :company => companies
    :statistics_office => statistics_offices
  }
}

// A new value is a multiple of this. Revenue is saved in tenths, but is invented in whole millions,
// so that no two values on a new timeline round to the same one.
pub fn Unit.step(self) -> Int {
  if self == :millions { 10 } else { 1 }
}

// `among` has the values on the same timeline. Revenue is written in whole millions, except where
// two of them would then look the same, and a wrong pick could pass for the right one.
pub fn Unit.show(self, value: Int, among: [Int]) -> Text {
  spec millions = (value + 5) / 10
  spec is_alone = every other in among {
    other == value or other < 10 * millions - 5 or other >= 10 * millions + 5
  }

  claim if self == :millions and value >= 0 and is_alone { result == "${millions}m" }
  claim if self == :millions and value >= 0 and not is_alone {
    result == "${value / 10}.{value % 10}m"
  }

  if self == :millions and not shares_a_million(value, among) {
    return @write(nearest_million(value), 0)
  }

  @write(value, @decimals)
}

fn Unit.write(self, digits: Int, decimals: Int) -> Text {
  scale = Int(10).pow(decimals)
  sign = if digits < 0 { "−" } else { "" }
  fraction = if decimals == 0 { "" } else { ".{(digits.abs() % scale).zero_pad(decimals)}" }
  "{sign}{@prefix}{digits.abs() / scale}{fraction}{@suffix}"
}

// A half goes up.
fn nearest_million(tenths: Int) -> Int {
  claim 10 * result - 5 <= tenths < 10 * result + 5

  tenths.floor_div(10) + (if tenths.floor_mod(10) >= 5 { 1 } else { 0 })
}

fn shares_a_million(tenths: Int, among: [Int]) -> Bool {
  among.any(other => other != tenths and nearest_million(other) == nearest_million(tenths))
}

pub proof fn values_that_differ_look_different(unit: Unit, among: [Int], one: Int, other: Int) {
  require one != other and among.has(one) and among.has(other)
  claim unit.show(one, among) != unit.show(other, among)
}

// As in "Q1 2019" or "Mar 2019".
pub fn period_name(period: Period) -> Text {
  "{short_period_name(period)} {date_of(period.first_day).year}"
}

pub fn short_period_name(period: Period) -> Text {
  (start, end) = (date_of(period.first_day), date_of(period.last_day))
  if start.month == end.month { return month_name(period.first_day) }
  "Q{end.month / 3}"
}
