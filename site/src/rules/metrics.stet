// The figures that get invented, and who publishes them.
import json { Json }
import ./calendar { date_of, month_name }
import ./timeline { Period }

pub type Source = company | statistics_office

pub table Unit | prefix: Str | suffix: Str | decimals: Int {
  dollars      | "$"         | ""          | 2
  millions     | "$"         | "m"         | 1
  percent      | ""          | "%"         | 1
  thousands    | ""          | "k"         | 0
}

// A value counts its unit's last digit. It starts between `low` and `high`, and a revision moves it
// by up to `swing`.
pub table Metric | label: Str | source: Source | unit: Unit | months: Int | low: Int | high: Int
    | swing: Int {
  earnings    | "earnings per share"      | :company           | :dollars   | 3 | 60  | 380  | 14
  revenue     | "revenue"                 | :company           | :millions  | 3 | 900 | 8500 | 70
  margin      | "operating margin"        | :company           | :percent   | 3 | 70  | 260  | 12
  store_sales | "same-store sales growth" | :company           | :percent   | 1 | -15 | 60   | 8
  growth      | "GDP growth"              | :statistics_office | :percent   | 3 | -10 | 40   | 6
  hiring      | "net hiring"              | :statistics_office | :thousands | 1 | 40  | 290  | 35
  factories   | "factory output growth"   | :statistics_office | :percent   | 1 | -20 | 35   | 7
  housing     | "housing starts"          | :statistics_office | :thousands | 1 | 180 | 640  | 22
}

pub Metric is Json

const companies: List<Text> = [
  "Orrin & Vale", "Tamsworth Mills", "Bluequill Books", "Harrowgate Outfitters", "Pellam Grocers",
  "Nine Lanterns Tea", "Corvid Cycle Works", "Marlowe Pike Hardware",
]

const statistics_offices: List<Text> = [
  "Statistics Veldmark",
  "Arrow Isles Census Bureau",
  "Calderune Office of Figures",
  "Bank of Tessary",
]

pub fn Metric.publishers(self) -> List<Text> {
  match @source {
    :company => companies
    :statistics_office => statistics_offices
  }
}

// No digit is dropped, so values that differ also look different.
pub fn Unit.show(self, value: Int) -> Text {
  scale = Int(10).pow(@decimals)
  sign = if value < 0 { "−" } else { "" }
  fraction = if @decimals == 0 { "" } else { ".{(value.abs() % scale).zero_pad(@decimals)}" }
  "{sign}{@prefix}{value.abs() / scale}{fraction}{@suffix}"
}

pub proof fn values_that_differ_look_different(unit: Unit, one: Int, other: Int) {
  require one != other
  claim unit.show(one) != unit.show(other)
}

// As in "Q1 2019" or "Mar 2019".
pub fn period_name(period: Period) -> Text {
  "{short_period_name(period)} {date_of(period.first_day).year}"
}

pub fn short_period_name(period: Period) -> Text {
  (start, end) = (date_of(period.first_day), date_of(period.last_day))
  if start.month == end.month { return month_name(period.first_day) }
  "Q{end.month / 3}"
}
