// What an adviser writes down. A form shows the message that follows each `where`.
import time
import ./figures { Figure }

pub type Title = Text
  where not it.is_blank() and it.char_count() <= 140,
    "Say what you recommend, in up to 140 characters."

pub type Reasoning = Text
  where not it.is_blank() and it.char_count() <= 10_000,
    "Give your reasoning, in up to 10,000 characters."

pub type Measure = Text
  where not it.is_blank() and it.char_count() <= 140,
    "Say what will be measured, in up to 140 characters."

pub table Direction | label: Str {
  at_least          | "at least"
  at_most           | "at most"
}

pub table Unit | label: Str          | prefix: Str | suffix: Str {
  percent      | "Percent"           | ""          | "%"
  sgd          | "Singapore dollars" | "S$"        | ""
  usd          | "US dollars"        | "US$"       | ""
  multiple     | "Multiple"          | ""          | "×"
  number       | "Plain number"      | ""          | ""
}

pub table AssetClass | label: Str {
  equities           | "Equities"
  bonds              | "Bonds"
  private_markets    | "Private markets"
  property           | "Property"
  currencies         | "Currencies and cash"
  other              | "Other"
}

pub data Target { measure: Measure, direction: Direction, figure: Figure, unit: Unit }

pub data Proposal {
  title: Title,
  asset_class: AssetClass,
  reasoning: Reasoning,
  target: Target,
  check_on: time.Date,
}
