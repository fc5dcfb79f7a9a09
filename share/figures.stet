// Figures as the office types and reads them, such as "S$1,250,000" and "at least 8.5%".
import ./proposal { Target, Unit }

// Figures are exact, so that meeting a target exactly never depends on rounding.
pub type Amount = Decimal(4)

// This has a text of its own, since a plain Decimal's field would show 8 as "8.0000", and would ask
// whether "210,000" means 210.
pub data Figure { amount: Amount } where -limit < amount < limit

const limit: Amount = 1_000_000_000_000

pub fn Figure.new(amount: Amount) -> Figure {
  require -limit < amount < limit

  Figure { amount }
}

pub Figure is Shown {
  fn text(self) -> Text { digits(@amount) }
}

pub Figure is FromText {
  // A form puts "This" before it, and a full stop after.
  misfit = "can't be read as a figure. Enter a number such as 8.5 or 1,250,000, with up to 4 decimal places"

  fn read(text: Str) -> Figure? {
    typed = text.trim().replace("−", "-")
    if not has_commas_in_place(typed) { return none }
    amount = try Amount.read(typed.replace(",", ""))
    if -limit < amount < limit { Figure(amount) } else { none }
  }
}

// A comma may only separate thousands, so "1,5" and "0,125" are refused and not misread.
fn has_commas_in_place(typed: Str) -> Bool {
  if not typed.has(',') { return true }
  (whole, fraction) = typed.cut('.')
  number = whole.replace(",", "").to_int() else return false
  number.with_commas() == whole and not (fraction else "").has(',')
}

// Nothing is rounded, since the last digit may decide a verdict.
fn digits(amount: Amount, fewest_places: Int = 0) -> Text {
  units = amount.units.abs()
  whole = "{if amount < 0 { "-" } else { "" }}{(units / 10_000).with_commas()}"
  if units % 10_000 == 0 { return whole }
  var fraction = (units % 10_000).zero_pad(4)
  while fraction.size > fewest_places and fraction.ends_with("0") {
    fraction.truncate(fraction.size - 1)
  }

  "{whole}.{fraction}"
}

fn amount_in(unit: Unit, amount: Amount) -> Text {
  sign = if amount < 0 { "−" } else { "" }
  size = digits(amount.abs(), fewest_places: if unit is :sgd | :usd { 2 } else { 0 })
  "{sign}{unit.prefix}{size}{unit.suffix}"
}

pub fn text(figure: Figure, unit: Unit) -> Text { amount_in(unit, figure.amount) }

pub fn goal(target: Target) -> Text {
  "{target.direction.label} {text(target.figure, target.unit)}"
}

// Says how far the actual figure is from the target, as in "1.5 points above the target".
pub fn gap(target: Target, actual: Figure) -> Text {
  if actual == target.figure { return "exactly on target" }
  distance = (actual.amount - target.figure.amount).abs()
  size = match target.unit {
    :percent => "{digits(distance)} {if distance == 1 { "point" } else { "points" }}"
    else => amount_in(target.unit, distance)
  }

  "{size} {if actual.amount > target.figure.amount { "above" } else { "below" }} the target"
}
