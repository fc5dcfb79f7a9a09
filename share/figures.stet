// Figures as the office writes them, such as "S$1,250,000" and "at least 8.5%".
import ./proposal { Amount, Figure, Target, Unit }

// Nothing is rounded, since the last digit may decide a verdict.
pub fn text(amount: Amount, unit: Unit) -> Text {
  sign = if amount < 0 { "−" } else { "" }
  units = amount.units.abs()
  var fraction = (units % 10_000).zero_pad(4)
  fewest_places = if unit is :sgd | :usd and fraction != "0000" { 2 } else { 0 }
  while fraction.size > fewest_places and fraction.ends_with("0") {
    fraction.truncate(fraction.size - 1)
  }

  point = if fraction.is_empty() { "" } else { "." }
  "{sign}{unit.prefix}{(units / 10_000).with_commas()}{point}{fraction}{unit.suffix}"
}

// As it would be typed into a field, such as "-1250.5".
pub fn plain(amount: Amount) -> Text { text(amount, :number).replace(",", "").replace("−", "-") }

pub fn goal(target: Target) -> Text {
  "{target.direction.label} {text(target.figure, target.unit)}"
}

// Says how far the actual figure is from the target, as in "1.5 points above the target".
pub fn gap(target: Target, actual: Figure) -> Text {
  if actual == target.figure { return "exactly on target" }
  distance: Amount = (actual - target.figure).abs()
  size = match target.unit {
    :percent => "{text(distance, :number)} {if distance == 1 { "point" } else { "points" }}"
    else => text(distance, target.unit)
  }

  "{size} {if actual > target.figure { "above" } else { "below" }} the target"
}
