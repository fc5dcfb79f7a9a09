// What the scenes share. A scene starts on 1 March 2027, at 17:00 in Singapore.
import time
import ../share/proposal { Proposal, Target }

pub fn date(text: Str) -> time.Date { time.Date.parse(text) else panic("that isn't a date") }

// Its target is a return of at least 8%.
pub fn proposal(title: Str = "Buy Singapore REITs", check_on: Str = "2027-03-03") -> Proposal {
  Proposal {
    title,
    asset_class: :property,
    reasoning: "Rates have peaked, and yields are well above their average.",
    target: Target { measure: "Total return", direction: :at_least, figure: 8, unit: :percent },
    check_on: date(check_on),
  }
}
