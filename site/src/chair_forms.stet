// What the chair does on a recommendation's screen.
import calls
import icons { Icon }
import locale
import widgets/dialog
import ../../share/figures
import ../../src/chairing
import ../../src/reading { Details }
import ./dates

pub view LockButton(details: Details, yet_to_rate: List<Text>) {
  live decision = calls.deciding_on(details.wording.version)

  <button
    class.primary={not details.actions.has(:rate) or details.ratings.mine is not none}
    on.click={
      if await dialog.confirm(
        "Lock this for good?",
        detail: lock_warning(details, yet_to_rate),
        accept: "Lock it",
      ) {
        await Server.chairing.lock(details.id, @decision.seen)
      }
    }
  >
    <Icon name={icons.lock}/>"Lock and open the ratings"
  </button>
}

fn lock_warning(details: Details, yet_to_rate: [Text]) -> Text {
  proposal = details.wording.proposal
  warning = "Its reasoning, its ratings and its target of {figures.goal(proposal.target)} on {dates.day(proposal.check_on)} can never be changed afterwards."
  if yet_to_rate.is_empty() { return warning }
  "{warning} {locale.list(yet_to_rate)} {if yet_to_rate.size == 1 { "hasn't" } else { "haven't" }} rated it yet."
}
