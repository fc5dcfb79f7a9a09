// What the chair does on a recommendation's screen.
import icons { Icon }
import locale
import widgets/dialog
import widgets/toasts
import ../../share/dates
import ../../share/figures
import ../../share/proposal { Target }
import ../../src/chairing
import ../../src/reading { Details }
import ./deciding { deciding }
import ./layout { Field, TextArea }

pub view ChaseButton(details: Details) {
  if details.actions.has(:chase) {
    <button
      on.click={
        await Server.chairing.chase(details.id)
        toasts.show("A mail is on its way to those who have yet to rate.", kind: :success)
      }
    >
      <Icon name={icons.bell}/>"Chase ratings"
    </button>
  }
  if details.last_chased_at is some(at) {
    <small class="muted chased">"Last chased on {dates.day_and_time(at)}"</small>
  }
}

pub view LockButton(details: Details, decider: deciding, yet_to_rate: List<Text>) {
  <button
    class.primary={not details.actions.has(:rate) or details.ratings.mine is not none}
    on.click={
      if await dialog.confirm(
        "Lock this for good?",
        detail: lock_warning(details, yet_to_rate),
        accept: "Lock it",
      ) {
        await decider.lock()
      }
    }
  >
    <Icon name={icons.lock}/>"Lock and open the ratings"
  </button>
}

fn lock_warning(details: Details, yet_to_rate: [Text]) -> Text {
  proposal = details.wording.proposal
  warning = "Its reasoning, its ratings and its target of {figures.goal(proposal.target)} on {dates.day(proposal.check_on)} can never be changed afterwards."
  if yet_to_rate.is_empty() { return warning }
  "{warning} {locale.list(yet_to_rate)} {if yet_to_rate.size == 1 { "hasn't" } else { "haven't" }} rated it yet."
}

pub view ResultForm(details: Details, decider: deciding) {
  live proposal = details.wording.proposal

  // allow(unchecked-edit): the fields start blank, and a second figure is refused.
  <form class="card" on.submit={await decider.enter_result(form)}>
    <hgroup>
      <h2>"What happened?"</h2>
      <p>"{@proposal.target.measure}, as of {dates.day(@proposal.check_on)}."</p>
    </hgroup>
    <ActualField target={@proposal.target}/>
    <TextArea label="Source or note (optional)" name="note"/>
    <footer><button class="primary">"Enter the result"</button></footer>
  </form>
}

pub view CorrectionDialog(details: Details, decider: deciding, on.close) {
  <dialog.Dialog aria-label="Correction" on.close={on.close()}>
    <h2>"Correction"</h2>
    // allow(unchecked-edit): the fields start blank, and `decider` says what's being corrected.
    <form
      on.submit={
        await decider.correct_result(form)
        on.close()
      }
    >
      <p>"The verdict will follow the new figure, and the earlier one stays on show."</p>
      <ActualField target={details.wording.proposal.target}/>
      <TextArea label="Why is it being corrected?" name="reason" required/>
      <footer>
        <button type="button" on.click={on.close()}>"Cancel"</button>
        <button class="primary">"Save correction"</button>
      </footer>
    </form>
  </dialog.Dialog>
}

view ActualField(target: Target) {
  <div class="actual">
    <label>
      "Actual figure"
      <span class="input">
        if not target.unit.prefix.is_empty() { <span>{target.unit.prefix}</span> }
        <input name="actual" aria-label="Actual figure" autocomplete="off" required/>
        if not target.unit.suffix.is_empty() { <span>{target.unit.suffix}</span> }
      </span>
      <small>"The target was {figures.goal(target)}."</small>
    </label>
  </div>
}
