// One recommendation, from its reasoning to its verdict.
import icons { Icon }
import widgets/dialog
import ../../share/dates
import ../../share/figures
import ../../share/last_days { LastDays }
import ../../share/proposal { Proposal }
import ../../share/singapore
import ../../src/rating
import ../../src/reading { Details }
import ./badges { StatusBadge }
import ./chair_forms { ResultForm }
import ./deciding { deciding }
import ./layout { Shell, TextArea }
import ./ratings { RatingForm, RatingsCard }
import ./revisions { Revisions }
import ./verdict_card { VerdictCard }

view RecommendationScreen(id: Text, edit through: Int? = none) at "/recommendations/{id}" in Shell {
  live details = await Server.reading.details(id)
  live revisions = await Server.reading.revisions(id, @through)
  live yet_to_rate = await Server.rating.yet_to_rate(id)
  live proposal = @details.wording.proposal

  // This belongs here, since a dialog or a button that comes and goes would miss a change from
  // before it was drawn.
  live decider = deciding(@details)

  <title>{@proposal.title}</title>
  <header>
    <hgroup>
      <h1>{@proposal.title}</h1>
      <p class="byline">
        <StatusBadge status={@details.status} verdict={@details.verdict}/>
        <a href="/advisers/{@details.author_id}">{@details.author}</a>
        <span>{@proposal.asset_class.label}</span>
      </p>
    </hgroup>
    <AuthorButtons details={@details} decider={@decider}/>
  </header>
  if @details.withdrawal is some(withdrawal) {
    <p class="alert">"Withdrawn on {dates.day_of(withdrawal.at)}: {withdrawal.reason}"</p>
  }
  if @details.status == :closed {
    <p class="alert warning">
      "The last day for ratings was {dates.day(@details.last_days.ratings)}. The chair has yet to lock this."
    </p>
  }
  if @details.status == :lapsed { <p class="alert">{why_lapsed(@details)}</p> }
  <div class="with-aside">
    <div class="stack">
      if @details.actions.has(:enter_result) {
        <ResultForm details={@details} decider={@decider}/>
      }
      <VerdictCard details={@details} decider={@decider}/>
      <section class="card stack">
        <h2>"Reasoning"</h2>
        <p class="reasoning">{@proposal.reasoning}</p>
        <Revisions revisions={@revisions} through={edit @through}/>
      </section>
      if @details.actions.has(:rate) {
        <RatingForm details={@details} decider={@decider}/>
      }
    </div>
    <aside class="stack">
      <TargetCard proposal={@proposal}/>
      if @details.status == :open { <LastDaysCard last={@details.last_days}/> }
      <RatingsCard details={@details} decider={@decider} yet_to_rate={@yet_to_rate}/>
      <History details={@details}/>
    </aside>
  </div>
}

fn why_lapsed(details: Details) -> Text {
  ending =
    "by {dates.day(details.last_days.ratings)}, the last day for ratings, so it gets no verdict."
  if details.wording.version == 1 { return "Nobody rated this {ending}" }
  day = dates.day_of(details.wording.written_at)
  "This was revised on {day}, which set aside any earlier ratings. Nobody rated the new wording {ending}"
}

view TargetCard(proposal: Proposal) {
  <section class="card stack">
    <h2>"Target"</h2>
    <dl class="facts">
      <div>
        <dt>{proposal.target.measure}</dt>
        <dd class="figure">{figures.goal(proposal.target)}</dd>
      </div>
      <div><dt>"Check date"</dt><dd>{dates.day(proposal.check_on)}</dd></div>
    </dl>
  </section>
}

view LastDaysCard(last: LastDays) {
  <section class="card stack last-days">
    <h2>"Last days"</h2>
    <dl class="facts">
      <div><dt>"For changes"</dt><dd>{dates.day(last.changes)}</dd></div>
      <div><dt>"For ratings"</dt><dd>{dates.day(last.ratings)}</dd></div>
    </dl>
    <small class="muted">"Each ends at midnight in Singapore."</small>
  </section>
}

view History(details: Details) {
  <ol class="history" aria-label="History">
    <li>"Written on {dates.day_of(details.first_written_at)}"</li>
    if details.wording.version > 1 {
      <li>"Last revised on {dates.day_of(details.wording.written_at)}"</li>
    }
    if details.lock is some(lock) {
      <li>
        "Locked by {lock.chair} on {dates.day_of(lock.at)}"
        if singapore.has_arrived(details.wording.proposal.check_on, lock.at) {
          ", which was late. Rating had already closed."
        }
      </li>
    }
    for i, entry in details.results key i {
      <li>
        if i == 0 { "Entered as " } else { "Corrected to " }
        "{figures.text(entry.actual, details.wording.proposal.target.unit)} by {entry.chair} on {dates.day_of(entry.at)}"
        if not entry.note.is_blank() { ": {entry.note}" }
      </li>
    }
  </ol>
}

view AuthorButtons(details: Details, decider: deciding) {
  var is_withdrawing = false

  if details.actions.has(:revise) {
    <a class="button" href="/recommendations/{details.id}/revise">
      <Icon name={icons.pencil}/>"Revise"
    </a>
  }
  if details.actions.has(:withdraw) {
    <button class="ghost" on.click={@is_withdrawing = true}>"Withdraw"</button>
  }
  if @is_withdrawing {
    <WithdrawDialog decider={decider} on.close={@is_withdrawing = false}/>
  }
}

view WithdrawDialog(decider: deciding, on.close) {
  <dialog.Dialog aria-label="Withdraw this recommendation?" on.close={on.close()}>
    <h2>"Withdraw this recommendation?"</h2>
    <form
      on.submit={
        await decider.withdraw(form)
        on.close()
      }
    >
      <p>"It stays in the journal and on your record as withdrawn, and can't be reopened."</p>
      <TextArea label="Why are you withdrawing it?" name="reason" required/>
      <footer>
        <button type="button" on.click={on.close()}>"Keep it"</button>
        <button class="danger">"Withdraw it"</button>
      </footer>
    </form>
  </dialog.Dialog>
}
