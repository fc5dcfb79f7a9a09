// The screens on which an adviser writes a recommendation, and revises it.
import drafts
import editing { Draft }
import router
import time
import ../../share/dates
import ../../share/figures
import ../../share/last_days
import ../../share/proposal { AssetClass, Direction, Proposal, Target, Unit }
import ../../share/singapore
import ../../src/account
import ../../src/reading { Details }
import ../../src/recommendations
import ./layout { Field, Shell, TextArea }

view NewRecommendation() at "/new" in Shell {
  live me = await Server.account.me()
  live today = await Server.recommendations.today()

  <title>"New recommendation"</title>
  <header>
    <hgroup>
      <h1>"New recommendation"</h1>
      <p>"The committee rates your reasoning before anyone knows the result."</p>
    </hgroup>
  </header>
  if @me.may_write {
    <NewProposalForm today={@today}/>
  } else {
    <p class="alert">"The chair locks and scores recommendations, and so can't write one."</p>
  }
}

view NewProposalForm(today: time.Date) {
  var draft = Draft<Proposal>.blank().preset((edit new) => {
    new.target.direction.set(:at_least)
    new.target.unit.set(:percent)
  })

  <form
    class="proposal"
    edits={edit @draft}
    key={1}
    on.submit={
      id = await Server.recommendations.write(form)
      form.reset()
      router.push("/recommendations/{id}")
    }
  >
    <ProposalFields proposal={edit @draft} first_day={today}/>
    <drafts.Autosave name="new recommendation"/>
    <footer>
      <button
        type="button"
        on.click={
          form.reset()
          router.push("/")
        }
      >
        "Cancel"
      </button>
      <button class="primary">"Send to the committee"</button>
    </footer>
  </form>
}

view ReviseRecommendation(id: Text) at "/recommendations/{id}/revise" in Shell {
  live details = await Server.reading.details(id)

  <title>"Revise a recommendation"</title>
  <header>
    <hgroup>
      <h1>"Revise your recommendation"</h1>
      <p>
        "Any change sets aside the ratings so far. The committee sees what changed, and rates afresh."
      </p>
    </hgroup>
  </header>
  if @details.why_not_revise is some(reason) {
    <p class="alert warning">"You can't revise this recommendation now. {reason}"</p>
  }

  // The form stays even so, or a lock that came while someone was typing would take their text.
  <RevisionForm details={@details}/>
}

view RevisionForm(details: Details) {
  var draft = Draft.of(details.wording.proposal)

  <form
    class="proposal"
    edits={edit @draft}
    key={details.id}
    on.submit={
      await Server.recommendations.revise(details.id, form)
      router.push("/recommendations/{details.id}")
    }
  >
    <ProposalFields proposal={edit @draft} first_day={singapore.date(details.first_written_at)}/>
    <drafts.Autosave name="revision"/>
    <footer>
      <button
        type="button"
        on.click={
          form.reset()
          router.push("/recommendations/{details.id}")
        }
      >
        "Cancel"
      </button>
      <button class="primary" disabled={not details.actions.has(:revise)}>"Save revision"</button>
    </footer>
  </form>
}

view ProposalFields(edit proposal: Draft<Proposal>, first_day: time.Date) {
  <div class="card stack">
    <h2>"The call"</h2>
    <div class="fields title-fields">
      <Field
        label="Recommendation"
        value={edit @proposal.title}
        placeholder="Buy, sell, hold or hedge what?"
        required
      />
      <div>
        <label>
          "Asset class"
          <select value={edit @proposal.asset_class} required>
            <option value="">"Choose…"</option>
            for choice in AssetClass.all key choice {
              <option value={choice}>{choice.label}</option>
            }
          </select>
        </label>
      </div>
    </div>
    <TextArea
      label="Reasoning"
      value={edit @proposal.reasoning}
      placeholder="What do you know today? Why does it point this way? What would prove you wrong?"
      required
    />
  </div>
  <div class="card stack">
    <h2>"The test"</h2>
    <TargetFields target={edit @proposal.target}/>
    <div class="fields">
      <Field label="Check date" type="date" value={edit @proposal.check_on} required/>
    </div>
    <p class="muted" role="status">
      if @proposal.target.value() is some(target) and @proposal.check_on.value() is some(day) {
        "It succeeds if the figure is {figures.goal(target)} on {dates.day(day)}. "
      }
      "Meeting the target exactly counts as success."
    </p>
    <p class="muted last-days" role="status">
      if @proposal.check_on.value() is some(day) and day > first_day {
        last = last_days.of(first_day, day)
        "The last day for changes is {dates.day(last.changes)}, and the last day for ratings is {dates.day(last.ratings)}."
      } else {
        "The check date sets the last days for changes and for ratings."
      }
    </p>
  </div>
}

view TargetFields(edit target: Draft<Target>) {
  <Field
    label="What will be measured"
    value={edit @target.measure}
    placeholder="Such as total return in Singapore dollars, after fees"
    required
  />
  <div class="fields">
    <div>
      <label>
        "Success means"
        <select value={edit @target.direction}>
          for choice in Direction.all key choice { <option value={choice}>{choice.label}</option> }
        </select>
      </label>
    </div>
    <Field label="Target figure" value={edit @target.figure} autocomplete="off" required/>
    <div>
      <label>
        "Unit"
        <select value={edit @target.unit}>
          for choice in Unit.all key choice { <option value={choice}>{choice.label}</option> }
        </select>
      </label>
    </div>
  </div>
}
