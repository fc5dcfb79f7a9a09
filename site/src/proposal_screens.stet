// The screens on which an adviser writes a recommendation.
import drafts
import editing { Draft }
import router
import ../../share/figures
import ../../share/proposal { AssetClass, Direction, Proposal, Target, Unit }
import ../../src/account
import ../../src/recommendations
import ./layout { Field, Shell }

view NewRecommendation() at "/new" in Shell {
  live me = await Server.account.me()

  <title>"New recommendation"</title>
  <hgroup>
    <h1>"New recommendation"</h1>
    <p>"The committee rates your reasoning before anyone knows the result."</p>
  </hgroup>
  if @me.may_write {
    <NewProposalForm/>
  } else {
    <p class="alert">"The chair locks and scores recommendations, and so can't write one."</p>
  }
}

view NewProposalForm() {
  var draft = Draft<Proposal>.blank().preset((edit new) => {
    new.target.direction.set(:at_least)
    new.target.unit.set(:percent)
  })

  <form
    class="proposal"
    edits={edit @draft}
    key={1}
    on.submit={
      id = await Server.recommendations.write(form)
      form.reset()
      router.push("/recommendations/{id}")
    }
  >
    <ProposalFields proposal={edit @draft}/>
    <drafts.Autosave name="new recommendation"/>
    <footer>
      <button
        type="button"
        on.click={
          form.reset()
          router.push("/")
        }
      >
        "Cancel"
      </button>
      <button class="primary">"Send to the committee"</button>
    </footer>
  </form>
}

view ProposalFields(edit proposal: Draft<Proposal>) {
  <section class="card stack">
    <h2>"The call"</h2>
    <div class="fields title-fields">
      <Field
        label="Recommendation"
        value={edit @proposal.title}
        placeholder="Buy, sell, hold or hedge what?"
        required
      />
      <div>
        <label>
          "Asset class"
          <select value={edit @proposal.asset_class} required>
            <option value="">"Choose…"</option>
            for choice in AssetClass.all key choice {
              <option value={choice}>{choice.label}</option>
            }
          </select>
        </label>
      </div>
    </div>
    <div>
      <label>
        "Reasoning"
        <textarea
          value={edit @proposal.reasoning}
          placeholder="What do you know today? Why does it point this way? What would prove you wrong?"
          required
        ></textarea>
      </label>
    </div>
  </section>
  <section class="card stack">
    <h2>"The test"</h2>
    <TargetFields target={edit @proposal.target}/>
    <div class="fields">
      <Field label="Check date" type="date" value={edit @proposal.check_on} required/>
    </div>
    <p class="muted" role="status">
      if @proposal.target.value() is some(target) {
        "It succeeds if the figure is {figures.goal(target)} on the check date. "
      }
      "Meeting the target exactly counts as success."
    </p>
  </section>
}

view TargetFields(edit target: Draft<Target>) {
  <Field
    label="What will be measured"
    value={edit @target.measure}
    placeholder="Such as total return in Singapore dollars, after fees"
    required
  />
  <div class="fields">
    <div>
      <label>
        "Success means"
        <select value={edit @target.direction}>
          for choice in Direction.all key choice { <option value={choice}>{choice.label}</option> }
        </select>
      </label>
    </div>
    <Field label="Target figure" value={edit @target.figure} autocomplete="off" required/>
    <div>
      <label>
        "Unit"
        <select value={edit @target.unit}>
          for choice in Unit.all key choice { <option value={choice}>{choice.label}</option> }
        </select>
      </label>
    </div>
  </div>
}
