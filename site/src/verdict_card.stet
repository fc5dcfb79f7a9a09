// The verdict on a recommendation, and the two findings that it rests on.
import ../../share/figures
import ../../share/verdict { Verdict }
import ../../src/reading { Details }
import ./badges { VerdictIcon, approvals }
import ./chair_forms { CorrectionDialog }
import ./deciding { deciding }

pub view VerdictCard(details: Details, decider: deciding) {
  var is_correcting = false

  given = details.verdict else return
  tally = details.ratings.tally else return
  latest = details.results.last() else return
  target = details.wording.proposal.target

  <section class="card stack verdict-card {given.name}">
    <hgroup>
      <h2><VerdictIcon verdict={given}/>{given.nickname}</h2>
      <p>{lesson(given)}</p>
    </hgroup>
    <dl class="facts">
      <div>
        <dt>"The reasoning"</dt>
        <dd class="figure">
          if given.is_sound { "Sound" } else { "Weak" }
        </dd>
        <dd>{approvals(tally)}</dd>
      </div>
      <div>
        <dt>"The actual figure"</dt>
        <dd class="figure">{figures.text(latest.actual, target.unit)}</dd>
        <dd>{figures.gap(target, latest.actual)}</dd>
      </div>
    </dl>
    if details.actions.has(:correct_result) {
      <p><button class="link" on.click={@is_correcting = true}>"Correct the figure"</button></p>
    }
  </section>
  if @is_correcting {
    <CorrectionDialog details={details} decider={decider} on.close={@is_correcting = false}/>
  }
}

table lesson(given: Verdict) -> Str {
  :sound_and_successful => "The committee approved the reasoning, and the target was met."
  :sound_but_unlucky    => "The committee approved the reasoning, but the target was missed."
  :weak_but_lucky       => "The target was met, but the reasoning hadn't won over the committee."
  :weak_and_failed      => "The reasoning didn't win over the committee, and the target was missed."
}
