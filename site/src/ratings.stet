// The form that rates a recommendation's reasoning, and the list of who has rated it.
import avatar { Avatar }
import icons { Icon }
import widgets/toasts
import ../../src/rating { Opinion, Rater }
import ../../src/reading { Details }
import ./badges { approvals }
import ./chair_forms { ChaseButton, LockButton }
import ./deciding { deciding }
import ./layout { TextArea }

pub view RatingForm(details: Details, decider: deciding) {
  live mine = details.ratings.mine

  // allow(unchecked-edit): it's their own rating, and `decider` says which wording it's of.
  <form
    class="card rating-form"
    on.submit={
      await decider.rate(form)
      toasts.show("Your rating is saved.", kind: :success)
    }
  >
    <hgroup>
      <h2>"Your rating"</h2>
      <p>
        "Judge the argument, and not how you expect it to turn out. Your rating is sealed until the lock. After that, the adviser and the committee see it with your name."
      </p>
    </hgroup>
    if @mine is none and details.ratings.mine_before_revision is some(earlier) {
      <div class="alert warning reminder">
        <p>
          "You rated an earlier version {earlier.opinion.name}. It has been revised, so please rate it again."
        </p>
        if not earlier.note.is_blank() {
          <p class="muted">"Your note was:"</p>
          <p class="note">{earlier.note}</p>
        }
      </div>
    }
    <fieldset class="choices" aria-label="Is the reasoning sound?">
      <Choice opinion={:sound} chosen={@mine?.opinion}>
        "Sound" <small>"I approve this reasoning."</small>
      </Choice>
      <Choice opinion={:weak} chosen={@mine?.opinion}>
        "Weak" <small>"It doesn't make the case."</small>
      </Choice>
    </fieldset>
    <TextArea label="Note (optional)" name="note" value={@mine?.note else ""}/>
    <footer>
      <button class.primary={@mine is none}>
        if @mine is none { "Save rating" } else { "Change rating" }
      </button>
    </footer>
  </form>
}

view Choice(opinion: Opinion, chosen: Opinion?, children: view()) {
  <label>
    <input type="radio" name="opinion" value={opinion} checked={chosen == opinion} required/>
    <span>children()</span>
  </label>
}

pub view RatingsCard(details: Details, decider: deciding, yet_to_rate: List<Text>) {
  live ratings = details.ratings

  <section class="card stack ratings">
    <h2>"Ratings"</h2>
    if @ratings.tally is some(tally) {
      <p class="tally">
        <strong>
          if tally.is_sound() { "Sound." } else { "Weak." }
        </strong>
        " {approvals(tally)}"
        if tally.approvals == tally.objections { ", and a tie isn't a majority" }
        "."
      </p>
    }
    if @ratings.raters.is_empty() { <p class="muted">"Nobody has rated this wording."</p> }
    <ul class="raters">
      for rater in @ratings.raters { <RaterRow rater={rater}/> }
      for i, name in yet_to_rate key i {
        <li class="muted"><Avatar name={name}/><span>{name}</span><small>"Not yet"</small></li>
      }
    </ul>
    <ChaseButton details={details}/>
    if details.actions.has(:lock) {
      <LockButton details={details} decider={decider} yet_to_rate={yet_to_rate}/>
    }
    if details.why_not_lock is some(reason) {
      <p class="alert">"You can't lock this now. {reason}"</p>
    }
  </section>
}

view RaterRow(rater: Rater) {
  <li>
    <Avatar name={rater.name}/>
    <span>{rater.name}</span>
    match rater.rating?.opinion {
      some(:sound) => <span class="badge primary"><Icon name={icons.thumbs_up}/>"Sound"</span>
      some(:weak) => <span class="badge"><Icon name={icons.thumbs_down}/>"Weak"</span>
      none => <span class="badge"><Icon name={icons.mail}/>"Sealed"</span>
    }
    if rater.rating is some(given) and not given.note.is_blank() {
      <p class="note">{given.note}</p>
    }
  </li>
}
