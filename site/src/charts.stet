// The drawings of a pattern: the four verdicts, and how they've fallen over time.
import ../../share/dates
import ../../share/pattern { Decision, Quarter, Share }
import ../../share/verdict { Verdict }
import ./badges { VerdictIcon }
import ./journal_screen

pub fn percent(share: Share) -> Text { share.percent().map(number => "{number}%") else "–" }

// Reasoning goes down the side, and the result along the top.
pub view Matrix(decisions: List<Decision>, adviser_id: Text?) {
  <div class="matrix">
    <span></span>
    <span class="axis">"Target met"</span>
    <span class="axis">"Target missed"</span>
    <span class="axis side">"Sound"</span>
    <Quadrant verdict={:sound_and_successful} decisions={decisions} adviser_id={adviser_id}/>
    <Quadrant verdict={:sound_but_unlucky} decisions={decisions} adviser_id={adviser_id}/>
    <span class="axis side">"Weak"</span>
    <Quadrant verdict={:weak_but_lucky} decisions={decisions} adviser_id={adviser_id}/>
    <Quadrant verdict={:weak_and_failed} decisions={decisions} adviser_id={adviser_id}/>
  </div>
}

view Quadrant(verdict: Verdict, decisions: List<Decision>, adviser_id: Text?) {
  <a class="quadrant {verdict.name}" href={journal_screen.address_for(verdict, adviser_id)}>
    <strong>"{pattern.count(decisions, verdict)}"</strong>
    <VerdictIcon verdict={verdict}/>
    <b>{verdict.nickname}</b>
    <small>{verdict.label}</small>
  </a>
}

// One decision, as a small square that links to it.
pub view Mark(decision: Decision) {
  live label = "{decision.title}: {decision.verdict.label}, {dates.day(decision.check_on)}"

  <a
    class="mark {decision.verdict.name}"
    href="/recommendations/{decision.id}"
    aria-label={@label}
    data-tip={@label}
  >
    <VerdictIcon verdict={decision.verdict}/>
  </a>
}

pub view OverTime(decisions: List<Decision>) {
  live quarters = pattern.by_quarter(decisions)

  <section class="card stack">
    <hgroup>
      <h2>"Over time"</h2>
      <p>
        "The lines cover every decision so far. Each square is a decision, in the quarter of its check date."
      </p>
    </hgroup>
    <p class="legend">
      <span class="sound-line">"Reasoning was sound"</span>
      <span class="success-line">"Target was met"</span>
    </p>
    <div class="timeline-scroller">
      <div class="timeline" style.min-width="{@quarters.size * 3 + 3}rem">
        <div class="scale"><span>"100%"</span><span>"50%"</span><span>"0%"</span></div>
        <Lines quarters={@quarters}/>
        <span class="axis side">"Sound"</span>
        <Squares quarters={@quarters} is_sound={true}/>
        <span class="axis side">"Weak"</span>
        <Squares quarters={@quarters} is_sound={false}/>
        <span></span>
        <div class="quarters labels">
          for i, quarter in @quarters key i {
            <span>
              "Q{quarter.number}" if i == 0 or quarter.number == 1 { <b>" {quarter.year}"</b> }
            </span>
          }
        </div>
      </div>
    </div>
  </section>
}

// The lines stretch to fit, so the dots are elements of their own, which stay round.
view Lines(quarters: List<Quarter>) {
  <div class="quarters lines">
    <svg viewBox="0 0 {quarters.size * 2} 100" preserveAspectRatio="none" aria-hidden="true">
      <polyline class="success-line" points={points(quarters.map(it => it.successful_so_far))}/>
      <polyline class="sound-line" points={points(quarters.map(it => it.sound_so_far))}/>
    </svg>
    for i, quarter in quarters key i {
      label = "By the end of Q{quarter.number} {quarter.year}: {percent(quarter.sound_so_far)} sound, {percent(quarter.successful_so_far)} met the target"
      <div role="img" tabindex="0" aria-label={label} data-tip={label}>
        <i class="success-line" style.bottom="{height(quarter.successful_so_far)}%"></i>
        <i class="sound-line" style.bottom="{height(quarter.sound_so_far)}%"></i>
      </div>
    }
  </div>
}

fn height(share: Share) -> Int {
  share.percent() else panic("the first quarter has a decision")
}

// Each quarter is two units wide, and its point is in the middle.
fn points(shares: [Share]) -> Text {
  List.filled_by(shares.size, i => "{i * 2 + 1},{100 - height(shares[i])}").join(" ")
}

view Squares(quarters: List<Quarter>, is_sound: Bool) {
  <div class="quarters squares" class.above={is_sound} class.below={not is_sound}>
    for i, quarter in quarters key i {
      <div>
        for decision in quarter.decisions if decision.verdict.is_sound == is_sound {
          <Mark decision={decision}/>
        }
      </div>
    }
  </div>
}
