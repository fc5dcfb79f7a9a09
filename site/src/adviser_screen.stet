// One adviser's pattern.
import ../../share/dates
import ../../share/pattern { Decision, Share }
import ../../src/patterns { Record }
import ./badges { StatusBadge }
import ./charts { Matrix, OverTime, percent }
import ./layout { Shell }

view AdviserScreen(id: Text) at "/advisers/{id}" in Shell {
  live record = await Server.patterns.adviser(id)
  live decisions = @record.decisions

  <title>"{@record.name}'s pattern"</title>
  <header>
    <hgroup>
      <h1>"{@record.name}'s pattern"</h1>
      <p>
        "{@decisions.size} judged · {@record.in_progress} in progress · {@record.withdrawn} withdrawn · {@record.lapsed} lapsed"
      </p>
    </hgroup>
  </header>
  <Pattern decisions={@decisions} adviser_id={id}/>
  if not @decisions.is_empty() {
    <section class="card stack">
      <h2>"Decisions"</h2>
      <ul class="list entries">
        for decision in @decisions.reversed() {
          <li>
            <div>
              <a href="/recommendations/{decision.id}">{decision.title}</a>
              <small>{dates.day(decision.check_on)}</small>
            </div>
            <StatusBadge status={:judged} verdict={decision.verdict}/>
          </li>
        }
      </ul>
    </section>
  }
}

// The whole office's pattern is drawn with this too.
pub view Pattern(decisions: List<Decision>, adviser_id: Text? = none) {
  if decisions.is_empty() {
    <p class="empty">
      "Nothing has been judged yet. A pattern appears once the chair has entered a result."
    </p>
  } else {
    <div class="pattern">
      <section class="card"><Matrix decisions={decisions} adviser_id={adviser_id}/></section>
      <section class="card stack">
        <p class="reading">{pattern.reading(decisions)}</p>
        <dl class="rates">
          <Rate label="Reasoning was sound" share={pattern.sound(decisions)}/>
          <Rate label="Target was met" share={pattern.successful(decisions)}/>
          <Rate label="Met after sound reasoning" share={pattern.successful_when(decisions, true)}/>
          <Rate label="Met after weak reasoning" share={pattern.successful_when(decisions, false)}/>
        </dl>
      </section>
    </div>
    <OverTime decisions={decisions}/>
  }
}

view Rate(label: Str, share: Share) {
  <div>
    <dt>{label}</dt>
    <dd><strong>{percent(share)}</strong> <small>" {share.part} of {share.whole}"</small></dd>
  </div>
}
