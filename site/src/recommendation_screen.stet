// One recommendation, from its reasoning to its verdict.
import ../../share/figures
import ../../share/proposal { Proposal }
import ../../src/reading
import ./dates
import ./layout { Shell }

view RecommendationScreen(id: Text) at "/recommendations/{id}" in Shell {
  live details = await Server.reading.details(id)
  live proposal = @details.proposal

  <title>{@proposal.title}</title>
  <header>
    <hgroup>
      <h1>{@proposal.title}</h1>
      <p>"{@details.author} · {@proposal.asset_class.label}"</p>
    </hgroup>
  </header>
  <div class="with-aside">
    <div class="stack">
      <section class="card stack">
        <h2>"Reasoning"</h2>
        <p class="reasoning">{@proposal.reasoning}</p>
      </section>
    </div>
    <aside class="stack"><TargetCard proposal={@proposal}/></aside>
  </div>
}

view TargetCard(proposal: Proposal) {
  <section class="card stack">
    <h2>"Target"</h2>
    <dl class="facts">
      <div>
        <dt>{proposal.target.measure}</dt>
        <dd class="figure">{figures.goal(proposal.target)}</dd>
      </div>
      <div><dt>"Check date"</dt><dd>{dates.day(proposal.check_on)}</dd></div>
    </dl>
  </section>
}
