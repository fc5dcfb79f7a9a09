// What each revision changed, so that someone who is asked to rate again needn't hunt for it.
import extra/diff_view
import extra/prose_diff { Paragraph }
import ../../share/dates
import ../../share/figures
import ../../share/proposal { Proposal }
import ../../src/reading { Revision }

// The server sends a few at a time. `through` is the newest to ask for, or none for the latest.
pub view Revisions(revisions: List<Revision>, edit through: Int?) {
  live oldest = revisions.last()?.version else 2

  for revision in revisions {
    <details class="revision">
      <summary>
        "What changed in version {revision.version}, on {dates.day_of(revision.at)}"
      </summary>
      <diff_view.Prose before={paragraphs(revision.before)} after={paragraphs(revision.after)}/>
    </details>
  }
  if @oldest > 2 or @through is not none {
    <p class="row">
      <button disabled={@oldest == 2} on.click={@through = @oldest - 1}>"Earlier changes"</button>
      <button disabled={@through is none} on.click={@through = none}>"Latest changes"</button>
    </p>
  }
}

fn paragraphs(proposal: Proposal) -> List<Paragraph> {
  prose_diff.from_text("""
    {proposal.title} ({proposal.asset_class.label})
    {proposal.reasoning}
    Target: {proposal.target.measure}, {figures.goal(proposal.target)}
    Check date: {dates.day(proposal.check_on)}
    """)
}
