// What each revision changed, so that someone who is asked to rate again needn't hunt for it.
import extra/diff_view
import extra/prose_diff { Paragraph }
import ../../share/figures
import ../../share/proposal { Proposal }
import ../../src/reading { Details, Wording }
import ./dates

pub view Revisions(details: Details) {
  for i, earlier in details.earlier_wordings {
    later = if i == 0 { details.wording } else { details.earlier_wordings[i - 1] }
    <Revision earlier={earlier} later={later}/>
  }
}

view Revision(earlier: Wording, later: Wording) {
  <details class="revision">
    <summary>
      "What changed in version {later.version}, on {dates.day_of(later.written_at)}"
    </summary>
    <diff_view.Prose before={paragraphs(earlier.proposal)} after={paragraphs(later.proposal)}/>
  </details>
}

fn paragraphs(proposal: Proposal) -> List<Paragraph> {
  prose_diff.from_text("""
    {proposal.title} ({proposal.asset_class.label})
    {proposal.reasoning}
    Target: {proposal.target.measure}, {figures.goal(proposal.target)}
    Check date: {dates.day(proposal.check_on)}
    """)
}
