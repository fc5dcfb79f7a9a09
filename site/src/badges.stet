// The small labels that say where a recommendation stands.
import ../../share/status { Status }
import ../../share/verdict { Tally }

pub view StatusBadge(status: Status) {
  <span class="badge" class.primary={status == :open} class.warning={status == :closed}>
    {status.label}
  </span>
}

pub fn approvals(tally: Tally) -> Text { "{tally.approvals} of {tally.raters()} approved" }
