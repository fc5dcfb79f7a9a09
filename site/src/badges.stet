// The small labels that say where a recommendation stands.
import icons { Icon }
import ../../share/status { Status }
import ../../share/verdict { Tally, Verdict }

// Once there's a verdict, it takes the place of the status.
pub view StatusBadge(status: Status, verdict: Verdict?) {
  if verdict is some(given) {
    <span class="badge verdict {given.name}"><VerdictIcon verdict={given}/>{given.label}</span>
  } else {
    <span class="badge stage" class.in-progress={status.is_in_progress}>{status.label}</span>
  }
}

// Each verdict has a shape as well as a color.
pub view VerdictIcon(verdict: Verdict) {
  match verdict {
    :sound_and_successful => <Icon name={icons.check}/>
    :sound_but_unlucky => <Icon name={icons.cloud_rain}/>
    :weak_but_lucky => <Icon name={icons.sun}/>
    :weak_and_failed => <Icon name={icons.x}/>
  }
}

pub fn approvals(tally: Tally) -> Text { "{tally.approvals} of {tally.raters()} approved" }
