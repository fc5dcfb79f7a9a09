// What the person at a recommendation's screen knows of it, which may be less than is on show.
//
// They come to know something in just two ways:
// - `everything_in` the details is known when they open the screen, and when a decision is stopped.
// - A figure that they send from this screen is known once it's saved (`with_own_figure`).
import ../../share/figures { Figure }
import ../../src/reading { Details }

// The last figure that they sent. If no answer came, only the details can say whether it was saved.
pub type OwnFigure = not_sent | saved | unanswered(actual: Figure, note: Text)

pub type Known {
  pub readonly id: Text,
  pub readonly version: Int,
  earlier_figures: Int,  // How many they know of, apart from `own_figure`.
  own_figure: OwnFigure = :not_sent,
}

pub fn everything_in(details: Details) -> Known {
  Known { id: details.id, version: details.wording.version, earlier_figures: details.results.size }
}

// `details` are those that were on show when they sent it.
pub fn Known.with_own_figure(self, details: Details, own_figure: OwnFigure) -> Known {
  Known { ..self, earlier_figures: @figure_count(details), own_figure }
}

// How many of the recommendation's figures they know of.
pub fn Known.figure_count(self, details: Details) -> Int {
  // A figure is for the locked wording, so none counts as known until that does. This is how an
  // unread revision stops a correction, which names no wording.
  if @version != details.wording.version { return 0 }

  is_own_saved = match @own_figure {
    :not_sent => false
    :saved => true
    :unanswered(actual, note) => details.results.get(@earlier_figures) is some(next)
      and next.actual == actual
      and next.note == note
  }

  if is_own_saved { @earlier_figures + 1 } else { @earlier_figures }
}
