// Sends the decisions that are made on a recommendation's screen.
//
// The screen follows changes, but the person at it may not have noticed them. So a decision is sent
// for the wording and figures that they know of, which may be older than those on show. The server
// refuses it if there are newer ones, and that refusal is how they come to know.
//
// calls.deciding_on won't do, since it takes whatever comes with the answer to any save for the
// person's own change.
import calls { CallError, Seen }
import router
import ../../share/figures { Figure }
import ../../src/chairing { Reason }
import ../../src/rating { Note, Opinion }
import ../../src/reading { Details }
import ../../src/recommendations

const why_stopped =
  "That wasn't saved, because this has changed since you opened it. Please check it and try again."

data Known {
  id: Text,
  version: Int,
  figures: Int,                         // How many.
  maybe_saved: (Figure, Text)? = none,  // Their own next one and its note, if no answer came.
}

fn all_of(details: Details) -> Known {
  Known { id: details.id, version: details.wording.version, figures: details.results.size }
}

// After Back, a screen shows what it last had, and then starts over if that has changed. This
// outlasts the screen, so that it doesn't then take the change for read.
var last_known: Known? = none

pub helper deciding(details: Details) {
  var known = match @last_known {
    some(last) if router.arrival == :back_forward and last.id == details.id => last
    else => all_of(details)
  }

  var is_being_told = false

  // allow(unchecked-edit): a refresh doesn't change what's known.
  live version = Seen.of(@known.version)

  live figures = match details.results.get(@known.figures) {
    some(next) if (next.actual, next.note) == @known.maybe_saved => @known.figures + 1
    else => @known.figures
  }

  // The refusal may have brought newer details, and a handler only has those that it began with.
  task catch_up {
    run while @is_being_told

    (@known, @is_being_told) = (all_of(details), false)
  }

  task remember {
    restart on @known

    @last_known = @known
  }

  pub fn rate(opinion: Opinion, note: Note) {
    await send(() => await Server.rating.rate(details.id, @version, opinion, note))
  }

  pub fn lock() {
    await send(() => await Server.chairing.lock(details.id, @version))
  }

  pub fn withdraw(reason: Reason) {
    await send(() => await Server.recommendations.withdraw(details.id, @version, reason))
  }

  pub fn enter_result(actual: Figure, note: Note) {
    await add_figure(actual, note, () => {
      await Server.chairing.enter_result(details.id, actual, note)
    })
  }

  pub fn correct_result(actual: Figure, reason: Reason) {
    await add_figure(actual, reason, () => {
      // allow(unchecked-edit): a refresh only adds their own figure to what's known.
      await Server.chairing.correct_result(details.id, Seen.of(@figures), actual, reason)
    })
  }

  fn send(call: fn() fails CallError) {
    await call() catch e {
      if e.code != "changed_elsewhere" { fail e }
      @is_being_told = true
      fail CallError { ..e, message: why_stopped }
    }
  }

  fn add_figure(actual: Figure, note: Str, call: fn() fails CallError) {
    // A correction doesn't name a wording, so an unread one leaves the count behind to stop it.
    if @known.version != details.wording.version { return await send(call) }

    before = Known { ..@known, figures: @figures, maybe_saved: none }
    await send(call) catch e {
      if e.kind is :uncertain { @known = Known { ..before, maybe_saved: (actual, note) } }
      fail e
    }

    @known = Known { ..before, figures: before.figures + 1 }
  }
}
