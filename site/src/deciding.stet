// Sends the decisions that are made on a recommendation's screen.
//
// The screen follows changes, but the person at it may not have noticed them. So a decision is sent
// for the wording and figures that they know of (known.stet). The server refuses it if there are
// newer ones, and that refusal is how they come to know.
//
// calls.deciding_on won't do, since it takes whatever comes with the answer to any save for the
// person's own change.
import calls { CallError, Seen }
import router
import ../../share/figures { Figure }
import ../../src/chairing { Reason }
import ../../src/rating { Note, Opinion }
import ../../src/reading { Details }
import ../../src/recommendations
import ./known { Known, everything_in }

const why_stopped =
  "That wasn't saved, because this has changed since you opened it. Please check it and try again."

// After Back, a screen shows what it last had, and then starts over if that has changed. This
// outlasts the screen, so that it doesn't then take the change for read.
var last_known: Known? = none

pub helper deciding(details: Details) {
  var known = match @last_known {
    some(last) if router.arrival == :back_forward and last.id == details.id => last
    else => everything_in(details)
  }

  var is_being_told = false

  // allow(unchecked-edit): a refresh doesn't change what's known.
  live version = Seen.of(@known.version)

  // allow(unchecked-edit): a refresh only adds their own figure to what's known.
  live figure_count = Seen.of(@known.figure_count(details))

  // The refusal may have brought newer details, and a handler only has those that it began with.
  task catch_up {
    run while @is_being_told

    (@known, @is_being_told) = (everything_in(details), false)
  }

  task remember {
    restart on @known

    @last_known = @known
  }

  pub fn rate(opinion: Opinion, note: Note) {
    await send(() => await Server.rating.rate(details.id, @version, opinion, note))
  }

  pub fn lock() {
    await send(() => await Server.chairing.lock(details.id, @version))
  }

  pub fn withdraw(reason: Reason) {
    await send(() => await Server.recommendations.withdraw(details.id, @version, reason))
  }

  pub fn enter_result(actual: Figure, note: Note) {
    await send_figure(actual, note, () => {
      await Server.chairing.enter_result(details.id, actual, note)
    })
  }

  pub fn correct_result(actual: Figure, reason: Reason) {
    await send_figure(actual, reason, () => {
      await Server.chairing.correct_result(details.id, @figure_count, actual, reason)
    })
  }

  fn send(call: fn() fails CallError) {
    await call() catch e {
      if e.code != "changed_elsewhere" { fail e }
      @is_being_told = true
      fail CallError { ..e, message: why_stopped }
    }
  }

  fn send_figure(actual: Figure, note: Str, call: fn() fails CallError) {
    if_saved = @known.with_own_figure(details, :saved)
    if_unanswered = @known.with_own_figure(details, :unanswered(actual, note))
    await send(call) catch e {
      if e.kind is :uncertain { @known = if_unanswered }
      fail e
    }

    @known = if_saved
  }
}
