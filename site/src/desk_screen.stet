// The first screen, which begins with whatever is waiting for this person.
import icons { Icon }
import ../../share/dates
import ../../share/figures
import ../../share/headline
import ../../src/account { Profile }
import ../../src/desk { Desk }
import ../../src/journal { Entry }
import ./badges { StatusBadge, approvals }
import ./layout { NewButton, Shell }

view DeskScreen() at "/" in Shell {
  live me = await Server.account.me()
  live desk = await Server.desk.mine()

  <title>"Your desk"</title>
  <header>
    <hgroup>
      <h1>"Your desk"</h1>
      <p>{summary(@desk)}</p>
    </hgroup>
    if @me.may_write { <NewButton/> }
  </header>
  if @desk == Desk {} {
    <HowItWorks me={@me}/>
  } else {
    <div class="with-aside">
      <div class="stack">
        <Tray
          id="results-due"
          title="Results to enter"
          entries={@desk.results_due}
          verb="Enter result"
          facts={entry => progress(entry)}
        />
        <Tray
          id="to-rate"
          title="Waiting for your rating"
          entries={@desk.to_rate}
          verb="Read and rate"
          facts={entry => "Rate by {dates.day(entry.rate_by)} · {progress(entry)}"}
        />
        <Tray
          id="to-lock"
          title="Ready to lock"
          entries={@desk.to_lock}
          verb="Review"
          facts={entry => progress(entry, to_come: @desk.ratings_to_come.get(entry.id))}
        />
        <InProgress entries={@desk.in_progress} shows_author={@me.sees_everyone}/>
      </div>
      <LatestVerdicts entries={@desk.latest_verdicts} shows_author={@me.sees_everyone}/>
    </div>
  }
}

fn summary(desk: Desk) -> Text {
  ids = (desk.results_due + desk.to_rate + desk.to_lock).map(it => it.id)
  "{headline.of(ids) else "Nothing is waiting for you"}."
}

fn progress(entry: Entry, to_come: Int? = none) -> Text {
  ratings = entry.tally.map(approvals) else entry.rater_count.with_noun("rating", "ratings")
  more = if to_come is some(count) { ", {count} to come" } else { "" }
  "Check on {dates.day(entry.check_on)} · {ratings}{more}"
}

view Tray(id: HtmlName, title: Str, entries: List<Entry>, verb: Str, facts: fn(Entry) -> Text) {
  if entries.is_empty() { return }

  <section id={id} class="card stack">
    <h2>{title} " " <span class="badge primary">"{entries.size}"</span></h2>
    <ul class="list entries">
      for entry in entries {
        <li>
          <EntryTitle entry={entry} shows_author={true} facts={facts(entry)}/>
          <a
            class="button small"
            href="/recommendations/{entry.id}"
            aria-label="{verb}: {entry.title}"
          >
            {verb}
          </a>
        </li>
      }
    </ul>
  </section>
}

view InProgress(entries: List<Entry>, shows_author: Bool) {
  <section id="in-progress" class="card stack">
    <h2>"In progress"</h2>
    if entries.is_empty() {
      <p class="muted">"Nothing else is waiting for a verdict."</p>
    } else {
      <ul class="list entries">
        for entry in entries {
          <li>
            <EntryTitle entry={entry} shows_author={shows_author} facts={progress(entry)}/>
            <StatusBadge status={entry.status} verdict={none}/>
          </li>
        }
      </ul>
    }
  </section>
}

view EntryTitle(entry: Entry, shows_author: Bool, facts: Str) {
  <div>
    <a href="/recommendations/{entry.id}">{entry.title}</a>
    <small>
      if shows_author { "{entry.author} · " }
      {facts}
    </small>
  </div>
}

view LatestVerdicts(entries: List<Entry>, shows_author: Bool) {
  <aside id="latest" class="card stack">
    <h2>"Latest verdicts"</h2>
    if entries.is_empty() {
      <p class="muted">
        "The first will appear once a check date arrives and the chair enters the figure."
      </p>
    } else {
      <ul class="list entries">
        for entry in entries {
          actual = entry.actual else continue
          <li>
            <div>
              <a href="/recommendations/{entry.id}">{entry.title}</a>
              <small>
                if shows_author { "{entry.author} · " }
                "{figures.text(actual, entry.target.unit)} against {figures.goal(entry.target)}"
              </small>
              <p><StatusBadge status={entry.status} verdict={entry.verdict}/></p>
            </div>
          </li>
        }
      </ul>
    }
  </aside>
}

view HowItWorks(me: Profile) {
  <ol class="steps">
    <li class="card">
      <Icon name={icons.pen_line}/>
      <h2>"Recommend"</h2>
      <p>"An adviser writes down the call, the reasoning, a target and a date to check it."</p>
    </li>
    <li class="card">
      <Icon name={icons.thumbs_up}/>
      <h2>"Rate"</h2>
      <p>"The committee rates the reasoning in private. It's sound if more than half approve."</p>
    </li>
    <li class="card">
      <Icon name={icons.lock}/>
      <h2>"Lock"</h2>
      <p>"The chair locks it. Nobody can change the reasoning, the target or the ratings again."</p>
    </li>
    <li class="card">
      <Icon name={icons.scale}/>
      <h2>"Check"</h2>
      <p>"On the date, the chair enters what happened. Was it a good call, or good luck?"</p>
    </li>
  </ol>
  if me.manages_people {
    <p><a class="button primary" href="/people">"Invite your advisers and committee"</a></p>
  }
}
