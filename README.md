# Good Call or Good Luck

This is a decision journal for a family investment office in Singapore. It helps the office to tell good judgment from good luck, by having the reasoning behind each recommendation rated before anyone knows the result.

An adviser writes down a recommendation with its reasoning, a target figure and a date for checking it. The committee rates the reasoning under seal, and the chair locks it for good. Once the date arrives, the chair enters the actual figure, and the recommendation gets one of four verdicts.

| | Target met | Target missed |
|-|-|-|
| **Sound reasoning** | Good call | Bad luck |
| **Weak reasoning** | Good luck | Bad call |

Each person has a desk that shows what's waiting for them, and is mailed about it at 08:00 in Singapore unless they switch that off on their account screen. A chair can also chase those who have yet to rate something. There's a journal to search and download, and a pattern for each adviser and for the office, quarter by quarter. Advisers see only their own work, since they may be rivals. NOTES.md has the rules.

## From a recommendation to its verdict
In this example you play three people in one browser. Start the server from this folder:

    ADMIN_EMAIL=chair@example.com ADMIN_PASSWORD=choose-your-own stet run

Those two settings add the first chair, and are only needed once. The server saves in the folder data/, and prints each mail in the terminal, since it has no mail settings.

1. **Invite people.** Open http://127.0.0.1:8080, and sign in with that address and password. Under People, press "Invite someone", and invite Ann, at ann@example.com, as an adviser. Then invite Cy, at cy@example.com, as a committee member. The terminal shows a link for each of them.
2. **Write a recommendation.** Open Ann's link, set a password, press "Sign in with it", and sign in as Ann. Press "New recommendation", fill it in as below, and press "Send to the committee".

   | Field | What to enter |
   |-|-|
   | Recommendation | Buy gold |
   | Asset class | Other |
   | Reasoning | Central banks keep buying. |
   | What will be measured | Total return |
   | Target figure | 8 |
   | Check date | Tomorrow's date in Singapore |

3. **Rate it.** Open Cy's link, and sign in as Cy in the same way. Press "Read and rate" on the desk, choose "Sound", and press "Save rating". Do this and the next step before midnight in Singapore, since ratings close on the first day when the check date is so near.
4. **Lock it.** Sign out from the menu at the top right, and sign in as the chair. Cy's rating shows only as "Sealed". A lock needs two ratings, so rate it "Sound" too. Then press "Lock and open the ratings", and "Lock it".
5. **Enter the result.** After midnight in Singapore, the chair's desk has it under "Results to enter". If you've stopped the server meanwhile, start it again with `stet run`. Press "Enter result", type 6.5 as the actual figure, and press "Enter the result".

The verdict is "Bad luck", because both raters approved the reasoning, but 6.5% missed the target of at least 8%. It now counts in Ann's pattern, under Patterns.

## What's proved
The proofs are about the server, and stop at its reply. They take the libraries' word for saving, signing in, sending mail and ignoring case and accents, and say nothing of a call that panics.

These hold for every change that the server can save (`State.rules` in src/state.stet):
- A locked or withdrawn recommendation never changes, and nor do its ratings. No recommendation or earlier wording is ever lost.
- Nobody rates their own recommendation. Only the committee and the chair rate, each in their own name, and only the current wording.
- Only its author writes, revises or withdraws a recommendation.
- Nothing is revised or withdrawn after its last day for changes, or rated after its last day for ratings, and no revision puts the last day for changes in the past. The days are counted from when it was first written. None of those steps is taken once the check date has arrived.
- Only a chair locks, and never their own. Nothing is locked on fewer than two ratings of its wording while ratings are open, or ever on none.
- Only a chair enters a figure, never for their own, and only once it's locked and the date has arrived. No figure is changed or erased.
- No earlier wording is made up, and only a chair changes a name.
- A chase is only recorded for a chair, never on their own recommendation, only while ratings are open, and never twice in a day. That no chase is mailed without being recorded is only tested.
- Nobody switches someone else's morning mail.
- A mail is only recorded as going out on the day that it's for. Once it's recorded as sent, that never changes. Nobody counts as told of anything until their morning mail is recorded as sent.
- A rating belongs to its rater, and a figure or an earlier wording to the recommendation's author. The proofs below rest on that, so the server also checks it on data that another release saved.

These hold for each step (src/actions.stet, src/standing.stet and the mutations):
- Writing, revising, withdrawing, rating, locking, and entering or correcting a figure are never refused when the rules allow them, unless the screen was out of date or a correction repeats the figure. Each saves what was sent.
- A check date arrives, and a last day ends, at midnight in Singapore.
- Each account is read as having the role that was saved for it.
- The last days are as NOTES.md gives them (share/last_days.stet). Unless the span is one day, ratings close at least a day after changes do.
- If ratings close on a recommendation that's neither locked nor withdrawn, it awaits the chair if its wording has a rating, and has lapsed if not. Nothing else has either status.
- Someone is taken to have yet to rate a recommendation exactly when they may rate it and haven't rated its current wording. Leaving out invited and disabled accounts, and listing the rest on the screens and in mail, are only tested.
- A rater's reminder (src/rating.stet) is their own latest rating of an earlier wording, and there's none if they gave none. Showing it, with its note, is only tested.

These hold for verdicts (share/verdict.stet and src/standing.stet):
- Reasoning is sound exactly when more than half of the votes approve, and meeting the target exactly is a success. Neither finding affects the other.
- There's a verdict exactly when a figure has been entered. It counts every rating of the locked wording once, uses the newest figure, and is the same for every reader. A recommendation's details and its journal entry are given that verdict.

These hold for patterns (src/patterns.stet):
- An adviser's judged, in progress, withdrawn and lapsed add up to the number that they wrote. Each decision listed is theirs, comes once, and is in order of check date. The office's pattern has every author once.
- Each decision is listed with its own verdict, and the numbers judged, withdrawn and lapsed are of the recommendations that have that status.

These hold for mail (src/letters.stet, src/news.stet and src/mailing.stet):
- Each line of a morning mail, and each chase, is about a recommendation that the person it's written for may open. Its words, and that it goes to that person's address, are only tested.
- A verdict in someone's news is the recommendation's own. Each piece of news comes once, but the proof only covers comparing it with what they were last told. Remembering that, and finding all the news, are only tested.
- Each try sends at most one mail, which only counts as sent if the relay said that it took it. A failed mail or a chase never changes what someone counts as told.
- The last check before a mail goes refuses one that's already recorded for that person that day. That this stops a second mail, even through crashes and lost replies, is only tested.

These hold for searching (src/search.stet and src/excerpts.stet):
- The server finds a word in a recommendation exactly when the reader may open it, and the word is in its current reasoning or a note on that. Until the lock, only the reader's own note counts. Which rows the journal then lists is only tested.
- A passage is one unbroken part of such a reasoning or note, from the right recommendation, with the right source and rater's name. It's marked as cut exactly where it's cut. That there is one, which one it is, that it marks the word and how long it is are only tested.

These hold for secrets (src/access.stet):
- An adviser can't open anyone else's recommendation, and nobody can open someone else's rating unless that wording is locked. The compiler checks that only the few functions listed in src/main.stet can look inside a saved recommendation, wording, rating or figure, or what someone has been told.
- Until the lock, a recommendation's details have no tally and no verdict, and its list of raters has nobody's rating but the reader's.

## What's only tested
- No reply gives away a sealed rating in any other way, or another adviser's work indirectly. Those tests play a scene twice, with and without the secret, and compare every route's replies, at each stage of a recommendation's life.
- The rest of what the journal and the details say is tested, including the last days that they show, the revisions and the list of figures. src/model.tests compares those, the patterns and every refusal with a plain model, through random steps, changes of role and restarts.
- The rest of a search is tested: the columns, putting its batches together, filters, pages and the download, following changes, and what it shows while it's unfinished. The model compares what each person finds, and which text is quoted.
- Tests read back each person's desk, the list of who has yet to rate, and the words of a refusal, including the day that it names and which of several reasons is given.
- The model also compares when a morning mail is due, what it lists, and whom a chase reaches, with switches and days when the relay is down.
- No mail has any reasoning, note, target, figure or rating in it, and nothing from before there was morning mail is news.
- Late and failed mail is tested through outages, crashes, a full disk and a clock that's put back, and so is what People shows of it.
- Tests cover reading and printing figures, a pattern's shares and quarters, accounts and giving roles, and everything on the page. That includes the example above, and that each screen fits a long name at widths from 360 to 1,280 pixels.
- A random search looks for a run of requests that gets a 500.
- A decision is stopped once after a change elsewhere, and at no other time. src/deciding.tests tries that through random sign-ins, outages, chases and Back.
- Other tests try stale screens, people acting at once, lost replies, restarts, a journal of 3,000 of the largest recommendations, and 1,600 revisions of one.

## Limits
- **Titles and verdicts leave the app by mail,** with authors' names, dates and the number of ratings. The relay and mail providers can read them, and they can't be taken back. So keep anything private out of a title, which is mailed as it was written.
- **A mail can be lost, so that none comes twice in a day.** If it can't be known whether the relay took one, it counts as failed and isn't tried again that day, and the next morning's may repeat it. People doesn't show bounces, and restoring a backup forgets the mail that was sent since.
- **If the check date is the day after writing, its author can revise at 23:59 and let it lapse.** With any later date, the committee has at least a whole day to rate the last revision.
- **The largest journal known to open has 70,000 recommendations** of the greatest length, on a server with 24 GB of memory. At that size, recording the morning mail holds up other saves for seconds. At 95,000 the lists have failed, and there's no quota on writing or correcting.
- **A search of so large a journal takes 30 to 60 seconds,** since there's no index, and longer on a slow network. It freezes the page for seconds at a time, and takes about 2 GB of the browser's memory.
- **A chair is trusted with accounts and names.** Nothing stops one from inviting a second account of their own, or from changing the name on a locked rating. The rules are about accounts, and not people.
- **The chair chooses when to lock,** and so can lock early on a tie, or pick among late ones with hindsight.
- **Disabling a chair doesn't cancel the invitations that they sent.**
- **There's no latest check date.**
- **An unsent draft can be read on its device after signing out.**
- **A search for "1250" doesn't find "1,250".**
- **The seal is on the app's replies.** Whoever can read the server's disk can read every rating.

## Working on it
`stet run --watch` serves the page at http://127.0.0.1:8081, and follows your edits. `stet prove` proves the claims, and `stet test --scripts` runs the tests, which need Node 22.15 or later, Chromium and Python 3. slow/ has a test that takes too long for that, and says how to run it. Run `stet accept` after changing a saved type. AGENTS.md says what to keep in mind.

- share/ has the plain rules and types that both sides use. Start at verdict.stet.
- src/ is the server, and has the tests.
  - state.stet, rules.stet and invariants.stet have the data and what must hold of it.
  - access.stet and actions.stet say who may do what.
  - standing.stet works out a recommendation's last days, status and verdict, and waiting.stet works out what's waiting for someone.
  - letters.stet and news.stet say what's in a mail, topics.stet tells a morning mail from a chase, and mailing.stet sends them.
  - search.stet looks through reasoning and notes. Most of the other files export what the screens call.
- site/src/ is the page, which starts in app.stet.

The page uses Stet's look, data table, diff view, dialogs, menus, toasts, tooltips and icons. The charts are drawn by hand, since there's no part for them. It leaves out the combobox, since no choice has more than six options; tabs, since each screen is read as a whole; and relative times, since a journal needs dates.

## Putting it online
Stet's pages are experimental.

For a hosting service, run `stet release --verify --target x86_64-linux-gnu` and then `stet deploy docker`, which adds a Dockerfile and out/backup. Ship everything in out/, and give it these settings. `stet doc DEPLOY BACKUPS` has the rest.
- HOST=0.0.0.0 serves other machines, and PORT is 8080 by default. HOSTS lists the names that people call it by, separated by commas, such as notes.example.com or a router's nas.lan or nas.fritz.box. The server refuses any other, apart from an address or a local name such as localhost.
- STET_BEHIND_PROXY=https says that a proxy in front of it handles TLS. With no proxy, as on a local network, set it to `none`. Passwords and cookies then travel unencrypted.
- DATA is the folder that it saves in, which has to be on a disk that lasts. After the first start, set DATA_THERE=1, so that it won't start empty if that disk is missing. Back it up with `out/backup --from FOLDER --to NEW_FOLDER`, and never with cp.
- ADMIN_EMAIL and ADMIN_PASSWORD add a chair. Use an address that's yours, since its mail can reset the password. If no chair can sign in, a new address adds another.
- SMTP is the mail relay's HOST:PORT, and SMTP_LOGIN is user:password@HOST if it needs a login. MAIL_FROM is the sender's address, and SITE_URL is where a mail's links lead. Without them no mail is sent, so chasing, inviting and resetting a password are refused.
