# Notes

## Open questions
There are none.

## Rules that must always hold

### Who may do what
| | Adviser | Committee member | Chair |
|-|-|-|-|
| See or search recommendations, and see patterns | their own | all | all |
| Write a recommendation in their own name, and revise or withdraw their own | yes | yes | no |
| Rate reasoning | no | someone else's | someone else's |
| Chase ratings, lock, and enter or correct the actual figure | no | no | someone else's |
| Switch morning mail off or on | their own | their own | their own |
| Invite people, change names, give roles and disable accounts | no | no | yes |

Nobody joins without an invitation, and a visitor sees nothing.

### Recommendations
1. Nothing is revised or withdrawn after its last day for changes, or rated after its last day for ratings. None of that happens, and nothing is written, once its check date has arrived.
2. While ratings are open, a lock needs two ratings of the current wording, of which the chair's may be one. Once they've closed it needs one, however late it comes, so that a call can't vanish because members stayed silent or the chair overlooked it.
3. Locking a recommendation fixes its reasoning, target, check date and ratings for good.
4. No recommendation is ever deleted, and no earlier wording is lost or made up.

### Ratings
5. Each rater has one rating, in their own name, which only they can change.
6. A rating counts only for the wording that its rater read. After a revision, everyone rates afresh.
7. **The seal.** Until a wording is locked, only its rater can learn how they rated it or what their note says, whether from a screen or from what a search finds or quotes. Everyone else, even the chair, sees only who has rated. The lock opens that wording's ratings and notes, by name, to the author too. Those of an earlier wording, or of a recommendation that's withdrawn or never locked, stay sealed for good.

### Results and verdicts
8. The actual figure is only entered for a locked recommendation whose check date has arrived.
9. A figure that has been entered is never changed or erased. A correction is added after it, with a reason, and the earlier figures stay on show.
10. Reasoning is sound only when more than half of its raters approved it. A tie is weak.
11. Meeting the target exactly is a success.
12. The figure has no say in whether reasoning was sound, and the ratings have no say in whether it succeeded.
13. A verdict counts every rating of the locked wording once, even if its rater has left the committee or the office. It uses the newest figure, and is the same for every reader.
14. An adviser's pattern counts each of their recommendations once, and nobody else's. That includes the withdrawn and the lapsed, which get no verdict.

### Mail
15. A mail never mentions a recommendation that its reader can't open, and never holds any reasoning, note, target or actual figure, or how anyone rated.
16. Nobody gets two morning mails in one day, even across restarts.
17. Nothing counts as told unless the relay took the mail.

### Searching
18. A search finds every row whose columns have all its words, and lists each row once.
19. A passage is what its writer wrote, from that row's recommendation, and is labelled with the right source.
20. **An unfinished search,** which is under way or has failed, may miss rows. The journal says that it's unfinished, and never that nothing was found. It lists only rows that match, as far as the page has heard, and counts them truly, but they can't be downloaded. If the page that was asked for hasn't been found yet, the last one that has is shown, and the reader gets theirs once it's found, unless they've moved since.

### Screens
21. **The stop after a change.** However a new wording or figure reaches a recommendation that someone has open, their next rating, lock, withdrawal or correction there is stopped once, with the reason, and what they typed stays.
    - A first figure counts as a change, and so does their own change on another device. What they did on that screen never does.
    - A link or a reload opens a recommendation afresh. It stays open through signing in on the form that covers it, but a page that nobody has clicked or typed in closes when its session ends.
    - Going Back to the recommendation that was last opened counts as still having it open. If it has changed, what was typed is quoted in a notice, and not put back in the form.

## Other rules

### Dates and figures
- Dates are Singapore's. A check date arrives at midnight there, wherever the reader is.
- A target is "at least" or "at most" a figure, so that a cost or a loss can be a target too.
- Figures are exact, may be negative, and have up to four decimal places and twelve digits before the point. A comma may only separate thousands, so "1,5" is refused.

### The last days
A recommendation's span is the number of days from the day it was first written to its current check date. Both last days are counted from the day it was first written, and run until midnight.
- The last day for changes comes after a quarter of the span, rounded down, or 7 days if that's sooner.
- The last day for ratings comes after half of the span, rounded down, or 30 days if that's sooner.
- A revision may move the check date, and so the last days, but is refused if the last day for changes would then be past.
- A refusal names the day that was missed.
- Once ratings have closed, an unlocked recommendation is "Awaiting the chair" if its current wording has a rating, and "Lapsed" if not.
- A lock is only shown as late if the check date had arrived.
- Recommendations that were saved before there were last days follow them too, unless they're locked or withdrawn. A rating that was already given still counts, however late it came.

### Revisions and patterns
- Until someone rates the current wording, their form reminds them of their own latest rating of any earlier one, with its note, whole and as it was typed. The form itself starts empty.
- A recommendation's revisions are shown ten at a time, newest first.
- An unsent recommendation or revision is kept on that device, and shown only to its writer. What's typed in any other form is erased by signing out.
- A pattern is in order of check date, whenever the figures were entered. It's put into words once it has five decisions.

### The morning mail
It goes to each person whose account is accepted and enabled. Anything after 08:00 waits for the next morning. Empty headings are left out.
- "Results to enter", "Waiting for your rating" and "Ready to lock" are as on their desk. A line has the title, author and check date.
- One that's waiting for a rating adds its last day, and "Revised" if they rated an earlier wording.
- One that's ready to lock adds how many could still rate it, as in "2 ratings, 1 to come", and so does the desk. That counts the reader too, and is 0 once ratings have closed.
- "Your recommendations" has the news: each of their own that has been locked, has lapsed or has got a verdict since they were last told. It comes once, with its title and how it now stands, latest check date first.
- A corrected verdict is news only if it differs from what they were told. A check date's arrival isn't news.
- Nothing is news that happened before the first start of a release with morning mail. A later correction is, if it changes the verdict from what it was then.
- Every line links to its recommendation. A heading lists 20 at most, and then says how many more, which count as told.
- The subject says how many different recommendations are under the first three headings, or else that there's news.
- A mail is due if it isn't empty, and it has news, or a wording that hasn't been mailed to them under that heading, or something to rate whose last day is today or in exactly three days, or if their last morning mail was seven or more days ago.
- Morning mail starts on. News waits while it's off, or while the server has no mail settings.
- In a mail, a line break or other control character in a title or a name becomes a space.

### Chasing
- A recommendation can be chased while its ratings are open. Its line is mailed at once to every other person who could rate it and hasn't, even if their morning mail is off.
- A chase is refused if there's nobody to mail, or if any chair has already chased it that day.
- Only chairs are shown when it was last chased. Chasing has no effect on morning mails.

### When mail can't go
These go for morning mails and chases alike.
- If the server or the relay is down, or the relay refuses a mail, it's tried again at least hourly until midnight. Missed days aren't sent afterwards.
- A late mail goes by roles, accounts and recommendations as they stand when it's sent. If a try finds that it's no longer due, it's dropped for that day.
- People shows who has morning mail off, and whose latest morning mail or chase failed, until one gets through to them. Invitations and password resets don't count.
- Mail trouble never holds up anything else.

### Searching the journal
- A search reads each row's columns, including hidden ones and the target's measure, its current reasoning, and those notes on its current wording that the reader may read.
- Every word has to be found, each in any of those places, anywhere within a word, ignoring case and accents.
- A word with a comma or a point is also tried as a plain number, so "1,250" finds "1250" and "8,5" finds "8.5".
- If a row's columns lack a word, it has one passage, for the first such word that was typed. That's from the reasoning if the word is there, or else from the first note that has it, in alphabetical order of the raters' names, ignoring case and accents.
- A passage is labelled "Reasoning" or as in "Cy's note". It has the word's first occurrence, marked, with up to 60 characters on each side, and "…" where it's cut. A letter with its accents is one character, and so is an emoji.
- Filters, sorting, pages, the number of rows and the download all go by the search. An open search follows what's written, revised, rated and locked.

### People
- A name may be one that's already in use, and a new name shows on old records too.
- Any chair can demote or disable any other, and nobody can change their own role.
- The header shortens a long name, and leaves any name out in a window of 960 pixels or less.
