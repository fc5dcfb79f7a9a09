# Reviews

## 9 January 2027, at 94a96c5
Two small bugs, both in a search that's running or has failed. I found no lost data, wrong verdict or leaked rating.

### What I tried
On the built server and in Chromium, and in scenes where the date had to move:
- **Searching:** punctuation, accents, Chinese and emoji; 46 ways to write a number, in titles and in reasoning; a pasted paragraph of 1,400 words; four browser languages; bad addresses, reloads and Back; requests that fail or hang; and 70,000 long recommendations, which opened in 3 s and were searched in 14 s.
- **Forms:** 25 odd figures; typing through another's rating, a revision and a restart; two tabs; two advisers on one device; ten revisions of the longest reasoning; and formulas in the download.
- **Accounts and mail:** a stranger, two chairs demoting each other at once, inviting an address again, and chases with odd titles through a small SMTP relay. I read the tests of mail outages, and added none.

### Bugs
**1. A search lists a recommendation for a word that was revised away.**
- Input: Ann writes "Ships", with "Freight is rising." In the journal, the chair searches for "freight", and then empties the box. Ann revises it to "Tankers are scarce." A few seconds later the server stops, and the chair types "freight" again.
- Right answer: Ships isn't listed. A search reads only the current reasoning (NOTES.md, and the ticket's case 5).
- What it did: it listed Ships, as "1–1 of 1" with no passage, both during the search and after it had failed. The warning only says that some recommendations may be missing.

**2. On a later page, an unfinished search lists nothing, and its count is nonsense.**
- Input: 30 recommendations have "The yen is weak." as their reasoning, and five of them have "Yen" in the title. The chair searches for "yen", goes to page 2 and opens one. The server stops, and the chair presses Back.
- Right answer: the five that were found are listed, with a true count. NOTES.md says that a search that's under way or can't be finished "still lists what it has found".
- What it did: under the warning, it showed an empty table and "26–25 of 5". "Previous page" brings up the five. Opening `/journal?search=yen&page=2` shows the same for as long as the search is running.

### For the owner to decide
README.md or NOTES.md allows each of these, and I saw each happen. The most harmful come first.
1. **Should the chair be able to choose with hindsight what gets a verdict?** The chair alone rated two calls sound, and waited until after their check date. They then locked one, which became a "Good call" on that one rating, and left the other, which counts as "in progress" for as long as they like. Only the recommendation's own screen says that the lock was late.
2. **Should one chair be trusted with accounts and names?** A chair invited a second account, rated with both, locked, and renamed that account to "cy". The adviser then saw a weak rating and a note from Cy, who gave neither.
3. **Should disabling a chair cancel their invitations?** A chair invited a spare address as a chair, and was then disabled. The link still worked, and the new account was a chair. It's on People all along, but nothing points it out.
4. **Should a check date of tomorrow be allowed?** Three people rated a December call weak. At 23:59 that day its author moved the check date to tomorrow, and it lapsed. A call that was written at 17:00 for the next day lapsed before any rater was mailed.
5. **Should signing out erase a draft?** After Ann signed out and Bo signed in, the page didn't show him her unsent revisions, but they were plain text in that browser's local storage. Advisers may be rivals.
6. **Should a number be found however it's written?** "1250000" doesn't find "S$1,250,000", though the download writes it that way. "3.125" finds "3125". "12" lists a recommendation that's checked in December, with no passage and no 12 on show.
7. **Are the other limits in README.md acceptable?** The title "Gold to 12%" was mailed as written. A sealed note can be read in the data folder. One adviser's script wrote 95,000 long recommendations in about two minutes, and at 100,000 the office's pattern failed with a 507.

## 9 January 2027, a second look, at c2ce0d7
One bug that can change a verdict, and one in the layout. I found no lost data or leaked rating. The code hasn't changed since the review above, so its two bugs are still open.

### What I tried
On the built server and in Chromium, and in scenes where the date had to move:
- **Open screens:** a session that ends, a demotion and a sign-out under them; someone else signing in there; leaving a half-written rating by Back, a link, a reload or a closed tab; double clicks; and widths from 360 to 1,280 pixels.
- **Mail:** a chase through a relay that defers, refuses, hangs up or never answers, with the server killed part way. Nobody got two, and People showed the right failures. I tried no new outages of the morning mail.
- **Saved data:** eight kills during 9,670 saves, files cut short, two servers on one folder, and upgrading from two earlier releases and going back.
- **Accounts:** links that outlive a password change or a disabling, odd addresses, and an ADMIN_EMAIL that's already someone's.
- **Text:** 17 odd names in the Adviser filter, 12 kinds of revision in "What changed", searches in Tamil, Korean, Japanese, Thai and Greek, negative figures in the download, and odd check dates.

### Bugs
**1. After signing in again, a rating, lock, withdrawal or correction goes through on a change that the person hasn't read.**
- Input: Ann writes "Gold", with a target of at least 8%. Cy opens it, chooses Sound, and types the note "Eight is a fair bar." Cy's session ends, because its 30 days are up or the password is changed on another device, and the sign-in form covers the screen. Ann revises the target to 1%. Cy signs in on that form, finds the rating still filled in, and presses "Save rating".
- Right answer: that press is stopped once, as it is when the session hasn't ended. NOTES.md says so in its last line, and rule 8 says that a rating counts only for the wording that its rater read.
- What it did: it saved the rating for the 1% wording. The screen behind had changed to that wording, but Cy got no warning.
- The others do the same, if something had been typed before the session ended. The chair locked the 1% wording for good, and Ann withdrew a wording that she'd revised elsewhere. A correction from 1% to 3% overruled one to 9% that was made meanwhile, and so turned a "Good call" into "Bad luck".
- It also happens with no sign-in. The chair fills in a rating, the server is down for 40 s, and Ann revises as soon as it's back. While the page still shows 8%, the chair presses "Chase ratings", which brings up 1%. "Save rating" then isn't stopped.

**2. At a tablet's width, a long name breaks the header.**
- Input: a committee member called "Muhammad Faizal bin Abdul Rahman" opens their desk in a window that's 820 pixels wide.
- Right answer: the header fits, as it does at 768 pixels.
- What it did: the app's name wrapped to one word a line, ran off the top of the window and hung down to the screen's heading. With a name of nearly 100 characters, at 800 pixels, the page was about 400 pixels wider than the window.

### For the owner to decide
The rules allow each of these, and I saw each happen. The most harmful come first.
1. **Should the chair be able to make any call weak?** A tie is weak, and the chair's rating is one of the two that a lock needs. Cy approved a call, and the chair rated it weak and locked it on its first day. It's weak for good, and the two other members could no longer rate it.
2. **Should there be a latest check date?** A call to check on 31 December 9999 was rated weak and locked. It will count as "in progress" for ever. A mistyped year can't be put right after the lock either.
3. **Should a revision cost raters their notes?** Ann added one space to her reasoning, which set aside two weak ratings. Cy was reminded of having rated it weak, but the note's field was empty, and the earlier note was nowhere on the screen.
