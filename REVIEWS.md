# Reviews

## 9 January 2027, at 94a96c5
Two small bugs, both in a search that's running or has failed. I found no lost data, wrong verdict or leaked rating.

### What I tried
On the built server and in Chromium, and in scenes where the date had to move:
- **Searching:** punctuation, accents, Chinese and emoji; 46 ways to write a number, in titles and in reasoning; a pasted paragraph of 1,400 words; four browser languages; bad addresses, reloads and Back; requests that fail or hang; and 70,000 long recommendations, which opened in 3 s and were searched in 14 s.
- **Forms:** 25 odd figures; typing through another's rating, a revision and a restart; two tabs; two advisers on one device; ten revisions of the longest reasoning; and formulas in the download.
- **Accounts and mail:** a stranger, two chairs demoting each other at once, inviting an address again, and chases with odd titles through a small SMTP relay. I read the tests of mail outages, and added none.

### Bugs
**1. A search lists a recommendation for a word that was revised away.**
- Input: Ann writes "Ships", with "Freight is rising." In the journal, the chair searches for "freight", and then empties the box. Ann revises it to "Tankers are scarce." A few seconds later the server stops, and the chair types "freight" again.
- Right answer: Ships isn't listed. A search reads only the current reasoning (NOTES.md, and the ticket's case 5).
- What it did: it listed Ships, as "1–1 of 1" with no passage, both during the search and after it had failed. The warning only says that some recommendations may be missing.

**2. On a later page, an unfinished search lists nothing, and its count is nonsense.**
- Input: 30 recommendations have "The yen is weak." as their reasoning, and five of them have "Yen" in the title. The chair searches for "yen", goes to page 2 and opens one. The server stops, and the chair presses Back.
- Right answer: the five that were found are listed, with a true count. NOTES.md says that a search that's under way or can't be finished "still lists what it has found".
- What it did: under the warning, it showed an empty table and "26–25 of 5". "Previous page" brings up the five. Opening `/journal?search=yen&page=2` shows the same for as long as the search is running.

### For the owner to decide
README.md or NOTES.md allows each of these, and I saw each happen. The most harmful come first.
1. **Should the chair be able to choose with hindsight what gets a verdict?** The chair alone rated two calls sound, and waited until after their check date. They then locked one, which became a "Good call" on that one rating, and left the other, which counts as "in progress" for as long as they like. Only the recommendation's own screen says that the lock was late.
2. **Should one chair be trusted with accounts and names?** A chair invited a second account, rated with both, locked, and renamed that account to "cy". The adviser then saw a weak rating and a note from Cy, who gave neither.
3. **Should disabling a chair cancel their invitations?** A chair invited a spare address as a chair, and was then disabled. The link still worked, and the new account was a chair. It's on People all along, but nothing points it out.
4. **Should a check date of tomorrow be allowed?** Three people rated a December call weak. At 23:59 that day its author moved the check date to tomorrow, and it lapsed. A call that was written at 17:00 for the next day lapsed before any rater was mailed.
5. **Should signing out erase a draft?** After Ann signed out and Bo signed in, the page didn't show him her unsent revisions, but they were plain text in that browser's local storage. Advisers may be rivals.
6. **Should a number be found however it's written?** "1250000" doesn't find "S$1,250,000", though the download writes it that way. "3.125" finds "3125". "12" lists a recommendation that's checked in December, with no passage and no 12 on show.
7. **Are the other limits in README.md acceptable?** The title "Gold to 12%" was mailed as written. A sealed note can be read in the data folder. One adviser's script wrote 95,000 long recommendations in about two minutes, and at 100,000 the office's pattern failed with a 507.
