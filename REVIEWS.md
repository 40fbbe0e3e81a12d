# Reviews

## 9 January 2027, of 7bf7d32
**I found no bug.** The cases under "For the owner" could hurt a user, but each may be what's wanted.

### What I tried
- **The built server:** a visitor and a student on other people's films, notes, agreements and history; the years 0 and 9999; control characters in mail; joining with an invited address; a kill and restart; and data that the first release saved.
- **Size:** 304 films with 9,120 items and 6,080 requests. Clearing all took under a second. With two such calls at once, each request was cleared just once. A letter with 500 items had them all.
- **The page, in Chromium:** dates that are half typed, impossible or have a short year; a reload with a dialog open; a double click on confirming, and a restart before it; a list or an item that changes behind a decision, a permission or a note; two advisers correcting one agreement; and printing a letter.
- **Scenes:** a screening that ends while the dialog is open, going offline, a fast clock, and mail that's down.

I didn't try an item that an earlier release let a student cut or edit in the middle of a run.

### For the owner
I saw each of these. The worst is first, and times are UTC.

1. **A letter can leave out an unlicensed song that played.** Ann's film has one, and a screening in France on 2 March. She cuts the song at 22:30 that day, after the show. The request is then ready, "Clear all that are ready" clears it, and its letter lists only her other item. README.md names this gap. Should an item that's cut on a screening's day count for it?
2. **A screening that was cleared when it played can lose its letter for good.** It's on 2 March in France, and at 22:30 that day Ann lists an item for her next cut. Half an hour later it's final, and reads "Not cleared in time" and "Its dates passed without a clearance." This is the same gap, the other way round.
3. **A student may never be mailed that a clearance was reopened,** and so go on using a printed letter. NOTES.md says that they're mailed, and gives neither of these exceptions.
   - Ann is disabled, an agreement that her three clearances need is withdrawn, and she's enabled again. She gets no mail, then or afterwards.
   - The mail relay is down for 80 hours after a withdrawal. Once it's back, Bo gets no mail, though his June screening is still reopened.
4. **Confirming a correction a second time undoes another adviser's.** Rita changes only an agreement's grantor, and presses Review. Sam then shortens its last day from 31 December to 30 April. Her "Correct it" is refused, with "Check its terms, and try again", and both sets of terms are shown. She presses again, and the last day is 31 December once more. If Sam's change comes before her Review, it's kept.
5. **Strangers can stop the desk.** Six student accounts, each filled by a script in six seconds, made it fail with 507. README.md names this gap, and anyone may join.
6. **After a fast clock, a screening reads "Cleared" with an unlicensed item.** With the clock 300 hours ahead, Ann lists an item, and the clock is then put right. Her first page says "Cleared", and the desk has nothing to decide or chase. README.md names this gap.
7. **A student can change the heading of a past screening's letter.** Ann renames Low Tide to Another Film after the screening, and the letter is headed Another Film. Low Tide is only in the row "Cleared under the title". NOTES.md allows this.

Smaller things:
- With 2,400 ready requests that have the longest titles and names, confirming says only "the request is too large", and there's no way to clear some of them together. README.md names the limit.
- If mail is held up while a request is cleared, reopened and cleared again, the student gets the last "Cleared" mail twice.
- A title with a 170-character web address in it runs off the edge of the printed letter, and its end is lost.
