# Reviews

## 9 January 2027, of 7bf7d32
**I found no bug.** The cases under "For the owner" could hurt a user, but each may be what's wanted.

### What I tried
- **The built server:** a visitor and a student on other people's films, notes, agreements and history; the years 0 and 9999; control characters in mail; joining with an invited address; a kill and restart; and data that the first release saved.
- **Size:** 304 films with 9,120 items and 6,080 requests. Clearing all took under a second. With two such calls at once, each request was cleared just once. A letter with 500 items had them all.
- **The page, in Chromium:** dates that are half typed, impossible or have a short year; a reload with a dialog open; a double click on confirming, and a restart before it; a list or an item that changes behind a decision, a permission or a note; two advisers correcting one agreement; and printing a letter.
- **Scenes:** a screening that ends while the dialog is open, going offline, a fast clock, and mail that's down.

I didn't try an item that an earlier release let a student cut or edit in the middle of a run.

### For the owner
I saw each of these. The worst is first, and times are UTC.

1. **A letter can leave out an unlicensed song that played.** Ann's film has one, and a screening in France on 2 March. She cuts the song at 22:30 that day, after the show. The request is then ready, "Clear all that are ready" clears it, and its letter lists only her other item. README.md names this gap. Should an item that's cut on a screening's day count for it?
2. **A screening that was cleared when it played can lose its letter for good.** It's on 2 March in France, and at 22:30 that day Ann lists an item for her next cut. Half an hour later it's final, and reads "Not cleared in time" and "Its dates passed without a clearance." This is the same gap, the other way round.
3. **A student may never be mailed that a clearance was reopened,** and so go on using a printed letter. NOTES.md says that they're mailed, and gives neither of these exceptions.
   - Ann is disabled, an agreement that her three clearances need is withdrawn, and she's enabled again. She gets no mail, then or afterwards.
   - The mail relay is down for 80 hours after a withdrawal. Once it's back, Bo gets no mail, though his June screening is still reopened.
4. **Confirming a correction a second time undoes another adviser's.** Rita changes only an agreement's grantor, and presses Review. Sam then shortens its last day from 31 December to 30 April. Her "Correct it" is refused, with "Check its terms, and try again", and both sets of terms are shown. She presses again, and the last day is 31 December once more. If Sam's change comes before her Review, it's kept.
5. **Strangers can stop the desk.** Six student accounts, each filled by a script in six seconds, made it fail with 507. README.md names this gap, and anyone may join.
6. **After a fast clock, a screening reads "Cleared" with an unlicensed item.** With the clock 300 hours ahead, Ann lists an item, and the clock is then put right. Her first page says "Cleared", and the desk has nothing to decide or chase. README.md names this gap.
7. **A student can change the heading of a past screening's letter.** Ann renames Low Tide to Another Film after the screening, and the letter is headed Another Film. Low Tide is only in the row "Cleared under the title". NOTES.md allows this.

Smaller things:
- With 2,400 ready requests that have the longest titles and names, confirming says only "the request is too large", and there's no way to clear some of them together. README.md names the limit.
- If mail is held up while a request is cleared, reopened and cleared again, the student gets the last "Cleared" mail twice.
- A title with a 170-character web address in it runs off the edge of the printed letter, and its end is lost.

## 9 January 2027, a second review, of bcc9c32
**I found two bugs.** Both need uncommon conditions.

### Bugs
1. **A correction can undo another adviser's, with no refusal and no word of it.** Tern 2027 runs to 31 December, and Bo's Kyoto screening in June is cleared under it.
   - **Input:** Rita opens "Correct terms", and changes only the grantor. Sam corrects the last day to 30 April, which reopens Kyoto. Rita presses Review before her page has caught up, which takes up to two seconds, and then presses "Correct it" once.
   - **The right answer:** she's told that the agreement has changed, and 30 April is kept, as happens when her page has caught up. She never touched that field, and NOTES.md says that a correction is refused if the agreement has changed.
   - **What it did:** nothing stopped her, and the last day was 31 December again. Kyoto was then ready for "Clear all that are ready", though the deal ends in April. The only sign is that her dialog's two sets of terms have different dates, which it doesn't point out.
   - **To see it:** take `wait(10s)` out of the test "a correction that's being typed doesn't undo someone else's". In Chromium it happened in six of seven tries, with Sam's change up to 1.5 seconds before her Review. So the first review's "If Sam's change comes before her Review, it's kept" isn't always so.
2. **A reopened clearance can blame an item that's covered, and not name the one that falls short.** It needs a screening that's "Cleared" beside a gap, which NOTES.md says that an earlier release or a wrong clock can leave.
   - **Input:** Ann's Nuit Courte is cleared, with Blue Hour covered. With the clock 300 hours ahead she lists Harbor, and the clock is put right. Rita then records a second permission for Blue Hour, which also covers the screening.
   - **The right answer:** the reason names Harbor. NOTES.md says "Every item that falls short is named, and no other."
   - **What it did:** it reopened the screening with "No permission covers “Blue Hour” for it any more.", while the report has Blue Hour as covered and Harbor as the only gap. The same happens with a song that release 8b5b081 let a student cut in the middle of a run. There I also saw the wrong name in the student's mail, which names no other item.

### For the owner
I saw each of these. The worst is first.

1. **A second click on "Decline after all" clears the screening again.** "Clear screening" takes that button's place. A click 0.6 or 0.8 seconds after the first cleared it without asking, though one after 0.3 seconds was dropped.
2. **The check can say "covered" beside a country that it didn't check.** Ann checks France, then types "Czech Republic" over it and moves on. The list only knows Czechia, but the field shows no error, and the answer is still "Its one item is covered". That answer does name France, and asking for clearance is refused.
3. **A letter's conditions can change without the student being mailed.** Rita adds "No ticket may be sold" to an agreement. Ann's screening stays cleared and its letter gains that line, but a copy that she has printed lacks it. Her history gets the usual line for a correction.
4. **A disabled admin's invitation still works.** Eve invites a second address of hers as an admin, and is disabled. She then uses its link, and that account is an active admin. People does list it.
5. **A letter leaves out an unlicensed song that an earlier release let a student edit into another, mid-run.** The run stays cleared, and its letter lists only the new title, also once it's over. NOTES.md names this gap.

Smaller things:
- An agreement's search doesn't find İstanbul by "istanbul", Işık by "IŞIK", Café by "cafe", or Don’t by "don't". The desk's search does ignore accents.
- Among a permission's countries, "Korea" and Enter chooses North Korea. A country that's typed in full and left with Tab isn't saved, and nothing says so.
- Choosing an agreement in "Record a permission", and then going back to its own terms, empties the form. A notice quotes the conditions, but the countries and kinds are lost.

### What I tried
- **Earlier releases:** items that 8b5b081 let a student cut or edit in the middle of a run, read by 95e4449 and then by this one, with a page left open through the upgrade. To get the first days, I ran a copy of 8b5b081 whose date was three days behind.
- **Accounts:** inviting over other people's accounts and invitations, two admins demoting each other at once, and changing ADMIN_EMAIL. An adviser is demoted, disabled or signs out with notes on the screen, and a student signs in at the disabled one's page.
- **Privacy:** what a student's open page receives while notes are written, the pages that the server draws for each role, markup in titles, and another film's history cursor.
- **Mail, through an SMTP relay:** one student's mail is put off, refused or hangs among other people's, and then a restart. Also the longest subject, and unusual addresses.
- **The page, in Chromium:** seven languages and time zones, a phone's width, printing in dark mode, choosing countries by keyboard, the desk's search and pages, and two advisers editing one permission.
- **Storage:** a log that's cut short, a limit on file size, two servers on one folder, and a folder reached through a link.
- **Size:** one student with 1,000 items and 994 past screenings, with about the longest text. The desk took under two seconds.

I didn't try out/backup, since the toolchain here lacks the part that `stet deploy docker` needs.
