# Can I Screen It There

This is a web app for a film school's rights desk. A student's film borrows music, footage and artwork, and each permission for those has its own countries, dates and kinds of showing. The app checks a proposed screening against all of them, and names the items that fall short, which it calls *gaps*.

- **A student** lists what their film borrows, sees the gaps while filling in an event, asks for clearance, and prints a letter for the event. They're mailed when a screening is cleared, declined or reopened.
- **An adviser** records the permissions, and has a desk of requests to decide and items to chase. They can clear every request that's ready in one go, and they keep notes that the student can't see.
- **An agreement** is a deal with a library or an archive, which an adviser records once and applies to the items that rely on it. Correcting or withdrawing it reaches them all, after the adviser has seen which clearances that would reopen.

Each film also has a history of who did what. NOTES.md has the rules in full.

## Trying it
The app is written in Stet, and needs Node 22.15 or later. Start it from the top of the project:

    ADMIN_EMAIL=you@example.com ADMIN_PASSWORD=a-long-password stet run --watch

That adds an admin, who is also an adviser and can invite others under People. Anyone else can join as a student. No mail is sent, since `stet run` prints it in the terminal.

Open http://127.0.0.1:8081 in two windows, one of them private, so that you can be two people. In the first, you're a student:

1. Press **Create an account**. Enter the email `ann@example.com`, the name `Ann` and the password `another-long-password`, and press **Join**. Copy the code from the terminal, where it follows "Your code to join", and press **Join** again.
2. Press **Add a film**, enter the title `Low Tide`, and press **Add film**.
3. Press **List an item**, enter the title `Blue Hour`, and press **Add to the list**.
4. Press **Can I screen it there?** Choose France as the country, and 10 June 2030 as the first day. The page says "1 of 1 item falls short", since Blue Hour has "No permission on record".
5. Enter the event `Nuit Courte`, and press **Ask for clearance**.

In the second, you're the adviser:

6. Sign in as `you@example.com`, with `a-long-password`. Your desk lists Nuit Courte with "1 gap". Open it, and see that **Clear screening** is disabled.
7. Press **Record a permission**. Say that it's granted by `Tern Records`, choose France from the list of countries, tick Festival, and give 1 January 2030 as the first day. Press **Record permission**, and the page says "Its one item is covered".
8. Press **Clear screening**. The terminal shows Ann's mail.

Back in the first window:

9. The screening now reads "Cleared". Press **Letter of clearance**. The letter is headed Low Tide, and lists "Music: Blue Hour, by permission of Tern Records".

If Ann now lists another item, the clearance is reopened and the letter goes. The data stays in the folder data/, so delete that to start again.

## What's proved, and what's only tested
A film's *list* is its items and their permissions. A screening's days go by its own country's clock, and it's *to come* until its last day is over there. An item *counts* for a screening if it's in the film, or was at the end of one of the screening's days.

These are proved for every change that the server can save, including any that's added later. They're also checked as each change is saved.
- A screening is cleared only if each item that counts has one permission in force for its country, its kind and all its dates.
- Listing an item, or editing one into another work, leaves no screening to come cleared. No other change to the list leaves one cleared without its permissions. A clearance is reopened for no other reason.
- Each change to a list gives it a new revision number, and a clearance is always made on the current one.
- Only an adviser records a permission, clears or declines, and never on their own film. A decision keeps the adviser's name, the student's name and the film's title as they are at the time.
- A film stays with its student. Only they delete it, change its items, or make, withdraw or renew a request. An adviser can't decide one that's withdrawn.
- An item that has a permission is never edited, and nor is a screening's event, country, kind or dates.
- An item that was in the film at the end of one of a screening's days isn't edited until that screening is over or withdrawn.
- No correction leaves a film with over 32 MB of permissions, as they're counted under "Its limits".
- Each item records when it's listed or cut, and each permission when it's recorded, corrected or withdrawn. Those times never change.
- No screening is asked for, or asked for again, once its first day is over in its country.
- A screening that's over keeps its status and its decision, and shows the items, gaps and permissions as they stood when its last day ended.
- A line of history is never changed or removed, though it's shown with its author's present name.
- A note is added or deleted only by the adviser who wrote it, and is never edited. Doing so changes no name, film, agreement or line of history.
- Every item that has an agreement has its present terms and its name, and no item has one that's withdrawn. So a correction or a withdrawal leaves no film behind.
- On an item, an agreement is a permission for all of the rules above. So changing one alters no past screening, and an adviser can't correct or withdraw one that's on their own film.
- Only an adviser records or changes an agreement. It's never removed or renamed, each change gives it a new revision number, and a withdrawn one never changes.

These are proved of the calls that the page makes, for any saved data.
- **The check.** A screening's report, and the check that a student sees before asking, list each item that counts, once, and say whether it's cut. An item is a gap exactly when no single permission covers it. A covered item names the latest permission in force that covers it. A gap names all that are in force, and how each falls short. Each permission comes with its agreement's name.
- **The list that the adviser saw.** The report on a screening to come has the film's current list, with its revision. Clearing or declining works only if that revision and the student's name are still current, and it changes no other screening. A report gives the names that its decision kept.
- **Clearing all that are ready.** It changes nothing in any film but the requests that it's sent. It clears one of those only if it's ready, and its film's list and title and its student's name haven't changed. If the call succeeds, every such request is cleared, in the adviser's name and with their message, unless its student is disabled. Each request that the answer doesn't say was left is cleared. No call but these three makes a decision: clearing, declining and clearing all.
- **The notes.** A student who tries to list, add or delete notes is refused, in the same words whatever notes there are. So is an adviser, on their own film. No other call or job can read or count the notes. The reply to each query in src/privacy.stet is the same whatever notes there are.
- **Agreements.** Applying, correcting or withdrawing one works only if the revision that's sent back is its current one.
- **Corrections.** What an adviser is offered to confirm is the agreement's present terms, with just the fields that differ between what they saw and what they typed. Confirming saves no terms but those that are sent.

These are proved for the function that decides. That the routes and the page tell it who is asking, and use its answer rightly, is only tested.
- A covered request that's still to come can be cleared, unless it's withdrawn or already cleared.
- A request is *ready* exactly when it's waiting or reopened, isn't over, and has at least one item that counts and no gap.
- A letter of clearance has every item in the report, with the permission that covers it, its agreement's name, and whether it's cut. There's no letter if an item falls short.
- Correcting or withdrawing an agreement changes each of a film's permissions that's in force under it, and no other.
- A film and its history open only for its student or an adviser. No other code can look inside them, except to check the rules above, and to index films by their last day and their agreements.
- The school's agreements open only for an adviser, and no call has another way to read them.

Two rules aren't proved, but are checked as each change is saved: a student stays within their allowance of records, and no two agreements in force share a name.

The proofs take Stet's store and accounts on trust, including who the caller is, and they trust the server's clock. They say nothing of rows that an earlier release saved against these rules, and nothing can check that a student's list is complete.

The rest is only tested.
- **Dates.** The tests cover working out the date in a country, which decides what's to come, what's over and what has played. They compare a dozen of the offsets with the tz database.
- **The page.** Only the letter's items are proved. The tests cover reading the dates that are typed, sending back the revision and the terms that are on the screen, saying that an agreement has changed, answering only for the country that's shown, showing a letter only for a cleared screening, and the names and date on it.
- **Requests.** The tests show that a valid one is accepted and saved as it was typed, and that a decision is refused if the screening's status has changed since the adviser saw it. They cover the date in "Cleared through", and the desk's counts.
- **People.** The tests cover who may give out roles, which invitations go when an admin is disabled or demoted, and telling that a student is disabled, which keeps their requests off the desk and out of clearing all.
- **Privacy.** The tests show that no reply or agreement tells a student of someone else's film, and that writing a note sends no mail and doesn't show in a later id.
- **Records.** The tests cover mail and how long it waits, the reason for a reopening, what the history says, which item a note is about, when a cut item's permissions may be changed, and reading an earlier release's dates.
- **Agreements.** The tests cover their order, the search, the "Expired" label, the screenings that are shown before a change, and the refusal if those differ by then. They show that applying one reaches just the chosen items, and is refused if one of those has changed, that saving the same terms changes nothing, and that other films are left alone.
- **Room.** The tests show that a correction which fits is accepted, and that a full film is still usable. Only slow/corrections.sh tries the limit of 500 MB.
- **Clearing all that are ready.** The tests cover what the dialog lists, that the page sends just those, and the count and the reasons that the adviser is given. They show that one request doesn't make the call fail for the rest, and that the letter, history and mail match those from a request's own page.
- **Speed.** It's measured only for an agreement on 200 films, and for clearing many requests at once.

## Its limits
Time and letters:
- **The app knows no screening's hour,** so it judges a day on the list at its end. A song that plays in the afternoon and is cut that evening is left out of the letter. An item that's listed that evening reopens the clearance, and if the last day then ends, the letter is gone for good.
- **It trusts the server's clock.** An item that's listed while the clock is fast doesn't reopen a screening that seems to be over. That one stays "Cleared" beside its gap, with no letter, until the list next changes, and mail that's waiting about it is dropped. If the clock is set back, a past screening can be to come again.
- **A letter is headed by the film's present title,** even for a past screening. Renaming a film keeps its clearances, and their letters then also give the title that was cleared.
- **A letter's conditions can change with no mail.** If a correction leaves the screening covered, only the film's history says so, and a printed letter is then out of date.
- **A very long word in a title,** such as a web address, can run off the edge of a printed letter.
- **A mail can arrive twice** if the server stops just as the relay takes it.

The page:
- **A second click on "Decline after all" can clear the screening again,** since "Clear screening" takes that button's place.
- **A permission's countries have to be picked from the list.** One that's typed in full and left with Tab isn't saved, and nothing says so. Enter picks the first match, which for "Korea" is North Korea.
- **Choosing an agreement in "Record a permission" empties the form,** so the terms that were typed are lost if you go back to them.
- **An agreement's search needs the same accents and apostrophes.** It doesn't find Café by "cafe", İstanbul by "istanbul", or Don’t by "don't".

Size and speed:
- **Corrections need room,** since each keeps the earlier terms on every item. One is refused whole, naming the film, if it would take a film's permissions past 32 MB. So is one that would take an agreement's films past 500 MB in all. A set of terms counts as its text in bytes plus about 300, which allows over 1,000 ordinary corrections on 40 items, but only 6 with the longest conditions on 500. Permissions and agreements can still be recorded, applied and withdrawn there.
- **A whole film can't be over 64 MiB,** and only corrections are kept clear of that. A full film with the longest text has room for about three more of the longest agreements on 500 items.
- **Changing an agreement makes other changes wait,** since it rewrites each of its films. How long depends on the machine. On 2,000 items with the longest text, the slowest correction in slow/corrections.sh took 11 to 12 seconds on one machine, which is past that script's limit of ten, and 4 to 9 on another. A change that needs over 2 GiB or a minute is refused whole.
- **So does clearing all that are ready,** which has the same limits. It took about half a second for 202 requests with the longest text, and about ten for all that one student can make. It's refused whole, as too large, past about 20,000 ordinary requests, or 2,000 with the longest titles and names.
- **Anyone with an email address can join,** unless you change share/joining.stet. About five accounts that fill their allowance with the longest text stop the desk from opening, until an adviser disables them under People. Nobody can remove their films, and nothing limits how fast an account makes changes, or the history that those add.

## Working on it
    stet test            # add --scripts to load the built server, and open it in Chromium
    stet prove           # can take a few minutes after a change to the server
    stet accept          # records the saved types, after they change
    slow/flood.sh        # floods the server from many accounts, which takes minutes
    slow/corrections.sh  # corrects large agreements until that's refused
    slow/ready.sh        # clears the most requests that a student can make, in one go

AGENTS.md says what to keep in mind when you change it. The code is laid out like this:
- share/coverage.stet decides whether one permission covers one screening, and share/territory.stet has each country's offset from UTC.
- src/model/ has a film and the changes to it. film_rules.stet there says what a change may do, and room.stet has the limits on corrections.
- src/state.stet has what's saved, and holds every change to the rules. Its parts in src/state/ have one subject each.
- An agreement's terms are copied to each item's permission, so that a film is judged from its own row. src/amendments.stet changes the copies, and `State.is_in_step` says that they agree.
- src/access.stet says who may see and do what, and src/status_mail.stet mails a student about a screening. Most other files in src/ export what the page calls.
- src/model/past.stet and src/privacy.stet are proofs, and never run. src/main.stet limits who may read private rows and make decisions.
- site/src/ is the page, which starts in app.stet.
- The .tests files share the helpers in src/helpers/, and the scripts in test/ and slow/ share test/support/.

The page uses Stet's look, data tables, comboboxes, dialogs, menus, tabs and toasts. An agreement is chosen from a plain select, since a school has few. A dialog that asks for confirmation has a plain list, and not a data table, since a search or a page there would hide part of what's confirmed. It leaves out uploads, since a permission is recorded by its terms, and the signed paper stays in the school's files.

## Putting it online
Stet's pages are experimental, and `stet doc KNOWN.pages` lists their known bugs.

For a hosting service, run `stet release --verify --target x86_64-linux-gnu` and then `stet deploy docker`, which adds a Dockerfile and out/backup. Ship everything in out/, and give it these settings. `stet doc DEPLOY BACKUPS` has the rest.
- HOST=0.0.0.0 serves other machines, and PORT is 8080 by default. HOSTS lists the names that people call it by, separated by commas, such as notes.example.com or a router's nas.lan or nas.fritz.box. The server refuses any other, apart from an address or a local name such as localhost.
- STET_BEHIND_PROXY=https says that a proxy in front of it handles TLS. With no proxy, as on a local network, set it to `none`. Passwords and cookies then travel unencrypted.
- DATA is the folder that it saves in, which has to be on a disk that lasts. After the first start, set DATA_THERE=1, so that it won't start empty if that disk is missing. Back it up with `out/backup --from FOLDER --to NEW_FOLDER`, and never with cp.
- ADMIN_EMAIL and ADMIN_PASSWORD add an admin. Use an address that's yours, since its mail can reset the password. If no admin can sign in, a new address adds another.
- SMTP is the mail relay's HOST:PORT, and SMTP_LOGIN is user:password@HOST if it needs a login. MAIL_FROM is the sender's address, and SITE_URL is where a mail's links lead.

### Upgrading
Back up before you deploy a new release, since an earlier one may not open the data afterwards. Earlier releases can have left these behind:
- An invitation may still be waiting from an admin who was disabled or demoted, and its link lasts a week. Look through People after you upgrade, and withdraw any that you don't trust.
- Mail that an earlier release dropped or gave up on isn't sent now.
- A film that grew past 32 MB takes no more corrections, and may have little room for another long agreement.
- An item that a student edited in the middle of a run shows only its wording of the last day, so the letter leaves out the work that played before. One that they cut in the middle of a run can leave the screening "Cleared" beside a gap, with no letter.
