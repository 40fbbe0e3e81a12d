# Can I Screen It There

A film school's rights desk. Students list the music, footage and artwork that their films borrow, and ask whether a film may play at an event. The rights adviser records each permission, and the app lays the request against every item and names the ones that fall short.

- **A student** sees the gaps while filling in an event, asks for clearance, is mailed the answer, and prints a letter for the event.
- **An adviser** has a desk of requests to decide and items to chase, and keeps notes that the student can't see. They can clear every request that's ready in one go.
- **An agreement** with a library or an archive is recorded once, and applied to the items that rely on it. Correcting or withdrawing it reaches them all, after the adviser has seen what that reopens.
- Each film has a history, and a screening keeps every item that was in the film at the end of any of its days, by its own country's clock.

NOTES.md has the rules.

## Its limits
- **We trust the server's clock.** An item that's listed while it's fast doesn't reopen a screening that seems to be over. That stays "Cleared" beside its gap, though it has no letter, until the film's list next changes. Mail that's waiting about such a screening is dropped. If the clock is set back, a past screening can be to come again.
- **We know no screening's hour.** A day is judged on the list at its end, so an item that plays in the afternoon and is cut that evening doesn't count for it.
- **A film has room for 32 MB of permissions,** counting the earlier terms that each correction keeps on every item. Each set of terms counts as its text in bytes, plus about 300. A correction that would take a film past that is refused whole, and so is one that would take all of an agreement's films past 500 MB. With conditions of 2,000 emoji, that allows 6 corrections on a film of 500 items. With 300 letters on 40 items, it allows over 1,000. The agreement can still be withdrawn, and another applied.
- **A whole film can't be over 64 MiB,** which only corrections are kept clear of. A full film with the longest text has room for about three more of the longest agreements on 500 items. One that an earlier release let grow past 32 MB takes no more corrections, and may have less.
- **A change to an agreement rewrites each of its films,** and other changes wait for it. On 2,000 items with the longest text, each correction adds about 18 MB, and the slowest of the 26 that fit took about eight seconds. Such a change may use 2 GiB and a minute, and is refused whole beyond that.
- **A mail can arrive twice** if the server stops just as the relay takes it. Mail that an earlier release dropped or gave up on isn't sent now.
- **Clearing all that are ready is one change too,** and others wait for it. With the longest text, 202 requests took about half a second, and all that one student's allowance can hold took up to about ten seconds. It has the same memory and time, and its list may be 4 MB, which is about 2,000 requests with the longest titles and names, or 20,000 ordinary ones. Beyond that it's refused whole.
- **Anyone with an email address can join,** as a student. About five accounts that use their whole allowance on the longest text stop the desk from opening, until an adviser disables them under People. Nobody can remove their films, and nothing limits how fast an account makes changes, or the history that those add. For invitations only, change share/joining.stet.

## Starting it
It's written in Stet, and needs Node 22.15 or later. A few of the tests use Chromium.

    ADMIN_EMAIL=you@example.com ADMIN_PASSWORD=a-long-password stet run --watch

Open http://127.0.0.1:8081. The admin is also an adviser, invites others under People, and can demote or disable another admin, which withdraws every unaccepted invitation to be an adviser or an admin. Anyone else can join as a student, with a code that's mailed to them. `stet run` prints the mail.

    stet test            # add --scripts to load the built server, and open it in Chromium
    slow/flood.sh        # floods it from many accounts, which takes minutes
    slow/corrections.sh  # corrects large agreements until that's refused
    slow/ready.sh        # clears the most requests that a student can make, in one go
    stet prove           # can take a few minutes after a change to the server
    stet accept          # records the saved types, after they change

## What's proved, and what's only tested
A film's *list* is its items and their permissions. An item *counts* for a screening if it's in the film, or was at the end of one of the screening's days.

These are proved for every mutation, including any that's added later. They're also checked as each change is saved.
- A screening is cleared only if each item that counts has one permission in force for its country, its kind and all its dates.
- Listing an item, or editing one into another work, leaves no screening to come cleared. No other change to the list leaves one cleared without its permissions. A clearance is reopened for no other reason.
- Each change to a list gives it a new revision number, and a clearance is always made on the current one.
- Only an adviser records a permission, clears or declines, and never on their own film. A decision keeps the adviser's name, the student's name and the film's title as they are at the time.
- A film stays with its student. Only they delete it, change its items, or make, withdraw or renew a request. An adviser can't decide one that's withdrawn.
- An item that has a permission is never edited, and nor is a screening's event, country, kind or dates.
- An item that was in the film at the end of one of a screening's days isn't edited until that screening is over or withdrawn.
- No correction leaves a film with over 32 MB of permissions, as they're counted above. That such a film is still usable is only tested.
- Each item records when it's listed or cut, and each permission when it's recorded, corrected or withdrawn. Those times never change.
- No screening is asked for, or asked for again, once its first day is over in its country.
- A screening that's over keeps its status and its decision, and shows the items, gaps and permissions as they stood when its last day ended. Its letter is still headed by the film's present title.
- A line of history is never changed or removed. It's shown with its author's present name.
- A note is added or deleted only by the adviser who wrote it, and is never edited. Doing so changes no name, film, agreement or line of history.
- Every item that has an agreement has its present terms and its name, and no item has one that's withdrawn. So a correction or a withdrawal leaves no film behind.
- On an item, an agreement is a permission for all of the rules above. So changing one alters no past screening, and an adviser can't correct or withdraw one that's on their own film.
- Only an adviser records or changes an agreement. It's never removed or renamed, each change gives it a new revision number, and a withdrawn one never changes.

These are proved of the calls that the page makes, for any saved data.
- **The check.** A screening's report, and the check that a student sees before asking, list each item that counts, once, and say whether it's cut. An item is a gap exactly when no single permission covers it. A covered item names the latest permission in force that covers it. A gap names all that are in force, and how each falls short. Each permission comes with its agreement's name.
- **The list that the adviser saw.** The report on a screening to come has the film's current list, with its revision. Clearing or declining works only if that revision and the student's name are still current, and it changes no other screening. A report gives the names that its decision kept.
- **Clearing all that are ready.** It changes nothing in any film but the requests that it's sent. It clears one of those only if it's ready, and its film's list and title and its student's name haven't changed. If the call succeeds, every such request is cleared, in the adviser's name and with their message, unless its student is disabled. Each request that the answer doesn't say was left is cleared. No call but these three makes a decision: clearing, declining and clearing all.
- **The notes.** A student who tries to list, add or delete notes is refused, in the same words whatever notes there are. So is an adviser, on their own film. No other call or job can read or count the notes. The reply to each query in src/privacy.stet is the same whatever notes there are.
- **Agreements.** Applying, correcting or withdrawing one works only if the revision that's sent back is its current one.
- **Corrections.** What an adviser is offered to confirm is the agreement's present terms, with just the fields that differ between what they saw and what they typed. Confirming saves no terms but those that are sent.

These are proved for the function that decides. That the routes and the page tell it who is asking, and use its answer rightly, is only tested.
- A covered request that's still to come can be cleared, unless it's withdrawn or already cleared.
- A request is ready exactly when it's waiting or reopened, isn't over, and has at least one item that counts and no gap.
- A letter of clearance has every item in the report, with the permission that covers it, its agreement's name, and whether it's cut. There's no letter if an item falls short.
- Correcting or withdrawing an agreement changes each of a film's permissions that's in force under it, and no other.
- A film and its history open only for its student or an adviser. No other code can look inside them, except to check the rules above, and to index films by their last day and their agreements.
- The school's agreements open only for an adviser, and no call has another way to read them.

Two rules aren't proved, but are checked as each change is saved: a student stays within their allowance of records, and no two agreements in force share a name.

Where the proofs stop:
- They take Stet's store and accounts on trust, including who the caller is. They also trust the server's clock. They say nothing of rows that an earlier release saved against these rules, and nothing can check that a student's list is complete.
- Working out the date in a country is only tested, and that decides what's to come, what's over and what has played. A dozen of the offsets are tested against the tz database.

These are only tested:
- **The page,** apart from the letter's items. That includes reading the dates that are typed, sending back the revision and the terms that are on the screen, saying that an agreement has changed, answering only for the country that's shown, showing a letter only for a cleared screening, and the names and date on it.
- **Requests.** That a valid one is accepted and saved as it was typed, that a decision is refused if the screening's status has changed since the adviser saw it, the date in "Cleared through", and the desk's counts.
- **People.** Who may give out roles, which invitations go when an admin is disabled or demoted, and telling that a student is disabled, which keeps their requests off the desk and out of clearing all.
- **Privacy.** That no reply or agreement tells a student of someone else's film, and that writing a note sends no mail and doesn't show in a later id.
- **Records.** Mail and how long it waits, the reason for a reopening, what the history says, which item a note is about, when a cut item's permissions may be changed, and reading an earlier release's dates.
- **Agreements.** Their order, the search and the "Expired" label. That applying one reaches just the chosen items, and is refused if one of those has changed. The screenings that are shown before a change, and the refusal if they differ by then. That saving the same terms changes nothing, and that other films are left alone. That a correction which fits is accepted, and the limit of 500 MB.
- **Clearing all that are ready.** What the dialog lists, and that the page sends just those. That one request doesn't make the call fail for the rest. The count and the reasons that the adviser is given. That the letter, history and mail match those from a request's own page, though both save through one function.
- **Speed,** and only for an agreement on 200 films and for clearing their requests.

## Reading the code
- share/coverage.stet decides whether one permission covers one screening.
- share/territory.stet has each country's offset from UTC.
- src/model/ has a film and the changes to it. film_rules.stet there says what a change may do, and src/state.stet holds every change to that.
- An agreement's terms are copied to each item's permission, so that a film is judged from its own row. src/amendments.stet changes the copies, and `State.is_in_step` says that they agree.
- src/status_mail.stet mails a student about a screening, and holds that while they're disabled.
- src/model/past.stet and src/privacy.stet are proofs, and never run. src/main.stet limits who may read private rows and make decisions.
- src/access.stet says who may see and do what. The other files in src/ export what the page calls.
- site/src/ is the page, which starts in app.stet.

The page uses Stet's look, data tables, comboboxes, dialogs, menus, tabs and toasts. An agreement is chosen from a plain select, since a school has few. A dialog that asks for confirmation has a plain list, and not a data table, since a search or a page there would hide part of what's confirmed. It leaves out uploads, since a permission is recorded by its terms, and the signed paper stays in the school's files.

## Putting it online
Stet's pages are experimental, and `stet doc KNOWN.pages` lists their known bugs.

For a hosting service, run `stet release --verify --target x86_64-linux-gnu` and then `stet deploy docker`, which adds a Dockerfile and out/backup. Ship everything in out/, and give it these settings. `stet doc DEPLOY BACKUPS` has the rest.
- HOST=0.0.0.0 serves other machines, and PORT is 8080 by default. HOSTS lists the names that people call it by, separated by commas, such as notes.example.com or a router's nas.lan or nas.fritz.box. The server refuses any other, apart from an address or a local name such as localhost.
- STET_BEHIND_PROXY=https says that a proxy in front of it handles TLS. With no proxy, as on a local network, set it to `none`. Passwords and cookies then travel unencrypted.
- DATA is the folder that it saves in, which has to be on a disk that lasts. After the first start, set DATA_THERE=1, so that it won't start empty if that disk is missing. Back it up with `out/backup --from FOLDER --to NEW_FOLDER`, and never with cp.
- Back up before you deploy a new release, since an earlier one may not open the data afterwards. Then look through People, since an earlier release may have left an invitation from an admin who was disabled or demoted.
- ADMIN_EMAIL and ADMIN_PASSWORD add an admin. Use an address that's yours, since its mail can reset the password. If no admin can sign in, a new address adds another.
- SMTP is the mail relay's HOST:PORT, and SMTP_LOGIN is user:password@HOST if it needs a login. MAIL_FROM is the sender's address, and SITE_URL is where a mail's links lead.
