# Can I Screen It There

A film school's rights desk. Students list the music, footage and artwork that their films borrow, and ask whether a film may play at an event. The rights adviser records each permission, and the app lays the request against every item and names the ones that fall short.

- **A student** sees the gaps while filling in an event, asks for clearance, is mailed the answer, and prints a letter for the event.
- **An adviser** has a desk of requests to decide and items to chase, and keeps notes that the student can't see.
- Each film has a history, and a past screening keeps the list that it had on its last day.

NOTES.md has the rules, and the questions that the brief left open.

## Starting it
It's written in Stet, and needs Node 22.15 or later.

    ADMIN_EMAIL=you@example.com ADMIN_PASSWORD=a-long-password stet run --watch

Open http://127.0.0.1:8081. The admin is also an adviser, invites others under People, and can demote or disable another admin. Anyone else can join as a student, with a code that's mailed to them. `stet run` prints the mail.

    stet test       # add --scripts to open the built server in Chromium too
    stet prove      # takes a few minutes after a change to the server
    stet accept     # records the saved types, after they change

## What's proved, and what's only tested
These are proved for every mutation, including any that's added later. They're also checked as each change is saved.
- A screening is cleared only if each item in the film has one permission in force for its country, its kind and all its dates.
- Adding an item leaves no screening to come cleared, and no other change to the list leaves one cleared without its permissions. Working out today's date, which decides what's "to come", is only tested.
- A clearance names the current revision of the film's list, and each change to the list raises that. That it's the revision which the adviser was shown is only tested.
- Only an adviser records a permission, clears or declines, and never on their own film. Only its student changes a film's list.
- An item that has a permission is never edited, and nor is a screening's event, country, kind or dates. A screening that's over never changes, and nor does a line of history.
- A note is added or deleted only by the adviser who wrote it.

These are proved for the function that decides. That the routes and screens use its answer rightly is only tested.
- The check has every item that's in the film, and calls one a gap exactly when no single permission covers it.
- A covered request that's still to come can be cleared, unless it's withdrawn or already cleared. A clearance that's still covered isn't reopened.
- A film and its history open only for its student or an adviser, and its notes only for an adviser who isn't its student. No other code can look inside those rows, apart from the rules above.

The rest is only tested: all that the page shows, the desk's counts, mail, a past screening's list, and that no reply tells a student of a note or of someone else's film. The proofs take Stet's store and accounts on trust. Nothing can check that a student's list is complete.

## Reading the code
- share/coverage.stet decides whether one permission covers one screening.
- src/model/ has a film and the changes to it. film_rules.stet there says what a change may do, and src/state.stet holds every change to that.
- src/access.stet says who may see and do what. The other files in src/ export what the page calls.
- site/src/ is the page, which starts in app.stet.

The page uses Stet's look, data tables, comboboxes, dialogs, menus, tabs and toasts. It leaves out uploads, since a permission is recorded by its terms, and the signed agreement stays in the school's files.

## Putting it online
Stet's pages are experimental, and `stet doc KNOWN.pages` lists their known bugs.

For a hosting service, run `stet release --verify --target x86_64-linux-gnu` and then `stet deploy docker`, which adds a Dockerfile and out/backup. Ship everything in out/, and give it these settings. `stet doc DEPLOY BACKUPS` has the rest.
- HOST=0.0.0.0 serves other machines, and PORT is 8080 by default. HOSTS lists the names that people call it by, separated by commas, such as notes.example.com or a router's nas.lan or nas.fritz.box. The server refuses any other, apart from an address or a local name such as localhost.
- STET_BEHIND_PROXY=https says that a proxy in front of it handles TLS. With no proxy, as on a local network, set it to `none`. Passwords and cookies then travel unencrypted.
- DATA is the folder that it saves in, which has to be on a disk that lasts. After the first start, set DATA_THERE=1, so that it won't start empty if that disk is missing. Back it up with `out/backup --from FOLDER --to NEW_FOLDER`, and never with cp.
- ADMIN_EMAIL and ADMIN_PASSWORD add an admin. Use an address that's yours, since its mail can reset the password. If no admin can sign in, a new address adds another.
- SMTP is the mail relay's HOST:PORT, and SMTP_LOGIN is user:password@HOST if it needs a login. MAIL_FROM is the sender's address, and SITE_URL is where a mail's links lead.
