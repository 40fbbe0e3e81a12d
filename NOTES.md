# Notes

## Open questions
- **May an adviser still change a cut item's permissions?** We say no, as before. So a permission that arrives after the cut can't close the gap, and one that's revoked can't be withdrawn, though a run's letter still cites it. The adviser can decline that run. The alternative is to allow both until the run is over.
- **What about an item that an earlier release let a student edit in the middle of a run?** That release seldom kept the old wording, so the report and the letter have only the wording of the last day. The film's history names the former title.
- **Are these offsets right?** Canada is UTC−7, since the tz database has none of it on UTC−8 in 2027. China is UTC+6, for Xinjiang. For islands that the database leaves out, we chose UTC−12 for the US Outlying Islands, UTC+3 for the French Southern Lands, UTC+5 for Heard and McDonald, and UTC for Bouvet.

## Rules that must always hold
Who may see and do what:
- A **student** adds their own films, lists what each one borrows, and asks about screenings. They see their films' permissions, gaps, decisions and history, and nothing of anyone else's film.
- An **adviser** sees every film. They record permissions, clear or decline screenings, keep notes, and invite students. They don't change a student's list, take or delete their film, or ask or withdraw in a student's name.
- An **admin** is an adviser who also gives out roles.
- Nobody advises on their own film. A student who becomes an adviser is still the student there.

Clearances:
- A screening is cleared only when each item that it's judged on has one permission that covers its country, its kind and all of its dates. Two permissions are never added together.
- No work that was in the film at the end of one of a screening's days is missing from its report or letter, unless the request was withdrawn.
- Every item that falls short is named, and no other. The permission that's named for a covered item is in force, and covers it.
- Adding an item reopens every clearance of that film that's still to come, however the item comes in.
- No screening that's still to come stays cleared once a permission that it needs is gone.
- An adviser can't clear a screening from an outdated list.
- Only an adviser records a permission, or clears or declines a screening.
- A permission is never carried over to a different work, nor a clearance to a different event.
- Once a screening's last day is over in its country, its status and its list never change. Nothing on a list is backdated.

Privacy:
- A student never sees an adviser's notes, and can't change them. Nothing that a student gets depends on them.

## Other rules that a user would notice
- A screening's days go by its own country's clock, for every rule. It's still to come until its last day is over there.
- Each country has one fixed offset, the furthest behind that any part of it uses in the year. Japan is UTC+9, France UTC+1 and the United States UTC−10. Places that are listed separately have their own, and Worldwide is UTC−12.
- Earlier releases dated a list's changes by the day alone. Such a day counts as that day in every country.
- A run may be cleared once it has begun, for all of its dates.
- A student can ask for "Worldwide" in place of a country, as for an online screening. Only a worldwide permission covers that.
- A film that lists nothing may be cleared, and the adviser is warned that the list is empty.
- A permission's first and last days both count. It may have no last day.
- An item can be edited until a permission is recorded for it. After that, the student cuts it and lists the new one.
- An item can't be edited if it was in the film at the end of a day of a screening that's neither over nor withdrawn. The refusal names that screening.
- A screening is judged on the film's present items, and on each that was in the film at the end of any of its days. One that's cut before the first day ends, or on the day that it's listed, doesn't count.
- Cutting an item leaves clearances as they are. The item and its permissions stay on record, and can't be changed.
- A cut item that counts stays in the report and the letter, marked as cut. It's a gap unless one of its permissions covers the whole screening. The desk counts that gap without chasing it, and the page suggests asking afresh for the remaining days.
- A screening's details can't be edited. The student withdraws it and asks afresh.
- A new screening can't be asked for once its first day has passed.
- A screening that's over shows the list and the permissions as they stood when its last day ended. That includes an item that's edited or cut later.
- A run that's reopened after its first day has ended, and is still so when it's over, reads "Cleared through DATE, then reopened", and has no letter. That's the day before it was reopened, or its last day if an earlier release reopened it later still. Any other that ends with no decision reads "Not cleared in time".
- A film keeps up to 500 earlier wordings of its items for past screenings. After that, an item that a past screening shows as it reads now can't be edited, and the student cuts it and lists the new one.
- Declining takes a reason, which the student sees. An adviser can decline a screening that was cleared, and clear one that was declined.
- A film can be deleted only until it has an item or a screening.
- A film lists up to 500 items, counting those that were cut, and 500 screenings.
- A student has an allowance of 2,000 records in all. Each film, item, screening and earlier wording is one. With none left, they can't add any, but can still cut, withdraw and ask again.
- The same event, country, kind and dates can't be asked about twice, whatever the name's capitals or the spaces around it. A student can ask again about a screening that was declined or withdrawn, until its first day ends.
- While a student is disabled, their screenings and items are off the desk. Their films are still listed, and open as before.
- Advisers read each other's notes. A note can't be edited, and only its author can delete it. A film with no items or screenings takes no notes.
- A note on an item keeps the title that the item had when it was written, and says so if the student has since edited the item. A note from a release that didn't save the title shows the present one.
- A student can rename a film. Its clearances stand, and their letters also give the title that was cleared.
- A letter gives the student's and the adviser's names as they were at the decision, and no others. A decision from a release that didn't save them shows the present ones.
- A decision is refused if the film's title or the student's name has changed since the adviser saw it.
- There's no letter while an item falls short, even if the screening is still cleared. A wrong clock can leave it so, and so could an earlier release, if the item was cut during the run.
- A student is mailed when a screening is cleared, declined or reopened, unless its status has changed again before the mail can go.
