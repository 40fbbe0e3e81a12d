# Notes

## Open questions
- **Should invitations that an earlier release left waiting be withdrawn?** If an admin was disabled or demoted before this release, nothing says which invitations are older than that, so we leave them. People lists them, and a link lasts a week.
- **Should a reason for reopening change once its gap is mended?** We take it as a record of that moment, so it can name an item that has been covered since. The report beside it is always current.

## Rules that must always hold
Who may see and do what:
- A **student** adds their own films, lists what each one borrows, and asks about screenings. They see their films' permissions, gaps, decisions and history, and nothing of anyone else's film.
- An **adviser** sees every film. They record permissions and agreements, clear or decline screenings, keep notes, and invite students. They don't change a student's list, take or delete their film, or ask or withdraw in a student's name.
- An **admin** is an adviser who also gives out roles.
- No invitation that was sent before an admin was disabled or demoted brings anyone in afterwards as an adviser or an admin, unless an admin has given it that role since.
- Nobody advises on their own film. A student who becomes an adviser is still the student there.

Clearances:
- A screening is cleared only when each item that it's judged on has one permission that covers its country, its kind and all of its dates. Two permissions are never added together.
- No work that was in the film at the end of one of a screening's days is missing from its report or letter, unless the request was withdrawn.
- Every item that falls short is named, and no other. The permission that's named for a covered item is in force, and covers it.
- A reason for reopening names no item that's covered when it's given.
- Adding an item reopens every clearance of that film that's still to come, however the item comes in.
- No screening that's still to come stays cleared once a permission that it needs is gone.
- An adviser can't clear a screening from an outdated list, whether alone or with others.
- A request that's cleared with others gets the same letter, line of history and mail as one that's cleared from its own page.
- Clearing all that are ready touches no request that its dialog didn't list.
- Only an adviser records a permission, or clears or declines a screening.
- A permission is never carried over to a different work, nor a clearance to a different event.
- Once a screening's last day is over in its country, its status and its list never change. Nothing on a list is backdated.

Agreements:
- On an item, an agreement is one permission, recorded when it's applied, for every rule here.
- Every item that has an agreement is judged on its present terms for every screening to come, and a withdrawn one covers none of those. Its terms can't be corrected for one item alone.
- No accepted correction leaves a film unusable, or an agreement that can't be withdrawn. README.md gives the limits.
- A correction changes no field of an agreement that its adviser didn't change.
- Applying, correcting or withdrawing one reaches all of its films or none.
- No change to an agreement alters a past screening's report or letter.
- An agreement's name never changes. A withdrawn one stays on record, and can't be applied, corrected or brought back.
- An adviser can't correct or withdraw an agreement while it's on an item of their own film, even one that's cut.

Privacy:
- A student never sees an adviser's notes, and can't change them. Nothing that a student gets depends on them.
- An agreement never tells a student anything of another student's film. They see its name and terms on their own items, and nothing of its other uses or of other agreements.

## Other rules that a user would notice
- A screening's days go by its own country's clock, for every rule. It's still to come until its last day is over there.
- Each country has one fixed offset, the furthest behind that any part of it uses in the year. Japan is UTC+9, France UTC+1 and the United States UTC−10. Places that are listed separately have their own, and Worldwide is UTC−12.
- Earlier releases dated a list's changes by the day alone. Such a day counts as that day in every country.
- An item that an earlier release let a student edit in the middle of a run shows only the wording of the last day.
- A run may be cleared once it has begun, for all of its dates.
- The check has no answer while the Country field's text isn't the country that's chosen. Once the field is left like that, it says to choose from the list.
- A student can ask for "Worldwide" in place of a country, as for an online screening. Only a worldwide permission covers that.
- A film that lists nothing may be cleared, and the adviser is warned that the list is empty.
- A permission's first and last days both count. It may have no last day.
- An item can be edited until a permission is recorded for it. After that, the student cuts it and lists the new one.
- An item can't be edited if it was in the film at the end of a day of a screening that's neither over nor withdrawn. The refusal names that screening.
- A screening is judged on the film's present items, and on each that was in the film at the end of any of its days. One that's cut before the first day ends, or on the day that it's listed, doesn't count.
- Cutting an item leaves clearances as they are. The item and its permissions stay on record, and the item can't be changed.
- While a cut item counts for a screening that's neither over nor withdrawn, an adviser may change its permissions, agreements included, from that screening's page. Otherwise only a change to a whole agreement reaches it.
- A cut item that counts stays in the report and the letter, marked as cut. It's a gap unless one of its permissions covers the whole screening. The desk chases that gap like any other, and the student is also told that they can ask afresh for the remaining days.
- A screening's details can't be edited. The student withdraws it and asks afresh.
- A new screening can't be asked for once its first day has passed.
- A screening that's over shows the list and the permissions as they stood when its last day ended. That includes an item that's edited or cut later.
- A run that's reopened after its first day has ended, and is still so when it's over, reads "Cleared through DATE, then reopened", and has no letter. That's the day before it was reopened, or its last day if an earlier release reopened it later still. Any other that ends with no decision reads "Not cleared in time".
- A film keeps up to 500 earlier wordings of its items for past screenings. After that, an item that a past screening shows as it reads now can't be edited, and the student cuts it and lists the new one.
- A reason for reopening blames a change only if that made one of the gaps. It names the items that already fell short, as many as fit in 2,000 characters, and counts any more. It isn't reworded when a gap is mended.
- Declining takes a reason, which the student sees. An adviser can decline a screening that was cleared, and clear one that was declined.
- A film can be deleted only until it has an item or a screening.
- A film lists up to 500 items, counting those that were cut, and 500 screenings.
- A correction that a film has no room for is refused whole, and the refusal names the film. Permissions and agreements can still be recorded, applied and withdrawn there.
- A student has an allowance of 2,000 records in all. Each film, item, screening and earlier wording is one. With none left, they can't add any, but can still cut, withdraw and ask again.
- The same event, country, kind and dates can't be asked about twice, whatever the name's capitals or the spaces around it. A student can ask again about a screening that was declined or withdrawn, until its first day ends.
- While a student is disabled, their screenings and items are off the desk. Their films are still listed, and open as before.
- Disabling or demoting an admin who has joined withdraws every unaccepted invitation whose role is adviser or admin, whoever sent it. Whoever did it is shown which went, and can send each again. Students' invitations stay. Disabling an admin who's already disabled withdraws none.
- Advisers read each other's notes. A note can't be edited, and only its author can delete it. A film with no items or screenings takes no notes.
- A note on an item keeps the title that the item had when it was written, and says so if the student has since edited the item. A note from a release that didn't save the title shows the present one.
- A student can rename a film. Its clearances stand, and their letters also give the title that was cleared.
- A letter gives the student's and the adviser's names as they were at the decision, and no others. A decision from a release that didn't save them shows the present ones.
- A decision is refused if the film's title or the student's name has changed since the adviser saw it.
- There's no letter while an item falls short, even if the screening is still cleared. A wrong clock can leave it so, and so could an earlier release, if the item was cut during the run.
- A student is mailed when a screening is cleared, declined or reopened. While they're disabled, or the relay won't take it, the mail waits for as long as that screening is still to come and keeps that status. It then goes once: within a minute of their being enabled, or a day of the relay's return. If a status is lost and regained meanwhile, only the latest news goes.

Clearing all that are ready:
- A request is ready if it's on the desk's "To decide" tab, has no gaps, and has an item to judge. The table's page and search don't matter. With none, the button is disabled.
- The desk's "Ready to clear" counts just those, and "Held up by gaps" just the requests to decide that have a gap. One with no items to judge is in neither.
- The dialog lists them soonest first, as they were when the button was pressed. Its one message is optional, and goes to every student.
- Confirming clears each one that's ready then, even if it was off for a while and has been asked again, unless its film's list or title or its student's name has changed. The others are left as they are, including any whose student has since been disabled.
- The adviser is told how many were cleared, and which were left and why. For one that now has gaps, that's how many and the first of them, with a link to its page.

Agreements:
- An agreement is a name of up to 200 characters, and a permission's terms. It's in force until it's withdrawn, even after its last day. No two in force share a name, whatever its capitals or the spaces around it.
- The Agreements page lists those in force by last day, earliest first and endless last, and then the withdrawn by name. Ties go by name too, whatever its capitals. Each opens to show the items that have it, by film, or that had it when it was withdrawn.
- One that's in force reads "Expired", and isn't green, once its last day is over by Worldwide's clock. That's only a label, so it keeps its place and its name, and can still be applied and corrected.
- An agreement's search finds items by part of their title, holder or film's title, ignoring capitals. It shows up to 200, and says if there are more. It leaves out items that are cut or already have the agreement, disabled students' films, and the adviser's own.
- An agreement can also be chosen wherever a permission can be recorded.
- Applying is refused if the agreement has changed, or a chosen item has been edited or cut, since the adviser saw it. The refusal says which. An item that already has it is left alone.
- Lists, reports and letters show an agreement's terms, with "under NAME".
- An adviser can take an agreement off one item, as with withdrawing a permission, and apply it again later.
- Correcting or withdrawing an agreement reaches every item that has it, including cut items and disabled students' films. Those films' lists have then changed, and no others. Saving the same terms changes nothing, whatever the order of their countries and kinds.
- Each clearance to come that's left with a gap is reopened, with the usual mail. Its reason names the agreement if that made a gap. Better terms never clear anything.
- Before confirming, the adviser sees which screenings would be reopened. If that set or the agreement has changed by the time they confirm, it's refused, and they're shown it afresh.
- An adviser is told if an agreement has changed since they began to correct it. What they confirm is its present terms, with just the fields that they changed. The fields are the grantor, the countries, the kinds, the first day, the last day and the conditions. If the last day would then be before the first, the correction is refused.
- Applying, taking off, correcting and withdrawing each add one line to the history of each film that they reach, besides the lines for reopening.
