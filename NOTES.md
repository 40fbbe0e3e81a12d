# Notes

## Rules that must always hold
Who may see and do what:
- A **student** adds their own films, lists what each one borrows, and asks about screenings. They see their films' permissions, gaps, decisions and history, and nothing of anyone else's film.
- An **adviser** sees every film. Only advisers record permissions and agreements, clear or decline screenings, keep notes, and invite students. They don't change a student's list, take or delete their film, or ask or withdraw in a student's name.
- An **admin** is an adviser who also gives out roles. No invitation that was sent before an admin was disabled or demoted brings anyone in afterwards as an adviser or an admin, unless an admin has given it that role since. README.md says what to do about those that an earlier release left.
- Nobody advises on their own film. A student who becomes an adviser is still the student there, and can't correct or withdraw an agreement while it's on one of its items, even one that's cut.
- A student never sees an adviser's notes, and can't change them. Nothing that a student gets depends on them.
- An agreement never tells a student anything of another student's film. They see its name and terms on their own items, and nothing of its other uses or of other agreements.

Clearances:
- A screening is cleared only when each item that counts for it has one permission that covers its country, its kind and all of its dates. Two permissions are never added together.
- No work that was in the film at the end of one of a screening's days is missing from its report or letter, unless the request was withdrawn.
- A report names every item that falls short, and no other. The permission that it names for a covered item is in force, and covers it.
- A clearance that's still to come is reopened when an item is added, however the item comes in, and when a permission that it needs is gone. The reason names no item that's covered at that moment.
- An adviser can't clear a screening from an outdated list, whether alone or with others.
- Clearing all that are ready touches only the requests that its dialog listed. Each gets the same letter, line of history and mail as from its own page.
- A permission is never carried over to a different work, nor a clearance to a different event.
- Once a screening's last day is over in its country, nothing changes its status, its list or the permissions in its report and letter. Nothing on a list is backdated.

Agreements:
- On an item, an agreement is one permission, recorded when it's applied, for every rule here.
- Every item that has an agreement is judged on its present terms for every screening to come, and a withdrawn one covers none of those. Its terms can't be corrected for one item alone.
- Applying, correcting or withdrawing one reaches all of its films or none.
- A correction changes no field that its adviser didn't change.
- No accepted correction leaves a film unusable, or an agreement that can't be withdrawn.
- An agreement's name never changes. A withdrawn one stays on record, and can't be applied, corrected or brought back.

## Other rules that a user would notice
These are the ones that neither SPEC.md nor README.md gives.

Days:
- Each country has one fixed offset, the furthest behind that any part of it uses in the year. Japan is UTC+9, France UTC+1 and the United States UTC−10. Places that are listed separately have their own, and Worldwide is UTC−12.
- A permission's first and last days both count. It may have no last day.
- Earlier releases dated a list's changes by the day alone. Such a day counts as that day in every country.

Films and items:
- A film lists up to 500 items, counting those that were cut, and 500 screenings. It can be deleted only until it has one of either.
- A student has an allowance of 2,000 records in all. Each film, item, screening and earlier wording is one. With none left, they can't add any, but can still cut, withdraw and ask again.
- A film keeps up to 500 earlier wordings of its items for past screenings. After that, an item that a past screening shows as it reads now can't be edited.
- When an item can't be edited, the student cuts it and lists the new one. If that's because it has played in a run, the refusal names the screening.
- A cut item stays on record with its permissions, and can't be changed. Cutting one makes no gap.
- A cut item that counts for a screening is in its report and letter, marked as cut. If it's a gap, the desk chases it, and the student is told that they can ask afresh for the remaining days.
- While that screening is neither over nor withdrawn, an adviser may change the cut item's permissions, agreements included, from the screening's page. Otherwise only a change to a whole agreement reaches it.

Requests:
- A student can ask for "Worldwide" in place of a country, as for an online screening. Only a worldwide permission covers that.
- The check has no answer while the Country field's text isn't the country that's chosen. Once the field is left like that, it says to choose from the list.
- The same event, country, kind and dates can't be asked about twice, whatever the name's capitals or the spaces around it. A student can ask again about a screening that was declined or withdrawn.

Decisions and letters:
- A run may be cleared once it has begun, for all of its dates.
- A film that lists nothing may be cleared, and the adviser is warned that the list is empty.
- Declining takes a reason, which the student sees. An adviser can decline a screening that was cleared, and clear one that was declined.
- A decision is refused if the film's title has changed since the adviser saw it. A new logline doesn't matter.
- A letter gives the student's and the adviser's names as they were at the decision, and no others. A decision from a release that didn't save them shows the present ones.

Reopening and mail:
- A reason for reopening is a record of its moment, and isn't reworded when a gap is mended. It blames a change, and names its item or agreement, only if that made one of the gaps. It names the items that already fell short, as many as fit in 2,000 characters, and counts any more.
- A run that's reopened after its first day has ended, and is still so when it's over, reads "Cleared through DATE, then reopened", and has no letter. That's the day before it was reopened, or its last day if an earlier release reopened it later still. Any other that ends with no decision reads "Not cleared in time".
- While a student is disabled, or the relay won't take their mail, it waits for as long as that screening is still to come and keeps that status. It then goes once: within a minute of their being enabled, or a day of the relay's return. If a status is lost and regained meanwhile, only the latest news goes.

The desk, and clearing all that are ready:
- A disabled student's screenings and items are off the desk, but their films are still under Films.
- "Ready to clear" counts the requests on the "To decide" tab that are ready, whatever the table's page and search. With none, the button is disabled. "Held up by gaps" counts those that have a gap. One with no items to judge is in neither.
- The dialog lists them soonest first, as they were when the button was pressed. Its one message is optional, and goes to every student. A request that has since been off and been asked again is still cleared.
- The adviser is told how many were cleared, and which were left and why. For one that now has gaps, that's how many and the first of them, with a link to its page.

Agreements:
- An agreement is a name of up to 200 characters, and a permission's terms. No two in force share a name, whatever its capitals or the spaces around it.
- It's in force until it's withdrawn. Once its last day is over by Worldwide's clock, it's labeled "Expired" and isn't green, which has no other effect.
- The Agreements page lists those in force by last day, earliest first and endless last, and then the withdrawn by name. Ties go by name too, whatever its capitals. Each opens to show the items that have it, by film, or that had it when it was withdrawn.
- An agreement's search finds items by part of their title, holder or film's title, ignoring capitals. It shows up to 200, and says if there are more. It leaves out items that are cut or already have the agreement, disabled students' films, and the adviser's own.
- An agreement can also be chosen wherever a permission can be recorded, and can be taken off one item and applied again later. Lists, reports and letters show its terms, with "under NAME".
- Applying is refused if the agreement has changed, or a chosen item has been edited or cut, since the adviser saw it. The refusal says which. An item that already has it is left alone.
- Correcting or withdrawing one also reaches cut items and disabled students' films. The lists of the films that it reaches have then changed, and no others. Better terms never clear anything. Saving the same terms changes nothing, whatever the order of their countries and kinds.
- If the agreement, or the set of screenings that would be reopened, has changed by the time that the adviser confirms, it's refused, and they're shown it afresh.
- An adviser is told if an agreement has changed since they began to correct it. The fields that are merged are the grantor, the countries, the kinds, the first day, the last day and the conditions. If the last day would then be before the first, the correction is refused.
- Applying, taking off, correcting and withdrawing each add one line to the history of each film that they reach, besides the lines for reopening.

Notes:
- Advisers read each other's notes. A film with no items or screenings takes none.
- A note on an item keeps the title that the item had when it was written, and says so if the student has since edited the item. A note from a release that didn't save the title shows the present one.

People:
- Disabling or demoting an admin who has joined withdraws every unaccepted invitation to be an adviser or an admin, whoever sent it. Whoever did it is shown which went, and can send each again. Disabling an admin who's already disabled withdraws none.
- Withdrawing an invitation ends its link, and the address can be invited again.
