# Notes

## Open questions
- **May a season ever get shorter?** The brief only says that an extension never shortens one. A typing mistake has to be mendable, so an editor can *reprint* a season with any dates. That's a separate act, and the entry's history shows it.
- **Should a season shrink when the sighting that extended it is corrected or withdrawn?** It doesn't. The history says that the sighting has changed, and an editor can reprint the season.
- **Who counts as a member?** Anyone who confirms an email address. So a stranger can read every place that isn't sensitive, and who saw what on which day, and can get round the daily limits with more accounts. A club that wants invitations only can say so in share/joining.stet.
- **Should an editor be able to remove a sighting that's abusive?** They can't, since members correct only their own. They can mark it as a stray if it's out of season, and disable the account. That leaves its sightings in the logbook and in the queue, where each has to be decided before the 30 on the screen make way for later ones. The alternative is to hide a disabled member's sightings.
- **May two members have the same name?** They may, so a stranger can join as "Admin", and neither the logbook nor the queue says which account logged a sighting. The alternatives are unique names, or showing editors the address.
- **Are 500 sightings and 5,000 changes a day enough for one person?** The brief has no limits. These stop one account from filling the server in minutes.
- **Should "last seen" leave out strays?** It doesn't, so visitors are shown a date that an editor has set aside.
- **Should a decision that arrives late be refused if another editor has made it and undone it meanwhile?** It isn't, so a slow "stray" can undo a newer "reopen". Refusing it would take a revision on each sighting.
- **May an entry that has a history be removed?** It may, if it has no sightings now. Its history is kept, but no screen shows it again.

## Rules that always hold
Who may see and do what:
- A **visitor** reads the guide: each entry, its season and its history, and the dates on which it was seen. They never learn who saw something, where, or what they noted.
- A **member** also logs sightings, and reads the club's. They can correct or withdraw only their own.
- An **editor** also writes entries, accepts extensions, marks strays, and invites or disables members. They can't correct or withdraw anyone else's sighting.
- An **admin** is an editor who also gives out roles.
- If a member marks a sighting as sensitive, only they and the editors see its place and its note.

Seasons:
- A season can run across New Year.
- A proposed extension covers the sighting, keeps every day of the season, and adds the fewest days that do so.
- Accepting an extension never shortens the current season, however old the screen.
- Accepting an extension never adds a day that the editor wasn't shown.
- Only a reprint changes an entry's printed dates, and the season always includes them.
- Marking a stray leaves the season alone.
- Only an editor changes an entry or its season, or decides on a sighting.
- Every change to a season is in the entry's history, which is never rewritten and says only what happened.
- A species that's in season on any day of a week is listed for that week, and not as "coming soon".

Sightings:
- Nobody logs a sighting under someone else's account, or for a day that hasn't come.
- A decision is about one species on one date. If the member corrects either, the decision is dropped, and one that an editor sends from an old screen is refused. So is putting a stray back for review.
- A sighting always belongs to an entry, so an entry that has sightings can't be removed.
- A sighting always has notes that its author can read, and they go when it's withdrawn.

## Other rules
- A season includes its first and last days, and is the same every year. It's from one day to the whole year long.
- 29 February is a day like any other, which ordinary years skip. An extension is the smallest in both kinds of year. The number of days that it's said to add is counted in the sighting's year.
- If starting earlier and ending later would add just as many days in both kinds of year, the season starts earlier. If they tie in only one kind, the other decides.
- If the season has changed under an editor's screen, their extension is worked out again from the current season. It's refused if that needs days that they weren't shown, and changes nothing if the sighting is already covered.
- A stray that the season later grows to cover counts as in season. An editor can also put a stray back for review.
- Reprinting replaces both the printed dates and the season, even if the dates given are those of the season as it stands. Sightings that it leaves outside go back for review, unless they're strays.
- An editor may decide on their own sighting, since a small club may have only one editor.
- Weeks run from Monday to Sunday, and "today" is the date on the reader's device. The server takes any date from 1900 on that has begun somewhere on Earth.
- No two entries have the same name, whatever its capitals. A new or changed name also has to differ by more than extra spaces, invisible characters, ligatures or the kind of apostrophe.
- A species is "just beginning" if its season starts in the week, even if it ends in it too, and "coming soon" if it starts in the 21 days after.
- An editor is asked to confirm an extension of more than 30 days.
- The review screen shows 30 sightings at a time, in the order that they were logged.
- Counts and "last seen" include strays, and sightings that are waiting for review.
- A member may log a species more than once in a day.
- A member may add 500 sightings between two midnights in UTC, whatever their dates. One that's withdrawn doesn't count. Anyone may save 5,000 changes of any kind in 24 hours.
- The first screen lists the four species whose seasons were last extended, unless they've been reprinted since.
- A half-written sighting or entry stays on the device until it's saved or canceled, or its author signs out or opens the page after their session has ended.
