# Notes

## Open questions
None.

## Rules that always hold
Who may see and do what:
- A **visitor** reads the guide: each entry, its season and its history, and the dates on which it was seen. They never learn who saw something, where, or what they noted.
- A **member** also logs sightings, and reads the club's. They can correct or withdraw only their own.
- An **editor** also writes entries, accepts extensions, marks strays, and invites or disables members. They never correct or remove anyone else's sighting.
- An **admin** is an editor who also gives out roles.
- If a member marks a sighting as sensitive, only they and the editors see its place and its note.
- Only editors ever learn another person's email address. They're shown it wherever they're shown who logged a sighting, and no search looks at it.

Seasons:
- A season can run across New Year.
- A proposed extension covers the sighting, keeps every day of the season, and adds the fewest days that do so.
- Only a reprint shortens a season. Accepting an extension never does, however old the screen.
- An extension outlasts its sighting. If that is corrected or withdrawn, the history says so, and the season stays.
- Accepting an extension never adds a day that the editor wasn't shown.
- Only a reprint changes an entry's printed dates, and the season always includes them.
- Marking a stray leaves the season alone.
- Only an editor changes an entry or its season, or decides on a sighting.
- Every change to a season is in the entry's history, which is never rewritten and says only what happened.
- A species that's in season on any day of a week is listed for that week, and not as "coming soon".

Sightings:
- Nobody logs a sighting under someone else's account, or for a day that hasn't come.
- A decision is about one species on one date. If the member corrects either, the decision is dropped, and one that an editor sends from an old screen is refused. So is putting a stray back for review.
- A sighting always belongs to an entry, so an entry that has sightings can't be removed.
- A sighting always has notes that its author can read, and they go when it's withdrawn.

Hidden sightings:
- Whoever may enable a disabled account can hide its sightings, or show them again. Disabling alone hides nothing.
- The sightings of someone who can sign in are never hidden. Hiding or showing is refused for an account that isn't disabled, and enabling one shows its sightings again.
- Hiding changes no season and loses nothing. Sightings come back with their dates, places, notes and decisions.
- For everyone, they're left out of the review screen, the strays, the logbook and its searches, every count, "last seen", and a species' wheel and list of days.
- A hidden sighting never extends a season. Accepting, marking or reopening one is refused, with the reason.
- Seasons, their histories and the news read the same, and an entry with hidden sightings can't be removed.

## Other rules
- Anyone who confirms an email address may join, and two members may have the same name.
- A season includes its first and last days, and is the same every year. It's from one day to the whole year long.
- 29 February is a day like any other, which ordinary years skip. An extension is the smallest in both kinds of year. The number of days that it's said to add is counted in the sighting's year.
- If starting earlier and ending later would add just as many days in both kinds of year, the season starts earlier. If they tie in only one kind, the other decides.
- If the season has changed under an editor's screen, their extension is worked out again from the current season. It's refused if that needs days that they weren't shown, and changes nothing if the sighting is already covered.
- A stray that the season later grows to cover counts as in season. An editor can also put a stray back for review.
- Hiding or showing goes by whether the account is disabled now, even if it has been enabled and disabled again since the screen was opened.
- A "stray" that arrives late may undo another editor's "reopen".
- An entry that has a history and no sightings may be removed. Its history is kept, but no screen shows it again.
- Reprinting replaces both the printed dates and the season, even if the dates given are those of the season as it stands. Sightings that it leaves outside go back for review, unless they're strays.
- An editor may decide on their own sighting, since a small club may have only one editor.
- Weeks run from Monday to Sunday, and "today" is the date on the reader's device. The server takes any date from 1900 on that has begun somewhere on Earth.
- No two entries have the same name, whatever its capitals. A new or changed name also has to differ by more than extra spaces, invisible characters, ligatures or the kind of apostrophe.
- A species is "just beginning" if its season starts in the week, even if it ends in it too, and "coming soon" if it starts in the 21 days after.
- An editor is asked to confirm an extension of more than 30 days.
- The review screen shows 30 sightings at a time, in the order that they were logged.
- "Last seen" leaves out sightings that are strays now, and includes those that are waiting for review. Counts and a species' wheel include both. With no date to give, a card says nothing, and the species' page says "Not yet".
- A member may log a species more than once in a day.
- A member may add 500 sightings between two midnights in UTC, whatever their dates. One that's withdrawn doesn't count. Anyone may save 5,000 changes of any kind in 24 hours.
- On a phone, the week's screen shows a species without scrolling, and on a short one it drops its introduction to do so. Its wheel's key names each kind that's drawn, and the week's shading.
- The first screen lists the four species whose seasons were last extended, unless they've been reprinted since.
- A half-written sighting or entry stays on the device until it's saved or canceled, or its author signs out or opens the page after their session has ended.
