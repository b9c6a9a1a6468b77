# Notes

## Rules that always hold
Who may see and do what:
- A **visitor** reads the guide: each entry, its seasons and its history, and the dates on which it was seen. They never learn who saw something, where, or what they noted.
- A **member** also logs sightings, and reads the club's. Nobody logs, corrects or withdraws one that's someone else's.
- Only an **editor** changes an entry or its seasons, or decides on a sighting. Editors also invite and disable members.
- An **admin** is an editor who also gives out roles, and can demote or disable any other admin.
- If a member marks a sighting as sensitive, only they and the editors see its place and its note.
- Only editors ever learn another person's email address. They're shown it wherever they're shown who logged a sighting, and no search looks at it.
- Disabling someone, or lowering their role, deletes for good every unused invitation that they were the last to send. A message names those addresses.

Seasons:
- A species has one to three seasons, and any of them can run across New Year. They never overlap or touch: at least one day lies between any two, and 29 February counts as such a day.
- A sighting is in season if any season covers it. Otherwise its extension covers it, keeps every day of every season, and adds the fewest days that any season could. One that fills a gap joins its two seasons.
- A new season that's started from a sighting adds only that day. It's only for a sighting whose extension would add more than 30 days, to an entry with fewer than three seasons.
- Only a reprint takes a day away or changes the printed dates, which the seasons always include. However old the screen, an extension never adds a day that the editor wasn't shown. Marking a stray changes no season.
- Every change to an entry's seasons has its own line in the history, with all of them before and after. The history is never rewritten, and says only what happened.
- An extension or a new season outlasts its sighting. If that is corrected or withdrawn, the history says so.
- "Accept small extensions" is offered when any sighting in the whole queue needs 7 days or fewer, and counts those. Its confirmation lists each species that would change, with its seasons before and after.
  - It takes them in the order that they were logged, each from the seasons as those before it left them, so no extension adds more than 7 days. One that's covered by then adds nothing, and one that only becomes small through this press stays waiting. It never starts a season, or marks or reopens a stray.
  - It saves all of its extensions or none, and says how many were made and how many sightings still wait. It's refused just when the species and seasons that it listed, or the sightings that would extend them, have changed.
- A species that's in season on any day of a week is listed once for that week, and not as "coming soon". It's never shown as in season for a week that falls wholly between its seasons.

Entries and sightings:
- A new or changed name has to differ from every other by more than capitals, extra spaces, invisible characters, ligatures (with œ and æ) or the kind of apostrophe (U+0027, U+0060, U+00B4, U+02BC, U+2018, U+2019 and U+2032). A guide that already has two such names keeps both, and each can still be edited.
- A sighting is never for a day that hasn't begun somewhere on Earth, or one before 1900.
- A sighting always belongs to an entry, so an entry that has any, even hidden ones, can't be removed. It always has notes that its author can read, and they go when it's withdrawn.
- A decision is about one species on one date. If the member corrects either, the decision is dropped, and an old screen can neither decide on that sighting nor reopen it.

Hidden sightings:
- Whoever may enable a disabled account can hide its sightings, or show them again, for as long as it's disabled. Disabling alone hides nothing, and enabling always shows them.
- For everyone, they're left out of the review screen, the strays, the logbook and its searches, every count, "last seen", and a species' wheel and list of days. Any decision on one is refused, with the reason.
- Hiding changes no season, history or news, and loses nothing. Sightings come back with their dates, places, notes and decisions.

Forms:
- No form saves over a change that it hasn't pointed out, however often it was left or reloaded. It takes in the change and keeps what was typed, and its next press saves nothing and names the changed fields, or says what the seasons are now.
  - A draft from before forms kept track of changes is stopped once, since it may have missed one.
  - If a half-typed reprint comes back after its season was joined to another, what was typed is listed above the fields, and isn't put back in them.

## Other rules
Seasons:
- A season includes its first and last days, and is the same every year. It's from one day to the whole year long. Seasons are typed in any order and shown in the order of their first days from 1 January, and the guide sorts by the first.
- 29 February is a day like any other, which ordinary years skip, so a gap of only that day is no break in them. An extension is the smallest in both kinds of year, and the days that it's said to add are counted in its sighting's year.
- If starting earlier and ending later would add just as many days in both kinds of year, the season that follows the sighting starts earlier. If they tie in only one kind, the other decides.
- A reprint replaces all the printed dates and all the seasons, even with the seasons as they stand. It's refused if those aren't the ones that the editor saw. Sightings that it leaves outside go back for review, unless they're strays.
- When an entry is removed, its history is kept, but no screen shows it again.

Review:
- The review screen shows 30 sightings at a time, in the order that they were logged. Its cards and the sighting form say which season would grow, if there are several, and whether that joins two.
- An editor is asked to confirm an extension of more than 30 days. They may decide on their own sighting, since a small club may have only one editor.
- An extension or a new season is judged by the seasons as they are when it arrives, and changes nothing if the sighting is covered by then. Either way of adding days makes the sighting read "Extended the season".
- A stray that a season grows to cover counts as in season. An editor can also put a stray back for review, though another's late "Mark as stray" may undo that.

The week and the guide:
- Weeks run from Monday to Sunday, and "today" is the date on the reader's device.
- A species is "just beginning" if a season starts in the week, even if one ends in it too. Otherwise it goes under the first of "last chance", "in season" and "coming soon" that any season gives it. It's "coming soon" if one starts in the 21 days after the week.
- Under "Last chance", a species with several seasons says when it's back. That and "Due in" go by the next real date that's in season.
- "Last seen" leaves out sightings that are strays now, and includes those that are waiting for review. Counts and a species' wheel include both. With no date to give, a card says nothing, and the species' page says "Not yet".
- The first screen lists the four species that last had a season extended or started, unless they've been reprinted since. Extensions from one press count in the order that they were made.
- The wheel's key names each kind that's drawn, and the week's shading. To keep the first species in view, a short phone drops the introduction, and a short desktop window shrinks the wheel. In a shorter window of either kind, the introduction goes, and the wheel and its key move below the species.

Members:
- A member may log a species more than once in a day.
- The daily limit on sightings goes by when they were logged, between two midnights in UTC, whatever their dates. One that's withdrawn doesn't count.
- Enter in the Species field only picks the highlighted species, or the one whose whole name was typed. It never logs or saves.
- A half-written sighting or entry stays on the device until it's saved or canceled, or its author signs out or opens the page after their session has ended.
