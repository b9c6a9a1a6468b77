# Notes

## Open questions
- A species has to be in view in any window from 667 × 375, and desktops have to look as they did. In a desktop's window that's under about 700 pixels high, both can't hold. For now the wheel shrinks just enough there, and under 576 pixels (672 if it's under 1,152 wide) it moves down as on a phone. Should such a window keep the full wheel instead?

## Rules that always hold
Who may see and do what:
- A **visitor** reads the guide: each entry, its seasons and its history, and the dates on which it was seen. They never learn who saw something, where, or what they noted.
- A **member** also logs sightings, and reads the club's. They can correct or withdraw only their own.
- An **editor** also writes entries, accepts extensions, starts new seasons, marks strays, and invites or disables members. They never correct or remove anyone else's sighting.
- An **admin** is an editor who also gives out roles.
- An invitation stops working once its sender is disabled or demoted.
- If a member marks a sighting as sensitive, only they and the editors see its place and its note.
- Only editors ever learn another person's email address. They're shown it wherever they're shown who logged a sighting, and no search looks at it.

Seasons:
- A species has one to three seasons, and any of them can run across New Year.
- They never overlap or touch: at least one day lies between any two, both ways round the year. 29 February counts as such a day.
- A sighting is in season if any season covers it. Otherwise its proposed extension covers it, keeps every day of every season, and adds the fewest days that any season could.
- An extension that fills a gap joins its two seasons into one.
- A new season that's started from a sighting adds only that sighting's day. It's only for a sighting whose extension would add more than 30 days, to an entry with fewer than three seasons.
- Only a reprint takes a day away. Accepting an extension or starting a season never does, however old the screen.
- An extension or a new season outlasts its sighting. If that is corrected or withdrawn, the history says so, and the seasons stay.
- Accepting an extension never adds a day that the editor wasn't shown. So the confirmation of "Accept small extensions" lists each species that would change, with its seasons before and after.
- Each extension that "Accept small extensions" makes is the smallest for its sighting, adds 7 days at most, and has its own line in the history. That button is only for editors. It never starts a season, and never marks or reopens a stray.
- Only a reprint changes an entry's printed dates, and its seasons always include them.
- Marking a stray leaves the seasons alone.
- Only an editor changes an entry or its seasons, or decides on a sighting.
- Every change to an entry's seasons is in its history, with all of them before and after. The history is never rewritten, and says only what happened.
- A species that's in season on any day of a week is listed once for that week, and not as "coming soon". It's never shown as in season for a week that falls wholly between its seasons.

Names:
- No new or changed name differs from another only by its apostrophes (U+0027, U+0060, U+00B4, U+02BC, U+2018, U+2019 and U+2032), or by œ for oe or æ for ae, in either case.

Sightings:
- Nobody logs a sighting under someone else's account, or for a day that hasn't come.
- A decision is about one species on one date. If the member corrects either, the decision is dropped, and one that an editor sends from an old screen is refused. So is putting a stray back for review.
- A sighting always belongs to an entry, so an entry that has sightings can't be removed.
- A sighting always has notes that its author can read, and they go when it's withdrawn.

Forms:
- No form saves over a change that it hasn't pointed out, however it was left.

Hidden sightings:
- Whoever may enable a disabled account can hide its sightings, or show them again. Disabling alone hides nothing.
- The sightings of someone who can sign in are never hidden. Hiding or showing is refused for an account that isn't disabled, and enabling one shows its sightings again.
- Hiding changes no season and loses nothing. Sightings come back with their dates, places, notes and decisions.
- For everyone, they're left out of the review screen, the strays, the logbook and its searches, every count, "last seen", and a species' wheel and list of days.
- A hidden sighting never extends or starts a season. Any decision on one is refused, with the reason.
- Seasons, their histories and the news read the same, and an entry with hidden sightings can't be removed.

## Other rules
- Anyone who confirms an email address may join, and two members may have the same name.
- Disabling someone, or lowering their role, deletes every unused invitation that they sent, as "Delete" does, and a message names those addresses. One that was sent again belongs to whoever sent it last. Enabling or promoting them brings none back.
- A season includes its first and last days, and is the same every year. It's from one day to the whole year long.
- 29 February is a day like any other, which ordinary years skip. An extension is the smallest in both kinds of year. The number of days that it's said to add is counted in the sighting's year.
- If starting earlier and ending later would add just as many days in both kinds of year, the season that follows the sighting starts earlier. If they tie in only one kind, the other decides.
- If the seasons have changed under an editor's screen, their extension is worked out again from the current ones. It's refused if that needs days that they weren't shown, and changes nothing if the sighting is already covered.
- Starting a season is judged by the seasons as they are when it arrives. It changes nothing if the sighting is now covered, and is otherwise refused if the card would no longer offer it. The sighting then counts as accepted, so its status reads "Extended the season".
- Seasons are typed in any order, and shown in the order of their first days from 1 January. The guide sorts by the first.
- The review card and the sighting form say which season would grow, if there are several, and whether that joins two.
- A stray that a season later grows to cover counts as in season. An editor can also put a stray back for review.
- Hiding or showing goes by whether the account is disabled now, even if it has been enabled and disabled again since the screen was opened.
- A "stray" that arrives late may undo another editor's "reopen".
- An entry that has a history and no sightings may be removed. Its history is kept, but no screen shows it again.
- Reprinting replaces all the printed dates and all the seasons, even if the dates given are those of the seasons as they stand. It's refused if those aren't the ones that the editor saw. Sightings that it leaves outside go back for review, unless they're strays.
- If what a half-typed form edits has changed since it was begun, the form takes in the change and keeps what was typed. Its next press saves nothing and points that out, however often it was left or reloaded. A stopped reprint says what the seasons are now.
- If a half-typed reprint comes back after its season was joined to another, what was typed is listed above the fields, and isn't put back in them.
- A draft from before forms kept track of such changes is stopped once, since it may have missed one.
- An editor may decide on their own sighting, since a small club may have only one editor.
- Weeks run from Monday to Sunday, and "today" is the date on the reader's device. The server takes any date from 1900 on that has begun somewhere on Earth.
- No two entries have the same name, whatever its capitals. A new or changed name also has to differ by more than extra spaces, invisible characters, ligatures or the kind of apostrophe. A guide that already has two such names keeps both, and each can still be edited.
- A species is "just beginning" if a season starts in the week, even if one ends in it too. Otherwise it goes under the first of "last chance", "in season" and "coming soon" that any season gives it. It's "coming soon" if one starts in the 21 days after the week.
- A gap of only 29 February is no break in a year without one.
- Under "Last chance", a species with several seasons says when it's back. That and "Due in" go by the next real date that's in season.
- An editor is asked to confirm an extension of more than 30 days.
- The review screen shows 30 sightings at a time, in the order that they were logged.
- An extension is small if its card would say 7 days or fewer. "Accept small extensions" counts the sightings in the whole queue that have one, and isn't there if none has.
- Once confirmed, it takes them in the order that they were logged, each from the seasons as those before it left them. One that's covered by then adds nothing, and one that only becomes small through this press stays waiting. It then says how many extensions were made, and how many sightings are still waiting.
- It saves all of its extensions or none. It's refused if the species and seasons that its confirmation listed, or the sightings that would extend them, have changed since that opened. Other changes to the queue don't stop it.
- "Last seen" leaves out sightings that are strays now, and includes those that are waiting for review. Counts and a species' wheel include both. With no date to give, a card says nothing, and the species' page says "Not yet".
- Enter in the Species field only picks the highlighted species, or the one whose whole name was typed. It never logs or saves.
- A member may log a species more than once in a day.
- A member may add 500 sightings between two midnights in UTC, whatever their dates. One that's withdrawn doesn't count. Anyone may save 5,000 changes of any kind in 24 hours.
- In any window from 320 × 553 upright or 667 × 375 sideways, the week's screen shows its dates, its buttons and the first species' name without scrolling. A short one drops the introduction, and a shorter one moves the wheel and its key to the foot of the screen. The wheel's key names each kind that's drawn, and the week's shading.
- The first screen lists the four species that last had a season extended or started, unless they've been reprinted since. Extensions from one press count in the order that they were made.
- A half-written sighting or entry stays on the device until it's saved or canceled, or its author signs out or opens the page after their session has ended.
