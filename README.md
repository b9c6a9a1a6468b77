# The Living Nature Calendar

A nature club's field guide, whose seasons are corrected by what its members see. Visitors browse what to look for this week. Members log dated sightings. A species has one to three seasons. When a sighting falls outside them, the app works out the smallest extension that would cover it. An editor accepts that, marks the sighting as a stray, or if it's far from them all, starts a new season from it. One button accepts all the extensions of 7 days or fewer. NOTES.md has the rules.

## Starting it
    ADMIN_EMAIL=you@example.com ADMIN_PASSWORD=… stet run --watch

Open http://127.0.0.1:8081 and sign in. Add a species, or load the starter guide, which has 25 from northwest Europe. Anyone can join with a mailed code, which `stet run` prints. Make editors under People, in your menu. Any admin can demote or disable another. Disabling someone, or lowering their role, also deletes their unused invitations. One from before the app saved who sent it has no known sender, so it stays: delete it by hand under People.

Two members may have the same name. Editors see the email address of whoever logged a sighting, and members see only the name. To clear away junk, disable its account under People, and then choose "Hide sightings". "Show sightings" or "Enable" brings them back.

The week's dates, its buttons and the first species' name are in view without scrolling in any window from 320 × 553 upright, or 667 × 375 sideways. A desktop's window may have room for only two lines of a very long name.

To check it, run `stet prove --thorough` and `stet test --thorough --scripts`. The tests and `--watch` need Node 22.15 or later, and the tests of a phone's layout need Chromium. Run `stet accept` after changing a saved type.

## What's proved
Two limits apply to all of these:
- The proofs are about what's worked out, saved and sent back. It's only tested that the page draws those answers, and that it sends the server what it showed and what was typed.
- Where a rule says when something works or is refused, it's about a caller who is signed in with the right role, and is within the limits under "What's checked as it runs".

**Seasons,** for any seasons and day, across New Year too:
- A species has one to three seasons, in the order of their first days, and they never overlap or touch. The check on typed seasons refuses them just when they're too few, too many, or overlap or touch.
- An extension covers the sighting, and keeps every day of every season. No season could cover it by adding fewer days, in a leap year or an ordinary one. If starting earlier and ending later add just as many in both kinds of year, the season that follows starts earlier.
- The days that an extension adds are counted rightly for the sighting's year. It's said to join two seasons just when it leaves one fewer.
- A new season adds the sighting's day and no other, and takes none away. One can be started just when the extension would add more than 30 days, and there are fewer than three seasons.

**The week,** for every week from 1900 to 2999:
- A species counts as in season just when one of its seasons has one of the week's dates. Otherwise it's "coming soon" just when a season starts in the 21 days after that week. "Just beginning", "Last chance" and "All year" follow their rules in NOTES.md too.
- "Due in" counts to the next date that's in season.
- Which day is today, and the day that a species is said to be back, are only tested.

**What an editor decides:**
- No decision is taken on a sighting that has been withdrawn or hidden, or whose date or species isn't the one that the editor saw.
- Once an extension is accepted, the seasons cover that sighting, have lost no day, and have gained only days that the editor's screen proposed. The only other reasons to refuse it are that the sighting is a stray, or needs a day that wasn't proposed.
- Once a season is started, the seasons have gained the sighting's day and no other, and have lost none. The only other reasons to refuse it are that the sighting is a stray, or can't start one by the rule above.
- Both mark the sighting as accepted, and change no printed date, other entry or other sighting. If the day was already in season, nothing is saved.
- Marking or reopening a stray changes no entry. The only other reason to refuse marking one is that it's in season, and reopening has no other.
- The queue has only sightings that are waiting and aren't hidden, and is empty only if there are none. Each can be accepted until something changes. The queue's order and its count are only tested.

**"Accept small extensions",** however long the queue:
- Each extension is the smallest for a sighting that was waiting and small before the press, and has its own line in the history. That sighting is marked as accepted.
- Each adds 7 days at most, counted in its sighting's year. So it may add 29 February as well.
- Every sighting that was small ends up in season, and the decision on every other stays as it was. No stray is marked or reopened, but as with any extension, a stray or a waiting sighting that the new days cover then counts as in season.
- Each species changes just as the editor confirmed, and one that wasn't listed keeps its seasons. None loses a day, gains a season, or has its printed dates changed.
- A press is refused just when what it would now do isn't what was confirmed.
- It's only tested that sightings are taken in the order that they were logged, that one that adds nothing reads "In season", and that the numbers on the button and in the message are right.

**What an editor writes:**
- An entry, its description and a reprint are saved as typed, with the seasons put in order. Adding, describing, reprinting or removing one changes no other, and the starter guide replaces none.
- A reprint of valid seasons is refused just when the current ones aren't those that the editor saw. A new description or a removal is refused if the entry's words have changed since they saw them.
- That a valid new entry, description or removal goes through is only tested.

**What a member reports:**
- A sighting is logged just when its species is in the guide, its date has begun somewhere on Earth, and its member has logged fewer than 500 that day. It's saved as given.
- Its author can always read it back. From an up-to-date screen, they can always withdraw it, or correct it to any valid report. From any other screen, they can't.
- Logging, correcting or withdrawing a sighting changes no other.

**Hiding a member's sightings, and "last seen":**
- Hiding or showing works just when the account is disabled and the editor may manage it. Which accounts an editor may manage is only tested.
- Hiding, showing or enabling changes no entry, history, sighting or note, nor whether anyone else's are hidden. Enabling always shows them, and disabling hides nothing.
- Hidden sightings are left out of the logbook, and of a species' count and wheel. It's proved that the two lookups behind those find just the sightings that aren't hidden. That the lists use those lookups, and search and count rightly, is only tested.
- "Last seen" is the latest date of that species' sightings that are neither hidden nor strays now. There's none just when it has no such sighting.

**Disabling someone, or changing their role:**
- Once they're disabled or their role is lowered, the server's list of unused invitations has none that they sent. Nobody else's leaves that list, and no entry, history, sighting or note changes. Raising a role leaves the list as it was.
- It's only tested that the list has each invitation under its last sender, that the link and the invited account go with it, and that the message names the right addresses.

**Every change that the server can save,** even by code that's added later:
- Only a reprint takes a day from an entry's seasons or changes its printed dates, and the seasons always include those.
- Each change to the seasons is added to a history that's never rewritten. Each line is for a change that was really made, and has its editor and its time. If one save adds several for an entry, they're all extensions, and lead from its old seasons to its new ones without a break.
- An extension is the smallest, and a new season is a single day that follows the rule above. Each is for a real sighting of that species, which wasn't a stray, and the history has that sighting's date.
- Only an editor changes an entry, decides on a sighting, hides or shows sightings, or sets someone else's name. Correcting a sighting's date or species drops the decision on it.
- A hidden sighting extends or starts no season, and no editor changes the decision on it.
- Members log, correct and withdraw only their own sightings and notes, and none is for a day that hasn't begun.
- No account has more than 500 sightings that were logged on one day, apart from those saved before there was a limit.
- A sighting always has an entry and its author's notes, and no notes outlast their sighting.

**What's private:**
- The guide, an entry, its history and the news give away no place or note, and tell a visitor nobody's name.
- A member learns nothing of someone else's sensitive place or note from the logbook, its searches or its counts, or by trying to open, correct or withdraw a sighting.
- Saved places and notes are read in just one function. It gives sensitive ones to just their author and the editors, and the rest to any member.
- It's only tested that other calls, such as logging a sighting, give none of this away, that visitors can't tell which member saw something, and that only editors get email addresses.

The proofs trust Stet's store, and that sign-in finds the right user and role. They're about accounts, and two of those may show the same name. Taking the month and day from a date (`MonthDay.new`) is only tested, and the proofs rely on it too. They say nothing about a call that crashes, though reading your own sighting and placing a species in a week are proved not to.

## What's checked as it runs
- The store refuses a second entry with the same name. That isn't proved, and refusing names that only look the same is just tested.
- The server refuses a logbook query that's too long, and a caller's 5,001st change in a day.
- The plan for a press grows with its extensions, and not with the queue. It may be 20 MB, where 42,000 extensions to 1,000 species took 5.5 MB and a second.
- No save may leave an account's sightings hidden unless it's disabled. That's checked at each save, and isn't proved.
- No save may leave an unused invitation whose sender is disabled, or has a lower role than when they sent it. That's checked at each save too. With 5,000 unused, that added 3 ms to a save, and deleting them all took 0.15 s.
- Seasons that come from a caller or from the disk are checked for their number, order and gaps as they're read.
- The rules for every change are checked at each save too.
- Rows that an earlier release saved aren't covered by the proofs. So a new release won't start unless each sighting has its entry and notes, and each entry's seasons include its printed dates.

## What's only tested
The rest, including all that the screens show, counts, statuses, the news and accounts. The tests cover old screens, members and editors acting at once, lost replies, restarts, forms that are left half written, and calls made without the page. src/model.tests plays generated actions on the server and on a plain model, and compares the two. src/stale_forms.tests does the same for forms that are left while what they edit changes, and src/invitations.tests for invitations. src/upgrade.tests starts the server on data that earlier releases saved.

Lists are worked out from all the sightings each time. In one run by hand with 20,000, the slowest took 35 ms, and the server used 50 MB. With 100,000 more that had the longest notes, a search took 1.5 s, the other lists under 0.4 s, and the server up to 400 MB. With 20,000 waiting, the review screen's query took 40 ms, and one press made 1,050 extensions in 85 ms.

## Where things are
- share/season.stet has the arithmetic of one season, and share/seasons.stet that of a species' seasons together. The page and the server both use them.
- src/ is the server. state.stet has its tables and applies their rules, access.stet says who may see and do what, and privacy.stet proves what's private.
- site/ is the page, which starts in site/src/app.stet. A form that edits something saved uses site/src/change_watch.stet, which keeps what it was editing on the device for as long as its draft.

The page uses Stet's look, data_table, combobox, dialog, drafts, menus, tabs, toasts, tooltips, avatar and icons. It leaves out:
- range_slider, since its thumbs can't cross, as those of a winter season would have to.
- uploads, since a photo can say where it was taken, and this copy of Stet has nothing to remove that.
- zoomable and shortcuts, since each drawing fits a phone and there are few commands.

Stet has no charts, so the year's bar and wheel are drawn by hand. People keeps the starter's list.

## Putting it online
For a hosting service, run `stet release --verify --target x86_64-linux-gnu` and then `stet deploy docker`, which adds a Dockerfile and out/backup. Ship everything in out/, and give it these settings. `stet doc DEPLOY BACKUPS` has the rest.
- HOST=0.0.0.0 serves other machines, and PORT is 8080 by default. HOSTS lists the names that people call it by, separated by commas, such as notes.example.com or a router's nas.lan or nas.fritz.box. The server refuses any other, apart from an address or a local name such as localhost.
- STET_BEHIND_PROXY=https says that a proxy in front of it handles TLS. With no proxy, as on a local network, set it to `none`. Passwords and cookies then travel unencrypted.
- DATA is the folder that it saves in, which has to be on a disk that lasts. After the first start, set DATA_THERE=1, so that it won't start empty if that disk is missing. Back it up with `out/backup --from FOLDER --to NEW_FOLDER`, and never with cp. Do so before a deploy, since a release from before invitations had senders can't read what this one saves.
- ADMIN_EMAIL and ADMIN_PASSWORD add an admin. Use an address that's yours, since its mail can reset the password. If no admin can sign in, a new address adds another.
- SMTP is the mail relay's HOST:PORT, and SMTP_LOGIN is user:password@HOST if it needs a login. MAIL_FROM is the sender's address, and SITE_URL is where a mail's links lead.
