# The Living Nature Calendar

A nature club's field guide, whose seasons are corrected by what its members see. Visitors browse what to look for this week. Members log dated sightings. When one falls outside its season, the app works out the smallest extension that would cover it, and an editor accepts that or marks the sighting as a stray. NOTES.md has the rules.

## Starting it
    ADMIN_EMAIL=you@example.com ADMIN_PASSWORD=… stet run --watch

Open http://127.0.0.1:8081 and sign in. Add a species, or load the starter guide, which has 25 from northwest Europe. Anyone can join with a mailed code, which `stet run` prints. Make editors under People, in your menu. Any admin can demote or disable another.

To check it, run `stet prove --thorough` and `stet test --thorough --scripts`. The tests and `--watch` need Node 22.15 or later. Run `stet accept` after changing a saved type.

## What's proved
For every season and day, across New Year too:
- An extension covers the sighting, and keeps every day of the season. No other season that does so is shorter, in a leap year or an ordinary one. That days are counted as a real calendar has them is only tested.
- An extension that's worked out again for an old screen adds only days that the screen proposed. That the page sends what it showed, and that the server goes by it, is only tested.

For every change that the server can save:
- Accepting an extension takes no day from any season, and marking a stray changes no entry. Only a reprint shortens a season.
- A saved extension is the smallest for the date that it records. That this is the sighting's date is only tested.
- Each change to a season is added to a history that's never rewritten.
- Only an editor changes an entry or gives a verdict, and correcting a sighting's date or species drops its verdict.
- Members log, correct and withdraw only their own sightings and notes.
- A sighting always has an entry.
- A sighting's date has passed the check that its day has begun. That check itself is only tested.

One function reads saved places and notes, and it gives sensitive ones only to their author and the editors. That no reply gives them away by other means is only tested.

## What's only tested
The rest, including all that the screens show, which species belong to a week, the review queue, what visitors can learn, unique names and accounts. The tests cover old screens, editors acting at once, lost replies, restarts, and calls made without the page.

Lists are worked out from all the sightings each time. In one run by hand with 20,000, the slowest took 34 ms, and the server used 47 MB.

## Where things are
- share/season.stet has the arithmetic of seasons, which the page and the server both use.
- src/ is the server. state.stet has its tables and applies their rules, and access.stet says who may see and do what.
- site/ is the page, which starts in site/src/app.stet.

The page uses Stet's look, data_table, combobox, dialog, menus, tabs, toasts, tooltips, avatar and icons. It leaves out:
- range_slider, since its thumbs can't cross, as those of a winter season would have to.
- uploads, since a photo can say where it was taken, and this copy of Stet has nothing to remove that.
- zoomable and shortcuts, since each drawing fits a phone and there are few commands.

Stet has no charts, so the year's bar and wheel are drawn by hand. People keeps the starter's list.

## Putting it online
For a hosting service, run `stet release --verify --target x86_64-linux-gnu` and then `stet deploy docker`, which adds a Dockerfile and out/backup. Ship everything in out/, and give it these settings. `stet doc DEPLOY BACKUPS` has the rest.
- HOST=0.0.0.0 serves other machines, and PORT is 8080 by default. HOSTS lists the names that people call it by, separated by commas, such as notes.example.com or a router's nas.lan or nas.fritz.box. The server refuses any other, apart from an address or a local name such as localhost.
- STET_BEHIND_PROXY=https says that a proxy in front of it handles TLS. With no proxy, as on a local network, set it to `none`. Passwords and cookies then travel unencrypted.
- DATA is the folder that it saves in, which has to be on a disk that lasts. After the first start, set DATA_THERE=1, so that it won't start empty if that disk is missing. Back it up with `out/backup --from FOLDER --to NEW_FOLDER`, and never with cp.
- ADMIN_EMAIL and ADMIN_PASSWORD add an admin. Use an address that's yours, since its mail can reset the password. If no admin can sign in, a new address adds another.
- SMTP is the mail relay's HOST:PORT, and SMTP_LOGIN is user:password@HOST if it needs a login. MAIL_FROM is the sender's address, and SITE_URL is where a mail's links lead.
