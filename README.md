# The Living Nature Calendar

This is a nature club's field guide, whose seasons are corrected by what its members see. Visitors browse what to look for this week, and members log dated sightings. When a sighting falls outside a species' seasons, the app works out the smallest extension that would cover it. An editor accepts that, marks the sighting as a stray, or starts a new season if it's far from them all. NOTES.md has the rules, and AGENTS.md is for programmers.

## Try it
Start the server from this folder. It saves in data/, and `--watch` needs Node 22.15 or later.

    ADMIN_EMAIL=you@example.com ADMIN_PASSWORD=swifts-are-early stet run --watch

1. Open http://127.0.0.1:8081, press "Sign in or join", and sign in with that address and password.
2. Press "Load the starter guide", which adds 25 species from northwest Europe. Its Swift is printed as May 1 – Aug 15.
3. Press "Log a sighting", type `swift` and press Enter. Set the date to April 21, 2026, and press "Log it". The sighting reads "Waiting for review".
4. Open "Review", where its card says "The season would start 10 days earlier". Press "Accept extension", and the Swift's season is now Apr 21 – Aug 15.

Anyone can join your club with a mailed code, which `stet run` prints. Under People, in your menu, you can make editors, disable an account and hide its sightings.

## What's proved
The proofs are about what's worked out, saved and sent back. Where they say that something works, that's for a caller with the right role who is within the limits below.

- **An extension is the smallest.** It covers its sighting, loses no day, and adds no more days than any season would need, across New Year and in leap years too. A new season adds only its sighting's day. A species' one to three seasons never overlap or touch.
- **An old screen does no harm.** An accepted extension adds only days that the editor was shown, and no decision is taken on a sighting that has been withdrawn, hidden or given another date or species. An old screen can't undo a newer reprint, description or correction.
- **"Accept small extensions" does just what was confirmed.** It covers every small sighting, and marks or reopens no stray. Each extension adds at most 7 days in its sighting's year, so it may add 29 February as well.
- **The queue and the week miss nothing.** The queue is empty only when nothing is waiting. A species is listed for just the weeks that it should be, from 1900 to 2999, and "Due in" and "Last seen" follow their rules.
- **Every save keeps the club's rules,** even in code that's added later. Only a reprint takes a day from a season, and each change to one goes in a history that's true and never rewritten. Only editors change entries or decide on sightings, and members change only their own sightings and notes.
- **What's typed is what's saved.** From an up-to-date screen, a valid sighting or reprint always goes through, and a member can always read, correct or withdraw their own sighting.
- **Hiding or disabling someone changes no entry, history, sighting or note.** Disabling or demoting them leaves none of their invitations on the server's list.
- **Private things stay private.** The public pages give away no place or note, and tell a visitor nobody's name. A member learns nothing of another's sensitive place or note from the logbook, or by trying to open, correct or withdraw a sighting.

The proofs trust Stet's store, that sign-in finds the right user and role, and `MonthDay.new`, which takes the month and day from a date. They're about accounts, two of which may show the same name. They say nothing about a call that crashes, though reading your own sighting and placing a species in a week are proved not to. Nor do they cover rows that an earlier release saved, so the server won't start unless each sighting has its entry and notes, and each entry's seasons include its printed dates.

Four rules aren't proved, but are checked whenever they apply. No two entries have the same name, only a disabled account's sightings are hidden, no unused invitation has a sender who has since been disabled or demoted, and seasons from a caller or the disk are well formed.

## What's only tested
- It's only tested that the page draws the right answers, sends what it showed and what was typed, and stops a stale form. That includes which day is today, and when a species is said to be back.
- Statuses, the news, searches, counts, and the order of the queue and of a press's extensions are only tested. Two lookups are proved to leave out hidden sightings, but not that every list uses them.
- It's only tested that a valid new entry, description or removal goes through, and that a name which just looks like another is refused.
- Accounts are only tested, including which of them an editor may manage. So is who last sent an invitation, and that deleting one ends its link and its account, and names the right address.
- It's only tested that other calls give nothing private away, that visitors can't tell who saw something, and that only editors get email addresses.

The tests cover old screens, people acting at once, lost replies, restarts, calls made without the page, and data and drafts from earlier releases. They also compare the server, the forms and the invitations with plain models, on generated actions.

To check it all, run `stet prove --thorough` and `stet test --thorough --scripts`. The tests need Node, and those of the layout need Chromium.

## Limits
- A member may log 500 sightings in a day, and anyone may save 5,000 changes in 24 hours. The first limit is proved, apart from sightings saved before there was one. A logbook query that's too long is refused.
- The plan for "Accept small extensions" grows with its extensions, and may be 20 MB. One with 42,000 extensions to 1,000 species took 5.5 MB and a second.
- Lists are worked out from all the sightings each time. With 20,000, the slowest took 35 ms and the server used 50 MB. With all of those waiting, the review screen took 40 ms, and a press made 1,050 extensions in 85 ms. With 100,000 more that had the longest notes, a search took 1.5 s, other lists under 0.4 s, and the server up to 400 MB.
- With 5,000 unused invitations, each save took 3 ms longer, and deleting them all took 0.15 s. An invitation from before the app saved senders stays when its sender is removed, so delete it by hand under People.
- The week's dates, its buttons and the first species' name are in view in any window from 320 × 553 upright, or 667 × 375 sideways. A desktop's window may have room for only two lines of a very long name.

## The page's parts
The page uses Stet's look, data_table, combobox, dialog, drafts, menus, tabs, toasts, tooltips, avatar and icons. It leaves out range_slider, whose thumbs can't cross as a winter season's would have to. It leaves out uploads, since a photo can say where it was taken and this copy of Stet can't remove that. It needs neither zoomable nor shortcuts, since each drawing fits a phone and there are few commands. Stet has no charts, so the year's bar and wheel are drawn by hand, and People keeps the starter's list.

## Putting it online
For a hosting service, run `stet release --verify --target x86_64-linux-gnu` and then `stet deploy docker`, which adds a Dockerfile and out/backup. Ship everything in out/, and give it these settings. `stet doc DEPLOY BACKUPS` has the rest.
- HOST=0.0.0.0 serves other machines, and PORT is 8080 by default. HOSTS lists the names that people call it by, separated by commas, such as notes.example.com or a router's nas.lan or nas.fritz.box. The server refuses any other, apart from an address or a local name such as localhost.
- STET_BEHIND_PROXY=https says that a proxy in front of it handles TLS. With no proxy, as on a local network, set it to `none`. Passwords and cookies then travel unencrypted.
- DATA is the folder that it saves in, which has to be on a disk that lasts. After the first start, set DATA_THERE=1, so that it won't start empty if that disk is missing. Back it up with `out/backup --from FOLDER --to NEW_FOLDER`, and never with cp. Do so before a deploy, since a release from before invitations had senders can't read what this one saves.
- ADMIN_EMAIL and ADMIN_PASSWORD add an admin. Use an address that's yours, since its mail can reset the password. If no admin can sign in, a new address adds another.
- SMTP is the mail relay's HOST:PORT, and SMTP_LOGIN is user:password@HOST if it needs a login. MAIL_FROM is the sender's address, and SITE_URL is where a mail's links lead.
