# Reviews

## 2027-01-08, at ce0367f
One small bug. I found no lost data, wrong season, leak or panic.

### Bug
**A species can be added twice by changing the kind of apostrophe.**
- Input: the guide has `Cetti's warbler`. An editor adds `Cettiʼs warbler` (U+02BC) or `Cetti‘s warbler` (U+2018) under "Add a species".
- Right answer: "The guide already has an entry for Cetti's warbler.", as it says for `’` (U+2019). NOTES.md says that a new name has to differ by more than "the kind of apostrophe".
- What it did: it saved both, so the guide lists two entries that read the same. Once each has a sighting, neither can be removed.
- By direct calls, `´` and `` ` `` get through too. So does `Phœbe` beside `Phoebe`, though the same rule names ligatures.

### For the owner to decide
I saw each of these. None breaks a rule in NOTES.md. The Swift is printed as May 1 – Aug 15.
1. **"Accept small extensions" takes sightings that the editor has never seen.** With 30 others ahead in the queue, someone who had just joined logged Swifts for Apr 24, Apr 17 and Apr 10. Three presses gave Apr 10 – Aug 15. The confirmation showed the new dates, but neither it nor a card named that member. Hiding their sightings left the season as it was, so only a reprint mends it, species by species. Should the confirmation say whose sightings it uses?
2. **A press can clear a stray.** A Swift on Aug 17, 2026 is a stray, and one on Aug 20, 2025 is waiting. After a press, the stray reads "In season" and is the Swift's "last seen". The confirmation doesn't mention it. That follows the rule for any extension, but the ticket says that the button never reopens a stray.
3. **After a reprint, a sighting that added nothing can read "Extended the season".** Log Apr 28 and then Apr 29, accept Apr 29, and reprint May 1 – Aug 15. A press then makes 1 extension, for Apr 28, but both read "Extended the season". The ticket says that one that's covered by its turn "is simply in season". Apr 29 did extend it once, before the reprint.
4. **One new sighting can stop a whole press.** While the confirmation for a Swift was open, a member logged a small one for another species, and nothing was saved. On a busy day, an editor who reads a long list may be refused again and again.
5. **A late "Mark as stray" undoes another editor's "Reopen",** and the sighting leaves the queue again. NOTES.md allows this.
6. **Hidden junk keeps an entry in the guide for good.** An entry whose only sighting is hidden shows 0 sightings, but can't be removed. NOTES.md says so.

### What I tried
- **The built server, against a model of my own:** 1,500 species with the longest descriptions and seasons crowded round New Year and 29 February, and 40,000 sightings with the longest notes. One press made 5,606 extensions in 0.5 s. Its count, its order, every season and the news agreed with the model, and the seasons and news were read after a `kill -9` and a restart. The slowest query was a search, at 0.9 s.
- **Strangers, repeats and races:** a visitor's and a member's calls to editors' exports, a 19 MB plan from each role, a repeated press, odd logbook queries, searching for a sensitive place, dates at each limit, inviting or deleting accounts that aren't the editor's to change, and two admins demoting each other at once.
- **The page, in scenes:** the week's headings for 11 odd sets of seasons in 12 weeks, against my model. A press while offline, delayed, demoted or leaving the screen. A reprint form while its seasons were joined or extended. Drafts after a withdrawal, a lost reply, a night and a disabled account. A table's last page emptying, and bad addresses. I looked at the review screen and its confirmation at 360 pixels.
- I didn't try a damaged data folder, a backup or a real mail relay.

## 2027-01-08, a second review, at fd22a32
Two bugs, both in the page. The code is the same as at the review above, so its bug is still open too.

### Bugs, worst first
**1. After a reload, a half-typed reprint undoes an extension at the first press, and saves a date that nobody typed.**
- Input: the Swift is printed as May 1 – Aug 15. Under "Reprint the season", an editor changes "Last month" to July, which gives May 1 – Jul 15. Before they save, the extension for a sighting on Aug 30 is accepted. They reload, or leave the screen and come back, and press "Reprint" once.
- Right answer: nothing is saved, and the form says that the season has changed, as it does if they stay on the screen. NOTES.md says: "If the seasons change under a half-typed reprint, the form takes in the change, and its next press only points that out."
- What it did: the form came back as May 1 – **Jul 30**, and said only "You typed this earlier, and it hasn't been saved." The first press saved that. The extension was gone, and its sighting was waiting again. An editor who had left the screen was never shown Aug 30.
- Likewise, type 10 as "First day", leave, and have Apr 1 accepted. One press then saves **Apr 10** – Aug 15, where the editor typed May 10.
- The press was stopped when the extension had changed the very field that was typed in. I saw the bug in scenes, and in Chromium on the built server.

**2. On a small phone, or one that's held sideways, the week's screen shows no species.**
- Input: load the starter guide, and open `/` in the week of Jan 4, 2027, in a window of 375 × 553, 320 × 568, 667 × 375 or 844 × 390.
- Right answer: a species is in view. NOTES.md says: "On a phone, the week's screen shows a species without scrolling, and on a short one it drops its introduction to do so."
- What it did: the first name was behind the bar of links, or below the window. At 375 × 553 it began 500 pixels down, and the bar at 497. At 844 × 390 the introduction was still there too. It was fine at 360 × 640 and 375 × 667.

### For the owner to decide
I saw each of these. None breaks a rule in NOTES.md.
1. **A draft can show members a place that was typed as sensitive.** A member types a new place for a sensitive sighting, and leaves without saving. From another device, they untick "This place is sensitive" for the old place. Their draft comes back with the new place and the box unticked, and the first "Save" shows that place to every member. Nothing points out that the box has changed.
2. **A disabled admin's invitations still work.** One admin invited a second address as an admin, and was then disabled. The link still made an admin, who may disable the rest. Whoever removes an admin has to look through People for their invitations too.
3. **Enter after a species' whole name logs the sighting at once.** After `swallo`, Enter picks the Swallow. After `swallow`, with the list still open, it logs one for today, before the member has reached the date or the place. If that's out of season, it joins the queue.
4. **The sighting form can say that a species isn't in the guide when it is.** For `orange tip`, it says "That isn't in the guide. An editor can add it." The guide's and the logbook's searches both find the Orange-tip by those words.
5. **A journal that's cut short can start with sightings missing.** After a `kill -9`, I cut the journal in half, as an unfinished copy would. The server started with 89 of 200 sightings, and only a line in its log told of it. That's the store's way, and README.md says never to back up with cp. After a clean stop, it refused to start.

### What I tried
- **Chromium, on the built server:** the time zones at +14 and −11 hours, four other languages, ten tabs at once, double clicks on the review screen and People, Back after signing out, markup and control characters in an entry, and eight screens at five sizes.
- **The page with 1,500 species and 29,400 sightings,** on a processor slowed four times: the week took 6 s to open, and the other four screens that I timed about 1 s or less. With 20 visitors' pages open, the slowest save took 68 ms.
- **Mail, through a relay on this machine:** refused, deferred and stalled mail among good mail, an outage followed by a kill, odd addresses, and several forms of SITE_URL. I didn't try TLS or a login.
- **The data folder:** files cut short, altered or missing, a folder that's linked, gone or replaced while in use, and two servers on one folder. In scenes, a full or failing disk.
- **Accounts:** someone else signing in over an ended session's draft, joining while invited, an expired code, inviting or resetting a disabled account, ADMIN_EMAIL set to a member's address, a stranger's 6,000 reset calls, and a place that became secret while it was on screen.
- I couldn't try a backup, since this copy of Stet can't write out/backup.
