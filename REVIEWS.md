# Reviews

## 2027-01-08, at ce0367f
One small bug. I found no lost data, wrong season, leak or panic.

### Bug
**A species can be added twice by changing the kind of apostrophe.**
- Input: the guide has `Cetti's warbler`. An editor adds `Cettiʼs warbler` (U+02BC) or `Cetti‘s warbler` (U+2018) under "Add a species".
- Right answer: "The guide already has an entry for Cetti's warbler.", as it says for `’` (U+2019). NOTES.md says that a new name has to differ by more than "the kind of apostrophe".
- What it did: it saved both, so the guide lists two entries that read the same. Once each has a sighting, neither can be removed.
- By direct calls, `´` and `` ` `` get through too. So does `Phœbe` beside `Phoebe`, though the same rule names ligatures.

### For the owner to decide
I saw each of these. None breaks a rule in NOTES.md. The Swift is printed as May 1 – Aug 15.
1. **"Accept small extensions" takes sightings that the editor has never seen.** With 30 others ahead in the queue, someone who had just joined logged Swifts for Apr 24, Apr 17 and Apr 10. Three presses gave Apr 10 – Aug 15. The confirmation showed the new dates, but neither it nor a card named that member. Hiding their sightings left the season as it was, so only a reprint mends it, species by species. Should the confirmation say whose sightings it uses?
2. **A press can clear a stray.** A Swift on Aug 17, 2026 is a stray, and one on Aug 20, 2025 is waiting. After a press, the stray reads "In season" and is the Swift's "last seen". The confirmation doesn't mention it. That follows the rule for any extension, but the ticket says that the button never reopens a stray.
3. **After a reprint, a sighting that added nothing can read "Extended the season".** Log Apr 28 and then Apr 29, accept Apr 29, and reprint May 1 – Aug 15. A press then makes 1 extension, for Apr 28, but both read "Extended the season". The ticket says that one that's covered by its turn "is simply in season". Apr 29 did extend it once, before the reprint.
4. **One new sighting can stop a whole press.** While the confirmation for a Swift was open, a member logged a small one for another species, and nothing was saved. On a busy day, an editor who reads a long list may be refused again and again.
5. **A late "Mark as stray" undoes another editor's "Reopen",** and the sighting leaves the queue again. NOTES.md allows this.
6. **Hidden junk keeps an entry in the guide for good.** An entry whose only sighting is hidden shows 0 sightings, but can't be removed. NOTES.md says so.

### What I tried
- **The built server, against a model of my own:** 1,500 species with the longest descriptions and seasons crowded round New Year and 29 February, and 40,000 sightings with the longest notes. One press made 5,606 extensions in 0.5 s. Its count, its order, every season and the news agreed with the model, and the seasons and news were read after a `kill -9` and a restart. The slowest query was a search, at 0.9 s.
- **Strangers, repeats and races:** a visitor's and a member's calls to editors' exports, a 19 MB plan from each role, a repeated press, odd logbook queries, searching for a sensitive place, dates at each limit, inviting or deleting accounts that aren't the editor's to change, and two admins demoting each other at once.
- **The page, in scenes:** the week's headings for 11 odd sets of seasons in 12 weeks, against my model. A press while offline, delayed, demoted or leaving the screen. A reprint form while its seasons were joined or extended. Drafts after a withdrawal, a lost reply, a night and a disabled account. A table's last page emptying, and bad addresses. I looked at the review screen and its confirmation at 360 pixels.
- I didn't try a damaged data folder, a backup or a real mail relay.
