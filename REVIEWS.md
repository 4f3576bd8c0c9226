# Reviews

## 2027-01-08, of 6830d48 (after "Accept all")
Two bugs, both small. Neither loses data or moves a wrong sticker.

### What was tried
- **On the built server:** a stranger, and a proposer, calling "Accept all". 24 callers at once proposing, withdrawing and accepting all, after which every sticker's total was the same and each accepted swap had been reported once. The same call again after a kill. 500 open offers in the largest album, 400 accepted at once, and 6,000 full recounts. Oddly typed lists, and page numbers out of range.
- **On the page:** "Accept all" through lost replies, an outage and a restart. Its report through paging, Back and an ended session. A proposer who withdraws or leaves during a confirmation, an Undo after a swap, quick taps on a bad network, 300 random steps, and a phone with a long title and note.
- **Not tried:** Safari, data from an older release, and groups of over 500.

### Bugs
**1. Swaps that clash get no warning, if it takes three or more of them to clash.**
- Input: Ann has `1x4`, Bo `10x2`, Cy `11x2` and Di `12x2`. Bo, Cy and Di each propose to Ann, so each swap takes a spare 1. Ann removes one copy of 1, which leaves two spares for three swaps, and opens "My swaps".
- Right answer: each of the three has a warning. NOTES.md says "Open swaps can still clash, if a collector lowers a count […] Each then has a warning". Two swaps on one spare do get it.
- What it did: she's told as she removes the copy that it affects all three, but no card has a warning. "Accept all" says "That's 3 for 3 in all", accepts Bo's and Cy's, and refuses Di's with "You no longer have a spare of sticker 1". Nothing on that screen had told her that she was choosing whom to leave out.

**2. A Turkish name isn't taken if it's typed in capitals.**
- Input: Yıldız organizes an album, and someone called YILDIZ joins by its link.
- Right answer: they're refused, since README.md says that names are compared ignoring capitals. That's what happens with Weiß and WEISS, and with Νίκος and ΝΊΚΟΣ.
- What it did: both are in the album. Renaming also lets Işık and IŞIK, or İpek and ipek, into one album.

### For the owner to decide
Each of these was seen, and may be as you want it.
1. **Should the "Accept all" confirmation warn of a clash?** Ann has `1x3`, Bo and Cy each propose for her 1, and she removes a copy. Both cards warn, but the confirmation says "That's 2 for 2 in all", and she gets one sticker. Nor does it say when it will spoil an offer that she made herself. It can't be undone.
2. **Should "Find a swap" show the offer that's waiting?** Ann has `1-2x2`, Bo `10x2` and Cy `2x5`. Bo offers Ann 10 for 1, and then Di adds `1x9`. Ann's card for Bo says "Waiting for you" beside "You give 2", but "See swap" opens his offer, in which she gives 1.
3. **Is it too easy to pass for someone else?** Cy renames herself "bo" with a zero-width space after it, and Ann's confirmation lists two offers from bo. README.md names that gap. A collector can also leave and then take a member's exact name, which puts that name on their rows in Past swaps and in the report.
4. **Can one collector keep another's stickers tied up?** Ann has `1-3x2` and Bo `10x2`. Cy types in `4-30x2` and proposes, which holds all of Ann's spares, so she has nothing to swap with Bo. She declines, and Cy can propose again at once. Only the organizer can stop it, by removing Cy.
5. **Who runs an album whose organizer is disabled?** Nobody can join it, and not even an admin can hand it over.
6. **Should anyone be able to make an account?** With 256 MB of memory, 21 accounts that each filled 100 albums took half a minute, and the next sign-up got a 503. Those who were signed in could still save. Staff can't delete those albums.
7. **Should the report outlast a reload?** It doesn't, and a phone may reload a tab before the stickers are handed over. Past swaps still has the accepted offers, but not why another was refused.

## 2027-01-08, of 5a3cd8a (where the last review didn't look)
One new bug: the app can't be released. No sticker was lost or wrongly swapped. The code is as it was for the last review, so its two bugs are still there.

### What was tried
- **Running it:** the steps under "Putting it online". Upgrading data from ef73fb7 and ca27376, with overlapping offers and a shared name, and going back. A data file that's cut short, damaged, missing or reached by a link, and a second server on the same data.
- **Size:** 1,000 collectors with 500 open swaps in the largest album, where the slowest query that was timed took 0.24 s. 12,000 taps from one account. 12 browsers following a group of 200 while it changed.
- **Accounts:** staff inviting or deleting members and admins, signing up with an invited address, being disabled on an open screen, and changing a password.
- **On the page:** people joining or leaving during a Delete or a Remove, editing an album in two tabs, and a swap that changes while it's being proposed or accepted. Lost replies to those, typing during a save, pasted lists, markup and control characters in names and messages, and the Group screen on a small phone.
- **Not tried:** Safari, a real mail relay, and the Dockerfile and out/backup. `stet deploy docker` lacks a helper on the machine that was used, even for a commit that releases.

### Bugs
**1. The app can't be released, so it can't be put online or backed up as README.md says.**
- Input: in a clean checkout, run `stet release --verify --target x86_64-linux-gnu`, which is the first step under "Putting it online".
- Right answer: it builds out/main, as `stet release` does at 071d707.
- What it did: it exits with 1 and leaves out/ empty, saying "share/sticker_list.stet:121:21: error: unproved: `@mentions + 1` may overflow" and "Nothing was built". A plain `stet release` fails in the same way, here and at ca27376. `stet deploy docker` and `stet deploy backup` then refuse, since there's no release.
- The gate doesn't notice, and `stet prove --thorough` and `stet build` both pass. README.md also calls it proved that no sum in the page can cause a panic, which the release disputes for this one. No list that was tried made it overflow.

### For the owner to decide
Each of these was seen, and may be as you want it.
1. **Should a list that's added to during its save be counted twice?** On a slow connection, Ann adds `5, 6`, and types `, 7` before the reply comes. She's told that two were added, but the box still has `5, 6, 7`. Pressing Add again leaves her with `5x2, 6x2, 7`, so she's listed with two spares that she doesn't have.
2. **Should lists that could mean two things be refused?** In an album of 1,200, `1,050` adds stickers 1 and 50, though the album's size can be typed as `1,000`. `2x 15`, meant as two of sticker 15, adds 15 of sticker 2. A spreadsheet's row of 7, a tab and 3 adds stickers 7 and 3. Only the totals give it away, and Undo goes after about ten seconds.
3. **Should both sides be warned of a clash?** Bo has `10x3`, offers a 10 to Ann and another to Cy, and removes a copy. His two cards warn, but Ann's and Cy's don't, so neither knows that only the first to accept gets it. NOTES.md says of such swaps that "Each then has a warning", and also that other people's swaps are private.
4. **Should someone who is removed keep their past swaps?** Ann accepts Bo's offer and then removes him, before the stickers have changed hands. She can still see what to hand over, but he only gets "You aren't in this album".
5. **Should a former collector's new name be shown?** Bo swaps with Ann, leaves, and later changes his name. Her Past swaps shows the new one, though they no longer share an album.
6. **Is the largest album quick enough to tap on a slow phone?** With 2,000 stickers and Chromium slowed four times, the grid took about three taps a second. None was lost.
