# Notes

## Open questions about the spec
There are none.

## Rules that must always hold
### Swaps
1. A swap has the same number of stickers on each side, and at least one.
2. A swap never takes anyone's last copy, and never brings them a sticker that they already have.
3. The swap that's built for two collectors is the largest that their free spares and free gaps allow.
4. No free sticker is left out of it while one with more spares in the group goes in on the same side, whether that's what you give or what you get. The group is everyone in that album, including the two who are swapping, and held spares count too. Of equally rare ones the lowest number goes in, so both collectors are shown the same swap.
5. Only the collector who was asked can accept or decline a swap, and only the one who asked can withdraw it. Nobody proposes from someone else's account.
6. What a swap lists never changes once it's proposed, and a swap that has ended stays ended. So none is carried out twice.
7. Accepting updates both albums together, by exactly the stickers that are listed. No sticker is made or lost.
8. If a listed sticker is no longer spare or no longer needed, acceptance is refused and nothing moves.
9. Two collectors have at most one open swap in an album, and both are still in that album.

### Albums
10. Your counts change only when you change them, or by a swap that you proposed or accepted. The organizer can erase them, by removing you or deleting the album, but can't edit them.
11. A typed list or a tap changes exactly the stickers that it names, by the amounts that it names. A recount gives a sticker exactly the last count that's written for it. Numbers that were typed once are never saved twice.
12. Nobody holds a sticker whose number isn't in the album.
13. Only an album's organizer can change it, delete it, or remove someone else from it. They're always one of its collectors.
14. Deleting an album leaves none of its collections or swaps behind.

### Accounts
15. Nobody can set up or join more than 100 albums at a time, or propose a swap that takes their proposals past 200,000 stickers. Each counts as its size or 20, whichever is more, until its album is deleted. Someone who is at or over a limit keeps what they have, and can still answer swaps.
16. Nothing makes two collectors in an album share a name, if they didn't already.
17. No swap is proposed or moves stickers while either collector is disabled, and nobody joins an album while its organizer is.

### Holds and expiry
18. For each sticker that it lists, an open swap holds one of the giver's spares and the taker's gap until it ends, even while it no longer works or a collector is disabled. Holding changes no count, and never stops anyone changing their own.
19. No proposal takes a spare or a gap that another open swap holds. A spare is free if its owner has more spares of it than are held, and a gap is free if no open swap holds it. Two collectors' own open swap isn't counted against them. So a new swap spoils no other, unless someone changes their own counts.
20. A swap expires 168 hours after it was proposed. None is accepted from that moment, and none expires sooner.

### Accept all
21. "Accept all" accepts no offer that its confirmation didn't list. Rules 1 to 20 hold of each offer that it accepts, so one spare never pays for two, and no gap is filled twice.
22. A listed offer that's refused is left as it is, and doesn't stop the others. Nobody is told that an offer was accepted when it wasn't.

### What's shown
23. If a collector's own album can't pay for all their working swaps, or those would bring a sticker twice, each one involved says so.
24. A partner's card shows the same swap that it opens.

### Who sees what
| Who | May see | May do |
|-|-|-|
| A visitor | The sign-in page | Create an account |
| Anyone signed in | The title, size and organizer of an album whose invitation link they have, how many have joined, whether their name is taken in it, and whether its organizer is disabled | Set up an album, or join one by its link |
| A collector | The names and stickers of everyone in their album, their own swaps, and which of someone else's stickers are held. Never the partner, message, dates or outcome of other people's swaps, or their email addresses | Enter their own stickers, propose and answer swaps, and leave |
| The organizer | The same, and the invitation link | The same, except leave. They also edit the album, replace its link, remove a collector, hand the album over and delete it |
| Site staff and admins | Every account's name and email address, but no album that they haven't joined | Invite and disable accounts. Admins give out those two roles |

## Other rules that a user would notice
- Anyone who is signed in may set up an album, and is then its organizer.
- An album has 1 to 2,000 stickers, numbered from 1. A collector can record up to 99 copies of each.
- A count can be typed as `7x3`, `7*3`, `7 (3)` or `7 (x3)`, and any other bracket is refused. A list can have up to 30,000 bytes, and name up to 200,000 stickers, counting repeats.
- A typed list is saved whole or not at all, and a count over 99 is refused even if a later one replaces it. A tap or an Undo is refused if that sticker's count has changed since it was shown.
- A list leaves the box as it's sent, and you can type the next one meanwhile, but not send it. One that's refused comes back in front of what you've typed since. One that may or may not have been saved is quoted under the box instead.
- A partner's card has your open swap with them while that works, and otherwise the best new one. If your open swap no longer works, the list says so in place of whose turn it is.
- Partners are listed by the size of the swap on their card, and then by how many rare stickers it brings you. A sticker is called rare when the group has exactly one spare of it.
- A collector can't edit the swap that's built. Proposing is refused as out of date if the best swap has changed since they saw it, as when another proposal has just taken its last free spare or gap.
- Open swaps can still clash, if a collector lowers a count or they were saved before there were holds. A collector's working swaps clash if together they give more copies of a sticker than are spare, or bring the same one twice. Each card then names the others that give or bring that sticker. Only the collector whose album is the cause is warned, and the first to be accepted go through.
- A list, a tap or an Undo is saved whatever is held. If it fills a held gap, or changes a sticker's count to one with fewer spares than are held, the collector is told at once, with the names of all whose swaps hold that sticker.
- "My stickers" marks held spares and the gaps that are on their way, and lists them by partner. "Copy my list" leaves both out, but keeps a sticker's other spares.
- New swaps in the list of partners, and "Left for another time", go by free stickers. Rarity and the Group screen count every spare.
- A partner's screen lists the stickers that could pass between you but for a hold, apart from any that are in a working open swap with them. It names a partner only where your own swap with them is in the way.
- A swap's stickers are shown rarest first until it's proposed, and then in order of number.
- On a phone, a swap's buttons come before its stickers. If "My swaps" has several, a long one shows only its first stickers until it's unfolded.
- "Accept all" covers the album's offers that are waiting for your answer and aren't shown as no longer working, and is there when it covers two or more. Its confirmation lists them oldest first, and stays as it was when it opened.
- Going by your album then, the confirmation says which of them a clash would leave out, and doesn't count those in its total. It also names each working offer of your own that couldn't be made afterward. It doesn't foresee other refusals, as over a disabled account, and confirming still tries every listed offer.
- The listed offers are accepted oldest first, so of two that clash the older goes through. They're saved together, so a lost connection or a closed tab never leaves the job half done.
- Afterward you're told whose offers were accepted, how many new stickers they brought, and why any other wasn't. One that you had accepted meanwhile, as in another tab, is among those others. Each such report stays until you dismiss it or leave "My swaps", even if you accept more.
- Offers show up in the app, and aren't mailed.
- While two collectors have an open swap that's possible, neither can propose another. Once it isn't, a new proposal replaces it, and it's shown as lapsed.
- Within a minute of expiring, or of the server's start if it was off, a swap gives up its holds and is listed as expired, dated at the end of its week. If it's declined, withdrawn or lapses in that minute, it's listed that way.
- An open swap shows when it expires, and a replacement gets its own week. A swap that was saved before there were holds expires by the time of its proposal too.
- An open swap that has become impossible can be accepted after all if the albums change back within its week.
- An album can always be made larger, and smaller as far as the highest sticker that anyone has.
- Leaving an album, or being removed, erases your stickers from it and has your open swaps lapse. Past swaps stay in your partners' lists. A removal also replaces the invitation link.
- Two collectors who already share a name in an album can carry on, and change its capitals or spaces. They can't join another album together under it, and one who leaves or takes another name can't come back to it.
- An organizer has to hand the album over before leaving it, to a collector whose account isn't disabled.
- A disabled collector stays in the group until they're removed: they're listed as a partner, their spares count toward rarity, and their name stays taken. Their open swaps stay open until they expire, and the other collector can decline or withdraw them.
- A disabled organizer's link still shows the invitation, and opens the album for those who are in it. Only joining is refused.
- A refusal over a disabled account says so, and changes nothing. Once it's enabled, the same link works again, and so do any offers that haven't expired.
- The quota is for each account. Many accounts together can still fill the server, and staff can't delete their albums.
