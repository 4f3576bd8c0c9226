# Notes
README.md explains the words that are used here.

## Open questions about the spec
There are none.

## Rules that must always hold
### Swaps
1. A swap has the same number of stickers on each side, and at least one. What it lists never changes once it's proposed.
2. Accepting a swap updates both albums together, by exactly the stickers that it lists, so no sticker is made or lost. It never takes a last copy or brings a sticker that someone already has: if a listed sticker is no longer spare or needed, acceptance is refused and nothing moves. The same goes for each offer in "Accept all", so one spare never pays for two and no gap is filled twice.
3. For each sticker that it lists, an open swap holds one of the giver's spares and the taker's gap until it ends, even while it no longer works or a collector is disabled. Holding changes no count, and never stops anyone changing their own.
4. A new swap is the largest that the two collectors' free spares and free gaps allow, and takes nothing else. A spare is free if its owner has more spares of it than are held, and a gap is free if it isn't held. The two collectors' own open swap isn't counted against them. So a new swap spoils no other, unless someone changes their own counts.
5. No free sticker is left out of a new swap while one with more spares in the group goes in on the same side. The group is everyone in that album, including the two who are swapping, and held spares count too. Of equally rare ones the lowest number goes in, so both collectors are shown the same swap.
6. Nobody proposes from someone else's account. Only the collector who was asked can accept or decline a swap, and only the one who asked can withdraw it. A swap that has ended stays ended, so none is carried out twice.
7. A swap expires 168 hours after it was proposed. None is accepted from that moment, and none expires sooner.
8. Two collectors have at most one open swap in an album, and both are still in that album.
9. "Accept all" accepts no offer that its confirmation didn't list. One that's refused is left as it is, and doesn't stop the others. Nobody is told that an offer was accepted when it wasn't.
10. If a collector's own album can't pay for all their working swaps, or those would bring a sticker twice, each one involved says so.
11. A partner's card shows the same swap that it opens.

### Albums
12. Your counts change only when you change them, or by a swap that you proposed or accepted. The organizer can erase them, by removing you or deleting the album, but can't edit them.
13. A typed list or a tap changes exactly the stickers that it names, by the amounts that it names. A recount gives a sticker exactly the last count that's written for it. Numbers that were typed once are never saved twice.
14. Nobody has a sticker whose number isn't in the album, and no collection or swap outlives its album.
15. Only an album's organizer can change it, delete it, or remove someone else from it. They're always one of its collectors.

### Accounts
16. Nobody can set up or join more than 100 albums at a time, or propose a swap that takes their proposals past 200,000 stickers. Each proposal counts as its size or 20, whichever is more, until its album is deleted. Someone who is at or over a limit keeps what they have, and can still answer swaps.
17. Nothing makes two collectors in an album share a name, if they didn't already.
18. No swap is proposed or accepted while either collector is disabled, and nobody joins an album while its organizer is.

### Who sees what
| Who | May see | May do |
|-|-|-|
| A visitor | The sign-in page | Create an account |
| Anyone signed in | The title, size and organizer of an album whose invitation link they have, how many have joined, whether their name is taken in it, and whether its organizer is disabled | Set up an album, which makes them its organizer, or join one by its link |
| A collector | The names and stickers of everyone in their album, their own swaps, and which of someone else's stickers are held. Never the partner, message, dates or outcome of other people's swaps, or their email addresses | Enter their own stickers, propose and answer swaps, and leave |
| The organizer | The same, and the invitation link | The same, except leave. They also edit the album, replace its link, remove a collector, hand the album over and delete it |
| Site staff and admins | Every account's name and email address, but no album that they haven't joined | Invite and disable accounts. Admins give out those two roles |

## Other rules that a user would notice
### Entering stickers
- A count can be typed as `7x3`, `7*3`, `7 (3)` or `7 (x3)`, and any other bracket is refused. A list can have up to 30,000 bytes, and name up to 200,000 stickers, counting repeats.
- A typed list is saved whole or not at all, and a count over 99 is refused even if a later one replaces it. A tap or an Undo is refused if that sticker's count has changed since it was shown.
- A list leaves the box as it's sent, and you can type the next one meanwhile, but not send it. One that's refused comes back in front of what you've typed since, or is quoted in a notice if you've left the screen. One that may or may not have been saved is quoted under the box instead.
- If a list, a tap or an Undo fills a held gap, or changes a sticker's count to one with fewer spares than are held, the collector is told at once, with the names of all whose swaps hold that sticker.
- "My stickers" marks held spares and the gaps that are on their way, and lists them by partner. "Copy my list" leaves both out, but keeps a sticker's other spares.

### Finding a swap
- A partner's card has your open swap with them while that works, and otherwise the best new one. If your open swap no longer works, the list says so in place of whose turn it is.
- Partners are listed by the size of the swap on their card, and then by how many rare stickers it brings you. A sticker is called rare when the group has exactly one spare of it, held or not.
- "Left for another time" has only free stickers. Below it are those that could pass between you but for a hold, apart from any in a working swap between you. A partner is named there only where your own swap with them is in the way.
- A swap's stickers are shown rarest first until it's proposed, and then in order of number.
- A collector can't edit the swap that's built. Proposing is refused as out of date if the best swap has changed since they saw it.
- While two collectors have a working swap, neither can propose another. Once it no longer works, a new proposal replaces it and gets its own week.

### Answering a swap
- The count on "My swaps" and on an album's card is of all the offers that are waiting for your answer, including those that no longer work. Offers aren't mailed.
- A swap that no longer works can be accepted after all if the albums change back within its week.
- Each card of a clash names the others that give or bring that sticker. Only the collector whose album is the cause is warned, and the first to be accepted go through.
- An open swap shows when it expires. Within a minute of that, or of the server's start if it was off, it gives up its holds and is listed as expired, dated at the end of its week. If it's declined, withdrawn or lapses in that minute, it's listed that way.
- On a phone, a swap's buttons come before its stickers. If "My swaps" has several, a long one shows only its first stickers until it's unfolded.

### Accept all
- "Accept all" covers the album's working offers that are waiting for your answer, and is there when it covers two or more. Its confirmation lists them oldest first, and stays as it was when it opened.
- Going by your album then, the confirmation says which of them a clash would leave out, and doesn't count those in its total. It also names each working offer of your own that couldn't be made afterward. It doesn't foresee other refusals, as over a disabled account, and confirming tries every listed offer.
- The offers are accepted oldest first, so of two that clash the older goes through. They're saved together, so a lost connection or a closed tab never leaves the job half done.
- Afterward you're told whose offers were accepted, how many new stickers they brought, and why any other wasn't. One that you had accepted meanwhile, as in another tab, is among those others. Each report stays until you dismiss it or leave "My swaps", even if you accept more.

### Albums and accounts
- An album can always be made larger, and smaller as far as the highest sticker that anyone has.
- Leaving an album, or being removed, erases your stickers from it. Past swaps stay in your partners' lists. A removal also replaces the invitation link.
- An organizer has to hand the album over before leaving it, to a collector whose account isn't disabled.
- Two collectors who already share a name in an album can change its capitals or spaces. They can't join another album together under it, and one who leaves or takes another name can't come back to it.
- A disabled collector stays in the group until they're removed: they're listed as a partner, their spares count toward rarity, and their name stays taken. Their swaps stay open until they expire, and the other collector can decline or withdraw them. A disabled organizer's link opens the album for those who are in it.
- A refusal over a disabled account says so, and changes nothing. Once it's enabled, the same link works again, and so do any offers that haven't expired.
