# Got It, Need It

This is a web app for a group of people who collect the same sticker album, such as a school class. Each of them types in the stickers that they have. The app then works out the largest one-for-one swap that any two of them can make, and when there's a choice, it puts in the stickers that are hardest to find. One collector proposes the swap, the other accepts it, and both albums change together. Nobody ever gives away their last copy.

## Running it
You need Stet, and Node 22.15 or later. Run this in the project's folder, and open http://127.0.0.1:8081 once it has started.

    stet run --watch

It sends no mail when it's run this way. The code that a new account needs is printed in the terminal instead.

## A first swap
You can play both people. Use an ordinary window for Ann, and a private one for Bo.

1. As Ann, press "Create an account", fill in the form and press "Join". Copy the code from the terminal, and press "Join" again.
2. Press "New album". Give it the title World Cup and 10 stickers, and press "Set up album".
3. Under "Type in stickers", type `1x3, 2-3x2, 4` and press "Add 8 stickers". That's three copies of sticker 1, two each of 2 and 3, and one of 4.
4. Press "Copy invitation link", and open that link in Bo's window. Create his account in the same way, with another email address, and press "Join this album".
5. As Bo, type `4-6x2` and press "Add 6 stickers".
6. As Ann, open "Find a swap" and press "See swap". It has her giving 2 and 3, and getting 5 and 6. Bo needs 1 as well, but he has only two stickers for her, and 1 is the easiest to find, since it has two spares. Press "Propose this swap".
7. As Bo, open "My swaps", press "Accept", and then press "Swap".

"My stickers" now shows each of them their new album, and "My swaps" lists what to hand over.

| Collector | Typed | Gave | Got | Ends up with |
|-|-|-|-|-|
| Ann | `1x3, 2-3x2, 4` | 2 and 3 | 5 and 6 | `1x3, 2-6` |
| Bo | `4-6x2` | 5 and 6 | 2 and 3 | `2, 3, 4x2, 5, 6` |

You can also tap a sticker in the grid to add a copy or remove one. Someone who has several offers to answer can press "Accept all".

## The words that it uses
- An album's **organizer** is the collector who runs it, and at first that's whoever set it up. Its **group** is all of its collectors.
- A **spare** is any copy of a sticker after your first, and a **gap** is a sticker that you don't have yet.
- A swap is **open** from when it's proposed until it ends. An open swap is also called an **offer**.
- An open swap **holds** the spares that it gives and the gaps that it fills, so that no new swap takes them. Any other spare or gap is **free**.
- An open swap **works** as long as each of its stickers is still spare for the giver and needed by the taker. It can stop working when either of them changes their counts.
- Your working swaps **clash** if together they give more copies of a sticker than you can spare, or bring you the same one twice. That can happen if you lower a count, or if they were saved before the app had holds.
- A swap ends when it's accepted, declined or withdrawn, or in one of two other ways. It **expires** if nobody answers it for a week. It **lapses** if one of its collectors leaves the album or is removed, or if it no longer works and a new proposal replaces it.

## Lists
A list can be added to what you have, removed from it, or entered as a Recount, which replaces the counts of the stickers that it names. Add and Remove add up every mention of a sticker, so adding `1-20, 5x3` adds four copies of sticker 5. In a Recount, a count that's written for a sticker is its count, however often it's also named without one, so the same list leaves three. If several counts are written for it, the last wins. A sticker with no written count gets one copy for each mention, so `7 7 7` leaves three.

## Limits
- An album has 1 to 2,000 stickers, numbered from 1. A collector can record up to 99 copies of each.
- A comma or a tab between two numbers always separates stickers, so `1,050` is 1 and 50.
- The sticker comes before its count, so `2x 15` is fifteen of sticker 2.
- Someone who leaves an album, or is removed, loses sight of their past swaps in it.
- A reload clears the report of "Accept all".

## Names
You can't join an album in which another collector has your name, or change yours to that of someone in any of your albums. A newcomer who's refused can change their name on the invitation's own screen. People who share no album may share a name. Names are compared ignoring capitals, spaces at the ends and repeated spaces. In a name, i, I, ı and İ are the same letter. Other letters that only look alike count as different, such as a Latin and a Cyrillic o, so someone who sets out to imitate a name still can. So do a letter with an accent and one without, and a name with an invisible character added. Two collectors in older data whose names now count as the same can carry on.

## What's proved
Stet's prover has shown that these statements hold for every input, and not just for the ones that a test tries.

**These are true of any collections** (src/matching.stet, src/trade.stet, src/holds.stet and src/clashes.stet).
- The *best* swap is even, has only free spares that fill the other collector's free gaps, and is as large as any such swap could be. It never passes over a free sticker for one that has more spares in the group, or for an equally rare one with a higher number.
- There's only one best swap, and it's the same whichever of the two asks.
- Carrying out a swap moves one copy of each listed sticker and nothing else, and nobody loses their last copy.
- A new swap that uses nothing held doesn't spoil any one of your open swaps: whichever of the two goes first, you can still make the other. That three or more all go through, in any order, is only tested.
- Given your album and your working swaps, the app finds exactly the ones that each clashes with. Finding your working swaps, and putting the names on the card, are only tested.

**Every change to the saved data keeps these rules,** and so must any kind of change that's added later (`State.rules` in src/state.stet).
- A new swap takes no spare or gap that either collector's open swap with someone else holds. It's the best one for the two, going by all the spares of everyone in that album, held or not.
- A swap can't be accepted once it's 168 hours old by the server's clock, and never expires sooner.
- A swap is only accepted while every listed sticker is still spare and needed, and the same change updates both albums by just those stickers. If a change accepts several of a collector's swaps, their album changes by the sum, and still gives no last copy and gets no sticker twice. No sticker is made or lost.
- Nobody proposes from another's account. Only the collector who was asked accepts or declines, and only the proposer withdraws. A swap only lapses if one of its two collectors is no longer in the album, or if it no longer works and one of them ends it. Its stickers never change, and it ends only once.
- Nobody else changes your stickers, except by accepting your swap, or as the organizer who removes you or deletes the album.
- Only its organizer edits, hands over or deletes an album, or replaces its link.
- No two collectors in an album come to share a name, though two who did in older data still may.
- No swap is proposed or accepted while the site's staff have disabled either collector's account, and nobody is put in an album while its organizer's is disabled.
- Nobody goes over their *quota*, which is how many albums and proposals one account may have, by setting up or joining an album or by proposing a swap (src/quotas.stet).

**These are always true of the saved data,** from a server's start and after every change (src/valid_state.stet).
- Two collectors have at most one open swap in an album, and both are still in that album.
- Nobody has a sticker whose number isn't in the album, and every album has its organizer among its collectors.
- No collection or swap outlives its album.

**These are true of particular requests to the server.**
- Accepting goes through exactly when the swap is open, you were the one asked, its week isn't up, neither of you is disabled, and every listed sticker is still spare and needed. A refusal changes nothing. Declining and withdrawing go through exactly when the swap is open and you're the right person, and move no sticker.
- "Accept all" touches only the offers that the page sends, and answers for each. If it says that one was accepted, this call accepted it, and the name and size are right. It leaves the rest as they were, and none of them could still be accepted, so one refusal doesn't stop the others. The whole call is only refused if you aren't in the album, or send a swap that isn't yours.
- The step that expires a swap does so if it's open and its week is up. That the step is run within a minute is only tested.
- The swap that's worked out for a partner's screen is the best one. Proposing saves just the stickers that you saw, for that partner, and moves none. An open offer lists just its own stickers, on the right sides. The name on it is only tested.
- A typed list or a tap that's saved changes just your own counts of the stickers named, by the amounts named. A tap is only saved if the count is still the one that you saw. Add, Remove and Recount follow the rules under "Lists", and look up at most 202,000 counts to work out any list. Reading the numbers, ranges and counts from the text is only tested.
- Joining only lets you into the album whose link you give, and keeps any stickers that you have in it. An album's summary has its link only for the organizer.
- Leaving or a removal erases just that collector's stickers in that album, and deleting an album erases no stickers outside it. The organizer's other commands change nobody's stickers, and handing over goes to the collector who was named.
- Only an album's collectors get the right to read its stickers and swaps, and asking for a swap by its id only works for the two who are in it. The server also reads other people's swaps, to check its rules, expire them and work out what's held. That no reply gives those away is only tested.

### Where the proofs stop
The proofs take it that Stet's store works as it says, and that signing in finds the right user. They stop at what the server replies, so they don't cover what the page draws, and they say nothing of a request that panics, which means that it stops at a bug. Of the page, it's only proved that no index, sum or type's limit in its own code can cause a panic, which leaves out Stet's libraries and widgets. `stet prove` alone doesn't show that, so test/page_guards.py asks for it.

The proofs also take three things on trust, which are only tested: telling whether an account is disabled, telling whether two names are the same, and telling whether a quota is used up.

## What's checked at run time
The rules for every change and for the saved data are also checked on each change, and a change that breaks one saves nothing. Two parts of them are only proved: that a new swap is the largest and rarest, and that an acceptance keeps each sticker's total. A new release checks all the saved data before it starts. That only staff set another person's name, and that a new account is in no album yet, are checked and not proved.

## What's only tested
Tests try each of these on some inputs, so a mistake could still get past them.
- A valid proposal, list, tap, join, rename or departure goes through. The lists of partners, offers, held stickers and past swaps show the right ones, a partner's card shows the same swap that it opens, and a list or a tap names the right partners as affected. src/routes.tests takes random steps, and compares all that with a plain model after each one. The organizer's other commands are tested by example.
- "Accept all" lists the right offers, sends just those, and of two that clash accepts the older. Its report has the right totals, and says whose each refused offer was and why. test/heavy_use.py accepts 200 at once.
- Its confirmation names the offers that a clash would leave out or spoil, and gives the right total. src/clashes.tests makes five random swaps, and compares the confirmation with what confirming then does.
- Each number that's typed is saved once or is still in the box, through random typing, refusals and network faults.
- No reply shows your stickers outside your album, or your email address to another collector. Nor does one tell anyone outside a swap its message, whom a sticker is held for, who proposed that swap or when, or whether it was declined, withdrawn or expired. Others can work out which stickers are held, and may guess the rest from whose holds come and go, and when. An accepted swap can be guessed from the counts that it changes. What the time of a reply gives away isn't tested.
- No request other than joining lets someone into an album, and a link stops working when it's replaced or someone is removed.
- A link works again once its organizer is enabled, and two collectors who already share a name can carry on.
- Swaps that list the same spare, as those saved before there were holds may, all hold their stickers, expire by their own dates, and warn of their clash.
- An account can use all of its quota, and others can then still save (test/greedy_account.py).
- Past swaps slow none of the requests that read an album, and none of those slows much faster than its group grows, up to 200 collectors (test/heavy_use.py).
- Typed lists are read correctly, refusals have the right words, and the page shows what it should. src/readme.tests follows "A first swap" above.
- The app copes with people acting at once, lost replies, crashes and failing disks, which are all simulated. test/largest_album.py runs the built server with 2,000 stickers and 30 collectors, who all propose to one another.

## Working on it
NOTES.md has the rules and who may see what, and AGENTS.md says where to start in the code.

    stet test           # needs Chromium. Add --scripts to try the built server too, which needs Python 3
    stet prove          # checks the proofs, which takes some minutes the first time
    slow/release.py     # releases the last commit and starts it, which takes some minutes
    slow/upgrade.py     # starts the last commit on data that an older one saved

## The page's parts
The page uses Stet's look, data tables, dialogs, toasts, tabs, menus, tooltips, avatars and icons. The combobox's MultiSelect was left out, because a list of hundreds of numbers with ranges and counts is quicker as plain text than as chips. So were shortcuts, since each screen has only one or two commands. "Accept all" lists its offers in plain lists, since a name and a size need no columns or sorting, and a data table would make each a card on a phone. Its report isn't a toast, since it's long and stays while stickers are handed over.

## Putting it online
Stet's pages are experimental, and `stet doc KNOWN.pages` lists their known bugs.

For a hosting service, run `stet release --verify --target x86_64-linux-gnu` and then `stet deploy docker`, which adds a Dockerfile and out/backup. Ship everything in out/, and give it these settings. `stet doc DEPLOY BACKUPS` has the rest.
- HOST=0.0.0.0 serves other machines, and PORT is 8080 by default. HOSTS lists the names that people call it by, separated by commas, such as notes.example.com or a router's nas.lan or nas.fritz.box. The server refuses any other, apart from an address or a local name such as localhost.
- STET_BEHIND_PROXY=https says that a proxy in front of it handles TLS. With no proxy, as on a local network, set it to `none`. Passwords and cookies then travel unencrypted.
- DATA is the folder that it saves in, which has to be on a disk that lasts. After the first start, set DATA_THERE=1, so that it won't start empty if that disk is missing. Back it up with `out/backup --from FOLDER --to NEW_FOLDER`, and never with cp.
- ADMIN_EMAIL and ADMIN_PASSWORD add an admin, who can disable accounts, give out roles, and demote or disable any other admin. Albums don't need one. Use an address that's yours, since its mail can reset the password. If no admin can sign in, a new address adds another.
- SMTP is the mail relay's HOST:PORT, and SMTP_LOGIN is user:password@HOST if it needs a login. MAIL_FROM is the sender's address, and SITE_URL is where a mail's links lead. Nobody can create an account until mail works, so to try the built server on your own machine, set SMTP=log.

Once a swap has expired, a release from before there were holds won't start on the data, so back it up before you upgrade. Each expiry is saved by itself, so if thousands are overdue at a start, a slow disk could take more than a minute over them.

Each account's quota comes to about 25 MB of memory, but anyone with an email address can make an account. Many accounts together can fill the server, and staff can't delete their albums. To have staff invite everyone instead, set `anyone_may_join` to false in share/joining.stet.
