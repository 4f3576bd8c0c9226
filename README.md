# Got It, Need It

A sticker swapping board. An organizer sets up an album and sends its link to the group. Collectors type in what they have, as in `7, 12-15, 20x3`, or tap it into a grid. For each possible partner the app builds the largest one-for-one swap, with the stickers that are hardest to find going in first. One proposes it, the other accepts, and both albums change together.

    stet run --watch    # serves it at http://127.0.0.1:8081, and needs Node 22.15 or later
    stet test           # add --scripts to try the built server too, which needs Python 3
    stet prove

Create an account, with the code that `stet run` prints in place of mailing it, and press "New album". To try a swap, open the invitation link in a private window, as a second person.

NOTES.md has the rules and who may see what. In the code, start with src/trade.stet and src/matching.stet, and then read src/state.stet, src/access.stet and src/swaps.stet. The page is in site/, and share/ has what both sides use.

## What's proved
These hold for any collections:
- The swap that's built is even, has only spares that the other collector needs, and is as large as any such swap could be.
- It never leaves out a sticker for one that has more spares in the group. Counting the spares is proved too. That the server passes in the right collections, and breaks ties by number, is only tested.
- Carrying out a swap moves one copy of each listed sticker and nothing else. Nobody loses their last copy, and no sticker is made or lost.

These hold for every mutation, given that Stet's store works as it says, and are also checked on every change:
- A swap is only accepted while every listed sticker is still spare and needed, and the same change updates both albums by just those stickers.
- Nobody proposes in another's name. Only the collector who was asked accepts or declines, and only the proposer withdraws. A swap's stickers never change, and it ends only once.
- Nobody else changes your stickers, except by accepting your swap, or as the organizer who removes you or deletes the album.
- Only its organizer changes an album.

Those four say what can't happen. That a valid proposal or acceptance does go through is only tested.

Only an album's collectors can get the right to read its stickers and swaps, and the function that hands a swap to a query only does so for its two collectors.

## What's only tested
- That no reply gives away stickers, messages or email addresses, and that joining takes the link.
- That every sticker is within its album, and that an album always has its organizer. Both are checked on every change too.
- Reading typed lists, the wording of refusals, and everything that the page shows.
- People acting at once, lost replies, crashes and failing disks, all in simulation. test/largest_album.py runs the built server with 2,000 stickers and 30 collectors.

## The page's parts
It uses Stet's look, data tables, dialogs, toasts, tabs, menus, tooltips, avatars and icons. The combobox's MultiSelect was left out, because a list of hundreds of numbers with ranges and counts is quicker as plain text than as chips. So were shortcuts, since each screen has only one or two commands.

## Putting it online
Stet's pages are experimental, and `stet doc KNOWN.pages` lists their known bugs.

For a hosting service, run `stet release --verify --target x86_64-linux-gnu` and then `stet deploy docker`, which adds a Dockerfile and out/backup. Ship everything in out/, and give it these settings. `stet doc DEPLOY BACKUPS` has the rest.
- HOST=0.0.0.0 serves other machines, and PORT is 8080 by default. HOSTS lists the names that people call it by, separated by commas, such as notes.example.com or a router's nas.lan or nas.fritz.box. The server refuses any other, apart from an address or a local name such as localhost.
- STET_BEHIND_PROXY=https says that a proxy in front of it handles TLS. With no proxy, as on a local network, set it to `none`. Passwords and cookies then travel unencrypted.
- DATA is the folder that it saves in, which has to be on a disk that lasts. After the first start, set DATA_THERE=1, so that it won't start empty if that disk is missing. Back it up with `out/backup --from FOLDER --to NEW_FOLDER`, and never with cp.
- ADMIN_EMAIL and ADMIN_PASSWORD add an admin, who can disable accounts, give out roles, and demote or disable any other admin. Albums don't need one. Use an address that's yours, since its mail can reset the password. If no admin can sign in, a new address adds another.
- SMTP is the mail relay's HOST:PORT, and SMTP_LOGIN is user:password@HOST if it needs a login. MAIL_FROM is the sender's address, and SITE_URL is where a mail's links lead. Nobody can create an account until mail works, so to try the built server on your own machine, set SMTP=log.
