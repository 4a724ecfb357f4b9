# Three Short, Three Over

An alpaca cooperative's evening count. Each herder sends their count by fleece color, with the pasture that they grazed. The app sets one herd's missing animals against a neighbor's extras, says who should talk to whom, and keeps unexplained losses apart from those that wait on a silent neighbor. A stray counts as returned once both herders confirm it. The page is made for phones, in English and Spanish.

NOTES.md has who may do what, the rules, and the questions that the brief leaves open.

## Starting it

    ADMIN_EMAIL=you@example.com ADMIN_PASSWORD=a-long-password stet run --watch

Open http://127.0.0.1:8081 and sign in. Add the pastures and say which adjoin, invite the herders under People, and give each a herd under Herds. People can also join by themselves, and see nothing until they're given a herd. `stet run` prints the mail that it would send. The server starts with no settings too, but then nobody is in charge.

Admins give roles, and can demote or disable each other. A coordinator chooses who keeps each herd, so could give one to an account of their own, and confirm for it under that account's name.

    stet prove            # proves the claims
    stet test --scripts   # runs the tests, which need Node 22.15 or later, and Chromium

## What's proved

Of the matching, for any shortages and extras (src/matching.stet):
- An extra animal is offered against at most one shortage, and a missing animal is offered at most one extra. The two are of the same color, on the same or adjoining pastures, and haven't been ruled out.
- No animal is left missing while such an extra is offered to nobody.

Of an evening's reckoning, for any counts (src/reckoning.stet):
- A suggestion is only made between a herd that reported too few of a color and one nearby that reported too many.
- A loss that's called unexplained has no silent herd nearby, and one that's called waiting has one.

Gathering those counts from the store, placing the silent herds, and taking off the animals that are already being returned are only tested.

Of every mutation, including any that's added later (src/rules.stet):
- Only a herd's own herder confirms a return for it. A return keeps its herds, color and number, and never changes once both have confirmed.
- Only its herder or a coordinator changes a herd's count, or rules out one of its suggestions, and only for the open evening.
- Only a coordinator changes the herds and the pastures, and never for an evening that has closed.

Working out which evening is open, and finding the herds as they stand on it, are only tested.

A herd's saved numbers can be read through only one function, which refuses anyone but a coordinator or a member whose herd it is. Finding which herd is a member's is only tested.

## What's checked on every save
- A return's two confirmations come from two accounts.
- A herd never gets back more than it was short, or hands over more than it had extra.
- A person keeps one herd, and every home pasture and border names a pasture that exists.

## What's only tested
- The matching accounts for as many animals as can be, which is compared with a search of every way.
- Every missing animal and every extra is in exactly one place on the board, and the totals add up.
- A silent herd is never shown as complete.
- Someone with no herd learns nothing of the cooperative, and a herder can't tell the size of another's herd.
- Everything on the page, with lost replies, stale screens, two herders pressing at once, restarts and the 3 pm close.

The Spanish hasn't been read by a native speaker, and the mail is in English.

## Reading the code
Start with src/state.stet and src/rules.stet for what's saved, and src/access.stet for who may do what. An evening goes from evening.stet through reckoning.stet and matching.stet to board.stet. The other files in src/ are what the screens in site/src/ call. src/fixture.tests has the cooperative that the scenes are played in. After changing any wording, `stet build` lists what site/catalogs/es.json lacks.

The page uses Stet's look, data tables, zoomable, dialog, toasts, MultiSelect, avatars and icons. It leaves extra/sortable, since a pasture is moved to a spot on a map and not into an order, and widgets/tabs, since a herder should see all the kinds of finding at once.

## Putting it online
Stet's pages are experimental.

For a hosting service, run `stet release --verify --target x86_64-linux-gnu` and then `stet deploy docker`, which adds a Dockerfile and out/backup. Ship everything in out/, and give it these settings. `stet doc DEPLOY BACKUPS` has the rest.
- HOST=0.0.0.0 serves other machines, and PORT is 8080 by default. HOSTS lists the names that people call it by, separated by commas, such as notes.example.com or a router's nas.lan or nas.fritz.box. The server refuses any other, apart from an address or a local name such as localhost.
- STET_BEHIND_PROXY=https says that a proxy in front of it handles TLS. With no proxy, as on a local network, set it to `none`. Passwords and cookies then travel unencrypted.
- DATA is the folder that it saves in, which has to be on a disk that lasts. After the first start, set DATA_THERE=1, so that it won't start empty if that disk is missing. Back it up with `out/backup --from FOLDER --to NEW_FOLDER`, and never with cp.
- ADMIN_EMAIL and ADMIN_PASSWORD add an admin. Use an address that's yours, since its mail can reset the password. If no admin can sign in, a new address adds another.
- SMTP is the mail relay's HOST:PORT, and SMTP_LOGIN is user:password@HOST if it needs a login. MAIL_FROM is the sender's address, and SITE_URL is where a mail's links lead.
