# Three Short, Three Over

This web app helps an alpaca cooperative in Peru find its strays. Each evening, every herder counts their herd by fleece color and says where it grazed. If Rosa is three white short, and Mateo on the next pasture is three white over, the app suggests that they talk. A coordinator keeps the list of herds and the map of which pastures adjoin. The page is made for phones, in English and Spanish.

An *evening* runs from 3 pm to 3 pm the next day, and its *board* shows where each missing animal stands. A herder can answer a *suggestion* in two ways. One is to begin a *return*, which counts once both herders have confirmed that the animals went home. The other is a *ruling* that they aren't the same animals. Whatever isn't settled carries over to the next evening.

NOTES.md has the rules in full.

## Trying it

Start the server from this folder. It saves its data in data/, and prints any mail in place of sending it.

    ADMIN_EMAIL=you@example.com ADMIN_PASSWORD=a-long-password stet run

1. Open http://127.0.0.1:8080, and sign in with that address and password.
2. Under **Pastures**, add Lake and Ridge. Choose Lake on the map, pick Ridge under **Adjoins**, and save.
3. Under **People**, invite Rosa at rosa@example.com and Mateo at mateo@example.com. The terminal prints a link for each of them.
4. Under **Herds**, add Quispe, with Rosa as its herder, Lake as its home and 40 white. Then add Mamani, with Mateo, Ridge and 40 white.
5. Press your name at the top, and sign out. Open Rosa's link, choose a password, and sign in as her. Enter 37 white and press **Send the count**. Her 3 are "Waiting on a neighbor", since Mateo hasn't reported.
6. Sign out, and do the same with Mateo's link and 43 white. His page says "Talk to Rosa". Press **I handed them over**.
7. Sign out, sign in as Rosa, and press **Yes, I confirm**. Her page says "Back with Rosa, from Mateo", and the **Board** shows 3 returned.

## What's proved

`stet prove` shows that the following hold for every input. The proofs are about the server, and they trust Stet's store and sign-in.

- The board lists each missing animal once and each extra once, so no extra is offered to two herds. Its figures add up to the animals that were counted short. Both rest on a check at every save that no herd gets back more than it was short, or hands over more than it had extra.
- A suggestion is between a herd that's short of a color and one that has too many. They grazed on the same pasture or adjoining ones, or else it's for no more animals than carried over for that pair.
- No loss is listed beside a nearby extra of its color that's offered to nobody, unless that pair is ruled out. How long a ruling lasts is only tested.
- A herd that hasn't reported is never shown as complete. No loss is called unexplained while such a herd lives or last grazed nearby. Finding where it last grazed is only tested.
- Strays count as returned only when two people have confirmed them, each for the herd that they keep. The return can't change after that. Before that, correcting its number cancels the other herder's confirmation.
- Only a herd's herder or a coordinator changes its count, and only a coordinator changes the herds and the pastures. Neither can do so for an evening that has closed.
- Someone who is neither a herder nor a coordinator learns nothing by asking for the board, the history or a herd's count form. A herder is refused another herd's form, which shows its size.

src/promises.stet and src/rule_list.stet have these claims exactly, along with finer ones.

## What's only tested

`stet test --scripts` runs the tests, which need Chromium and Node 22.15 or later. They cover what the proofs don't.

- A valid request is accepted, and saves what was typed. A server that refused every change would pass the proofs.
- The matching explains as many animals as it can, which is compared with a search of every way. Its step that gives scarce extras to the likelier herd is proved, but that each evening takes that step is only tested.
- Each evening opens with what the one before it left, in the right order and with the right dates. That's compared with a plain model over several evenings.
- The history has the right figures, and no reply gives away the size of another herder's herd.
- The page shows what the server sent, even through lost replies, restarts and the 3 pm close. One test follows the example above.
- Data that older releases saved still reads as it did.

## Known limits

- Counts can't tell old strays from new. If three come home unrecorded and three others wander off, the app sees no change.
- A return that's confirmed after its evening holds its animals for the rest of the open one. While one of its herds is silent, that can hide the other's new loss or new extras.
- Strays that go home between 3 pm and the next counts can't be recorded as returned, unless their return had already begun.
- A loss stops waiting for a silent neighbor once its own herd grazes somewhere else.
- Beginning or enlarging a return can move the rest of its suggestion to another herd.
- One herder can rule a suggestion out alone, and **Undo** can't bring it back if the herds have moved apart since. The ruling also covers the pair's unfinished return of that color, if that's called off.
- If a herd is retired and brought back on a later evening, the same strays can be returned twice.
- A herder whose invitation was mistyped can't confirm for the closed evenings on which the herd was in the wrong account's name.
- The coordinator is trusted. She could give a herd to a second account and confirm in its herder's name, and the board doesn't show that she changed a count's numbers.
- The mail is in English, and an invitation names neither the app nor its sender. No native speaker has read the Spanish.

Three bugs are still open.

- An earlier return's card names nobody once a mistyped invitation is deleted.
- Two pastures' names can differ only by a doubled or no-break space.
- One refusal of an invitation is in English on the Spanish page. A coordinator gets it for an address that an admin has already invited as a coordinator.

## Reading the code

Start with src/state.stet for what's saved, src/rule_list.stet for what every change has to keep, and src/access.stet for who may do what. An evening goes from evening.stet through rulings.stet, carry.stet, reckoning.stet and matching.stet to board.stet, and opening.stet works out what it leaves for the next. Only old data needs upgrade.stet. The page is in site/src/, and the tests share src/helpers/. After you change any wording, `stet build` lists what site/catalogs/es.json lacks.

The page uses Stet's look, data tables, zoomable, dialog, toasts, MultiSelect, avatars and icons. It leaves extra/sortable, since a pasture is moved to a spot on a map and not into an order, and widgets/tabs, since a herder should see all the kinds of finding at once. The pastures are a list and not a data table, since each row is one button.

## Putting it online

Stet's pages are experimental. With 100 herds and a year of evenings, the board takes under 0.1 s and the history under 0.5 s.

Take a backup before each new release, since an older one may refuse the data afterwards. The first start on data from before strays carried over goes through all its evenings, which has taken up to 17 s for a year of 100 herds.

For a hosting service, run `stet release --verify --target x86_64-linux-gnu` and then `stet deploy docker`, which adds a Dockerfile and out/backup. Ship everything in out/, and give it these settings. `stet doc DEPLOY BACKUPS` has the rest.
- HOST=0.0.0.0 serves other machines, and PORT is 8080 by default. HOSTS lists the names that people call it by, separated by commas, such as notes.example.com or a router's nas.lan or nas.fritz.box. The server refuses any other, apart from an address or a local name such as localhost.
- STET_BEHIND_PROXY=https says that a proxy in front of it handles TLS. With no proxy, as on a local network, set it to `none`. Passwords and cookies then travel unencrypted.
- DATA is the folder that it saves in, which has to be on a disk that lasts. After the first start, set DATA_THERE=1, so that it won't start empty if that disk is missing. Back it up with `out/backup --from FOLDER --to NEW_FOLDER`, and never with cp.
- ADMIN_EMAIL and ADMIN_PASSWORD add an admin. Use an address that's yours, since its mail can reset the password. If no admin can sign in, a new address adds another.
- SMTP is the mail relay's HOST:PORT, and SMTP_LOGIN is user:password@HOST if it needs a login. MAIL_FROM is the sender's address, and SITE_URL is where a mail's links lead.
