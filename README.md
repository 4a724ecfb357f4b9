# Three Short, Three Over

An alpaca cooperative's evening count. Each herder sends their count by fleece color, with the pasture that they grazed. The app sets one herd's missing animals against a neighbor's extras, says who should talk to whom, and keeps unexplained losses apart from those that wait on a silent neighbor. A stray counts as returned once both herders confirm it. Until then either can correct the number on that evening, and the other is asked about the new one. Suggestions, unfinished returns and rulings carry over to the evenings that follow, and each shortage says how long it has lasted. The page is made for phones, in English and Spanish.

Counts can't tell old strays from new, so a shortage that goes on is taken to be the same animals. If three come home unrecorded and three others wander off before the next count, the app sees no change.

NOTES.md has who may do what, the rules, and the questions that are still open.

## Starting it

    ADMIN_EMAIL=you@example.com ADMIN_PASSWORD=a-long-password stet run --watch

Open http://127.0.0.1:8081 and sign in. Add the pastures and say which adjoin, invite the herders under People, and give each a herd under Herds. People can also join by themselves, and see nothing until they're given a herd. `stet run` prints the mail that it would send. The server starts with no settings too, but then nobody is in charge.

Admins give roles, and can demote or disable each other. A coordinator can't confirm for a herd that she took after the evening opened, but she's still trusted to give each herd to its real herder. The app can't tell if she gives one to a friend, to a second account of her own, or to herself ahead of the evening.

    stet prove            # proves the claims
    stet test --scripts   # runs the tests, which need Node 22.15 or later, and Chromium

## What's proved

The proofs are about the server, and take the word of Stet's store and sign-in for what they do. How the page draws a reply is only tested. "The evening opened with" means the suggestions, unfinished returns and rulings that earlier evenings left for it.

Of the board that the server sends, for any evening (src/promises.stet):
- Each animal that a herd was counted short is listed once: as being returned, in an earlier return, suggested, waiting or unexplained. Each extra is listed once too, so it's offered against only one shortage, and not again once it's being returned.
- A suggestion is between a herd that reported too few of a color and one that reported too many, and hasn't been ruled out. They grazed on the same pasture or adjoining ones, or else it's for no more than their carried strays.
- No loss is listed beside a nearby extra that could be suggested and is offered to nobody.
- A pair's carried strays are all suggested once both herds report, unless they're ruled out or one herd has nothing left unmatched.
- An earlier return that hasn't been called off holds no more animals than the evening opened with. It holds fewer only if one of its herds has reported and has none of that color left to be offered.
- A herd with no count is listed as not having reported, unless it retired before that evening, and is never counted among those that have.
- A loss is called waiting if a silent herd lives or last grazed nearby, or is the finder of its carried strays. Otherwise it's unexplained.
- A return is counted as returned only when it has both confirmations, and only on the evening when it began.
- The figures agree with the lists, and add up to the animals that were counted short.
- The board uses the herds and the borders as that evening had them. An evening runs from 3 pm to 3 pm in Peru.

A pair's carried strays are those that the evening opened with as a suggestion, or in a return that's now called off, less those that have gone into the evening's own returns. A pair is ruled out by a ruling of that evening, or by an earlier one if its finder is silent or has extras and none that are new. How many of his extras a confirmed return has taken home is only tested.

"Listed once" and "add up" suppose that no herd got back more than it was short or handed over more than it had extra, which is checked on every save. These are only tested: reading one color's number out of a count, finding where a silent herd last grazed, naming the herds that a loss waits on, what an earlier return's card says, and the figures in History.

Of the new matches (src/matching.stet):
- No extra is matched with one herd while a likelier one could have it and is left short. That leaves out evenings that closed under an earlier release, and telling which those are is only tested.

Of what a closed evening leaves for the next (src/opening.stet):
- A suggestion carries over for no more animals than the closed evening's counts showed. Its herds were near on that evening, or else it's for no more than their carried strays.
- A return that began on that evening and lacks a confirmation holds all its animals, unless one of its herds has retired. Telling whether one has is only tested.

That each evening does open with what the one before left is only tested. So is that every standing suggestion is left for it, along with older returns, rulings and dates.

Of every change to what's saved, including any that's added later (src/rules.stet):
- Only the account that keeps a herd confirms a return for it. For a closed evening, it also has to be the last that kept the herd during it, if any did. The same goes for a herder who calls one off.
- Whoever kept a herd until it was left with nobody, or retired, is saved with that evening. Working that out for an earlier release's evenings is only tested.
- A coordinator or an admin confirms or corrects only for a herd that was already hers when that return's evening opened.
- A return begins, or grows, only between herds that were counted near each other, or whose strays the evening opened with. It keeps its herds, color and first match, and never changes once both have confirmed.
- When a return is begun or added to, it uses up no more carried strays than are on offer then.
- The second confirmation of an earlier return is saved with the open evening, and never with a closed one.
- A return's number changes only while its evening is open, and only by one of its two herders. It then has that herder's confirmation and no other, so nobody's confirmation stands for a number that they didn't give.
- Only its herder or a coordinator changes a herd's count, rules out one of its suggestions or undoes that, and only for the open evening. None of those is saved in someone else's name, though a count keeps its sender when it's compared with new numbers.
- A note is saved in the name of whoever last changed its words, and keeps that name until they change again.
- Only its herder or a coordinator keeps a herd to its old numbers while new ones wait, and only for the open evening.
- When a herd's count comes to show more extras of a color, that evening's rulings on those extras are undone.
- What an evening opened with never changes once it's saved. An earlier return is marked as called off only when it really is.
- A count belongs to one of the cooperative's herds. A herd is never deleted, or taken off an evening that waits for it.
- Only a coordinator changes the herds and the pastures, and never for an evening that has closed.

A server that refused everything would keep these too, and the two lists below. That a valid request is accepted is only tested. So is that it saves what was typed, apart from a return's corrected number.

Of correcting a return's number (src/returns.stet):
- A correction that's refused changes nothing, and nor does saving the same number.
- One that's accepted gives the return the number that was typed. It keeps its herds and color, and still lacks a confirmation. No count changes, nor any other return.
- Animals are added only for a pair that the board may suggest. If they grazed apart, it's no more than their carried strays.

That the range is from 1 up to the return's own number plus what's suggested, and that a refusal gives it, are only tested.

Of a herd's expected numbers (src/counts.stet and src/herds.stet):
- Sending, correcting or withdrawing its count leaves its numbers for that evening as they were, and a count's shortages and extras are its differences from those.
- When the coordinator saves the herd and chooses the open evening, the numbers in the server's reply take effect at once, and a count that's in is compared with them.
- When she saves it without choosing the open evening, its numbers for that evening stay as they were, and so does every count, return and ruling.

These cover only today's ways of sending a count, withdrawing it and saving a herd. That the sheet and the herd's form show those numbers, that nothing is saved until she chooses, that the other herds keep theirs, and that waiting numbers do begin with the next evening are only tested.

Of who sees what (src/access.stet, src/privacy.stet and src/main.stet):
- Every herder and coordinator is sent the board and the history. Someone who is neither learns nothing from those or from the count sheets, even by how they're refused.
- The function that gives out a herd's numbers, waiting or in force, refuses anyone but its herder or a coordinator. The board and the history never call it, and a herder who asks for another's sheet learns nothing from the refusal.
- Nothing else can open those numbers, apart from the two functions that look up phone numbers. That those two leave them alone isn't proved.

These don't cover the replies to changes, the screens for staff, or how long a reply takes.

## What's checked on every save
- A return's two confirmations come from two accounts.
- A herd never gets back more than it was short, or hands over more than it had extra.
- A person keeps one herd, and a herd's expected numbers are filed under that herd.
- Every home pasture, border and count names a pasture that exists.
- No two herds, and no two pastures, have the same name.

## What's only tested
- The matching accounts for as many animals as can be, which is compared with a search of every way. Which of two finders a shortage is matched with is tested by examples.
- Where a silent herd last grazed, which is compared with a plain model over several evenings.
- Sending, withdrawing, confirming, correcting a return, calling off and changing a herd's numbers, which are compared with a plain model through the real server (src/model.tests).
- Who goes first among the strays that carry over, which of them a return begins with and a correction adds or takes off, when and where they were first matched, how long a ruling lasts, how long a herd has been short or over, and what a silent one was left with. These, and that later counts and confirmations leave a closed evening's suggestions and rulings alone, are compared with a plain model over several evenings (src/carry_model.tests).
- That a herd's last keeper is reminded of its returns and may answer them, and that each note is shown with its writer's name. Both are compared with plain models (src/keepers.tests and src/notes.tests).
- That evenings from earlier releases keep their figures and matches, what the first one since opens with, and what src/upgrade.stet fills in.
- Which evenings the history lists.
- No reply to a query or a mutation tells someone with no herd anything of the cooperative, or a herder the size of another's herd or the numbers that wait for it. Each test changes one secret and compares the replies.
- Everything on the page, with lost replies, stale screens, two herders pressing at once, restarts and the 3 pm close. The size of the maps' names on a phone, and the Count column's dates in a wide window, are measured in Chromium.

With 100 herds and a year of evenings, measured by hand, the board took under 0.1 s and the history under 0.5 s, even with every herd off in every color. With each off by thousands, the board took about 0.2 s. On an evening of the first kind, a correction took under 0.02 s.

The Spanish hasn't been read by a native speaker, and the mail is in English.

## Reading the code
Start with src/state.stet and src/rules.stet for what's saved, and src/access.stet for who may do what. An evening goes from evening.stet through carry.stet, reckoning.stet and matching.stet to board.stet. opening.stet and runs.stet work out what it leaves for the next, and upgrade.stet fills in once what earlier releases didn't save. promises.stet says what's claimed of the result, and src/proofs/ has the lemmas. The other files in src/ are what the screens in site/src/ call. src/helpers/fixture.tests has the cooperative that the scenes are played in. After changing any wording, `stet build` lists what site/catalogs/es.json lacks.

The page uses Stet's look, data tables, zoomable, dialog, toasts, MultiSelect, avatars and icons. It leaves extra/sortable, since a pasture is moved to a spot on a map and not into an order, and widgets/tabs, since a herder should see all the kinds of finding at once. The pastures are a list and not a data table, since each row is one button.

## Putting it online
Stet's pages are experimental.

The first start on data from before strays carried over goes through its evenings once, which took 3 to 17 s for a year of 100 herds. Take a backup first, since the earlier release won't start on the data after that. Take one before each later release too, since so far every one has saved something that those before it refuse.

For a hosting service, run `stet release --verify --target x86_64-linux-gnu` and then `stet deploy docker`, which adds a Dockerfile and out/backup. Ship everything in out/, and give it these settings. `stet doc DEPLOY BACKUPS` has the rest.
- HOST=0.0.0.0 serves other machines, and PORT is 8080 by default. HOSTS lists the names that people call it by, separated by commas, such as notes.example.com or a router's nas.lan or nas.fritz.box. The server refuses any other, apart from an address or a local name such as localhost.
- STET_BEHIND_PROXY=https says that a proxy in front of it handles TLS. With no proxy, as on a local network, set it to `none`. Passwords and cookies then travel unencrypted.
- DATA is the folder that it saves in, which has to be on a disk that lasts. After the first start, set DATA_THERE=1, so that it won't start empty if that disk is missing. Back it up with `out/backup --from FOLDER --to NEW_FOLDER`, and never with cp.
- ADMIN_EMAIL and ADMIN_PASSWORD add an admin. Use an address that's yours, since its mail can reset the password. If no admin can sign in, a new address adds another.
- SMTP is the mail relay's HOST:PORT, and SMTP_LOGIN is user:password@HOST if it needs a login. MAIL_FROM is the sender's address, and SITE_URL is where a mail's links lead.
