# Notes

## Rules that always hold

### Who may see and do what
- Anyone can make an account, but sees nothing of the cooperative until they're given a herd.
- A **herder** keeps one herd. They send its count, and answer for its strays. They see every
  herd's shortages and extras, where it grazed, and how to reach its herder.
- How many animals a herd has is seen only by its own herder and the coordinator. That goes for
  numbers that wait for the next evening too.
- Only a **coordinator** changes the herds, their expected numbers, the pastures and which of them
  adjoin. They can enter a count for any herd, as when it comes by radio, and it says who did.
- An **admin** is a coordinator who also gives out roles.

### Counts
- Nobody but a herd's herder or a coordinator sends, corrects or withdraws its count.
- Wherever a count's note is shown, it names whoever wrote it or last changed it, and nobody else.
  Correcting the numbers or the pasture leaves that name, and so does a change of herder.
- A herd that hasn't reported is never shown as complete, or as short. Retiring it doesn't take it
  off the open evening.
- A herd has one set of expected numbers for an evening. Its count sheet shows them, and any count
  for that evening is compared with them, be it late, corrected or resent.
- Numbers that begin with the next evening never change how the open evening comes out.
- An evening runs from 3 pm in Peru to 3 pm the next day. It takes no count after that, even one
  that was typed earlier and found no signal.
- Once an evening has closed, its counts, its herds and its map never change, and no later count
  changes how it came out.

### Matching
- An extra animal is offered against only one shortage, and a missing animal is offered only one
  extra.
- The two are of the same color, and were on the same pasture or adjoining ones when they were first
  matched. Herds that grazed apart are offered only strays that were matched while they were near,
  and that every count since has still shown.
- No animal is left missing while a matching extra nearby is offered to nobody, unless someone has
  ruled that pair out.
- No new match goes to one herd while a likelier one could have that extra and is left short.
- A loss is never called unexplained while a neighbor hasn't reported. A silent herd is looked for
  at its home and where it was last counted, so one that reports from elsewhere can still clear up
  a loss that was called unexplained. Nor is it while a finder who was suggested for that color is
  silent, wherever he is.
- A suggestion is worked out afresh with each count, so it can move until a herder confirms it.
- Every missing animal is in exactly one place on an evening's board: returned, half confirmed, in
  an earlier return, suggested, waiting for a neighbor, or unexplained. So is every extra.

### Carrying over
- What an evening opened with never changes.
- A suggestion that stands when its evening closes carries over. It's suggested again once both
  herds report, and is kept while either is silent.
- A return that lacks a confirmation when an evening opens holds its animals on that evening too,
  even while a herd is silent, and even if it's then confirmed. If it's called off, they become a
  carried suggestion.
- A return uses up only the carried strays that were on offer when it was begun or added to.
- An animal that a return holds is never offered again, and each return is counted as returned only
  on the evening when it began.
- Whatever carries over shrinks to the shortage and the extras that each new count still shows, and
  doesn't grow back on a later evening. Only the count that stands decides.
- An evening's own returns take their animals first, then earlier returns, then carried suggestions,
  then new matches. Older goes before newer, and ties go by the owner's herd's name and then the
  finder's.
- Nothing carries for a retired herd after its last evening.

### Returns
- A stray counts as returned only when both herders have confirmed it, and they're two people.
- A confirmation is of one number, and never stands for another. Whoever corrects a return's number
  confirms the new one, and the other herder has yet to. So only someone who may confirm for one of
  its herds can correct it.
- A return's number changes only while its evening is open.
- A correction never changes a return's herds or color, any count, or another of that evening's
  returns. One that's refused changes nothing.
- A return is begun, or added to, only between herds that grazed on the same pasture or adjoining
  ones, or whose strays have carried over. A herd's pasture can be corrected after that, and the
  return stands.
- Nobody confirms for a herder who has no account. The stray isn't shown as returned until they
  have one, are given the herd and confirm.
- Nobody confirms for a herd that they don't keep, not even the coordinator.
- Nobody answers for a herd on a closed evening when others kept it and they didn't. Only the last
  person who kept it during that evening may, or a later herder if nobody kept it at any time. A
  retired herd is kept by nobody.
- A coordinator or an admin confirms for a herd, first or second, only if it was hers when that
  return's evening opened and still is. That goes for a herd that nobody kept, too. So taking a herd
  after an evening has opened never lets her confirm that evening's returns.
- A return that both have confirmed is never changed or removed.
- Confirming a return never changes what a closed evening suggested or ruled out.
- A herd never gets back more than it was short, or hands over more than it had extra.

## Other rules that a user would notice
- Whenever the coordinator changes a herd's numbers, she chooses whether they begin with the open
  evening or the next, and nothing is saved until she has. A new herd's begin at once.
- Choosing the open evening compares a count that's in afresh, and is refused if that would leave a
  return without its animals.
- Her choice is of a date. If 3 pm passes before she saves, an evening that has closed is refused,
  and the one that has opened is taken as the open evening.
- A herd has at most one set of numbers waiting. Its form shows them beside those in force, and the
  table of herds shows those in force and says that others wait. Any new numbers replace them,
  whichever evening she chooses, and saving another detail leaves them waiting.
- New matches explain as many of the remaining animals as they can. Where extras are scarce, the
  likelier herd is one that has no silent herd left to hope for, then one on the same pasture, then
  one whose shortage is the same size.
- A pair of herds has one suggestion for a color, with the evening and the pastures of its first
  match. New matches join it, and carry over as if they were as old. The pastures keep the names that
  they had then.
- A kept suggestion shrinks to what the herd that did report has left when its turn comes.
- A suggestion that's kept while its owner is silent doesn't reserve the finder's extras. They can
  be suggested for a neighbor, and the older suggestion goes first once its owner reports.
- Either herder can confirm first, and for fewer animals than were suggested. Those animals are then
  offered to nobody else. Until the second confirms, either herder or a coordinator can call it off.
- Until the second confirms, either herder can correct a return to a whole number from 1 up to its
  own plus what's still suggested for that pair and color. Anything else is refused, with that range.
  Saving the same number changes nothing, and confirms nothing.
- Animals that a correction adds come out of that suggestion, its carried ones first. Those that it
  takes off are matched again, as when a return is called off. It's still one return, with the same
  first match, and it carries over with its new number.
- If 3 pm passes while a correction is being typed, a screen that moves on to the new evening drops
  it and says so. Saving it from any other is refused.
- A return is begun with its suggestion's carried strays first. If it has both those and new
  matches, the carried ones come off last if it began with any, and first if it didn't.
- A return is begun only while its evening is open, but can be confirmed or called off later. If
  the awaited herder's herd goes to someone else after that evening, it can only be called off,
  unless he's given the herd back.
- An earlier return is listed for as long as it holds any animals, and keeps its own number. If it's
  called off, the evening when it began is matched afresh, and the closed evenings since go on
  listing what it held, and say that it was called off later.
- An earlier return whose owner is silent is listed but isn't in the figure, so that the figures
  still add up to what was counted short.
- A coordinator who can't confirm for her herd is told why in place of the button, and isn't
  reminded of the return on later evenings. She isn't offered the correction, but can still call it
  off, or rule a suggestion out. An ordinary herder who's given a herd can confirm at once.
- A count can't be corrected or withdrawn in a way that leaves a return without its animals.
- Either herder or a coordinator can rule out a suggestion, or undo that on the open evening. The
  extras then go to the next shortage. On the evening when it's made, a ruling is undone for good if
  the finder's count comes to show more extras of that color, or is withdrawn and sent again.
- After that evening, a ruling lasts until the finder counts no extras of that color, or more than
  he was last left with after returns. Correcting that count restores it. It's listed only while both
  herds have reported.
- What a herd is left with after returns takes off only those that both herders have confirmed. That
  goes for how long a ruling lasts, and for what a silent herd was last left with.
- For a ruling, a return comes off as soon as both have confirmed it, be that before this evening's
  counts or after. Only the part of the finder's last count that was in the return comes off.
  Animals that it still holds on this evening don't, since those aren't new.
- Every shortage and extra says since which evening the herd has been short, or over, in that color.
  The run ends if an evening closes with a count that shows none, or with all of them returned.
  Unexplained losses are listed longest first.
- A silent herd's page and its line on the board say what it was last left short or over, with the
  date of that count. That's in none of the figures.
- A silent herder is told whom their count could help. They're told that animals are missing near
  them only of a loss on or beside their home pasture, or the one where they were last counted.
- While some herds are silent and none that has reported is short, the board says that no count so
  far is short. It doesn't say that nothing is missing.
- Evenings that closed before strays carried over read as they did, with no dates. The first evening
  after them opens with the last one's suggestions and rulings, and with the unfinished returns and
  the runs that all of their counts still show.
- An evening that closed under an earlier release keeps its suggestions and rulings, even where a
  likelier herd was passed over, and what it left carries over as usual.
- A return that an earlier release began from a carried suggestion counts as all carried strays.
- A note that an earlier release saved names nobody until it's changed, since its sender may have
  corrected only the numbers.
- On a suggestion's card, each note says which herd's count it came with.
- Earlier releases didn't save who kept a herd until it was left with nobody. For their evenings,
  it's the herder who sent its count, or else whoever had it as the evening opened, or else
  whoever's name it was retired in.
- A herd is retired and never deleted. Its herder loses access at once, and the coordinator can
  enter its count until that evening closes.
- A pasture can be removed only if it's no herd's home, and nobody has been counted on it this
  evening.
- A herder chooses whether to give a phone number. It shows only on the open evening, for as long as
  the herd is in their name, even if their account is disabled.
- No two herds, and no two pastures, have the same name.
- On a phone or a narrow window, both maps start with their names at 12 pixels or more, and pan.
  They start at the chosen pasture, or where the viewer's own herd is, or else at the first.
- The Pastures screen lists every pasture by name, with those that it adjoins, and opens it from
  there.
