# Notes

README.md says what an evening, a suggestion, a return and a ruling are. The *owner* is the herd
that's short, and the *finder* the one with the extras. A herd is *silent* until it reports. An
*earlier return* is one that lacked a confirmation when the evening opened.

## Rules that always hold

### Who may see and do what
- Anyone can make an account, but sees nothing of the cooperative until they're given a herd.
- A **herder** keeps one herd, sends its count and answers for its strays. They see every herd's
  shortages and extras, where it grazed, and how to reach its herder.
- A herd's size, in force or waiting, is seen only by its herder and the coordinators.
- Only a **coordinator** changes the herds, their expected numbers, the pastures and their borders.
  Only she or its herder sends, corrects or withdraws a herd's count, and it says who did.
- An **admin** is a coordinator who also gives out roles, and can demote or disable another admin.

### Counts
- An evening closes at 3 pm in Peru, and takes no count after that, even one that was typed earlier.
- A closed evening's counts, herds and map never change. No later count, confirmation or release
  changes what it suggested or ruled out.
- A silent herd is never shown as complete or as short, and retiring it doesn't take it off the open
  evening. A herd is never deleted.
- A herd has one set of expected numbers for an evening. Its count sheet shows them, every count is
  compared with them, and numbers that begin with the next evening have no bearing on it.
- A note names whoever last changed its words, whatever happens to the numbers or the herd.
- No two herds, and no two pastures, have the same name.

### Matching
- Every missing animal is in exactly one place on the board: returned, half confirmed, in an earlier
  return, suggested, waiting for a neighbor, or unexplained. So is every extra, and one that a
  return holds is offered to nobody else.
- A suggestion is of one color, between herds that were on the same pasture or adjoining ones when
  it was first matched. If they've moved apart, it's only for strays that every count since has
  shown.
- No animal is left missing while a matching extra nearby is offered to nobody, unless that pair is
  ruled out.
- No new match goes to one herd while a likelier one could have that extra and is left short. The
  likelier herd is one with no silent herd left to hope for, then one on the same pasture, then one
  whose shortage is the same size.
- A loss is never called unexplained while a silent herd lives or was last counted nearby, or was
  suggested as its finder. One that reports from elsewhere can still clear it up.

### Carrying over
- What an evening opened with never changes.
- A suggestion that stands at the close carries over. It's kept while either herd is silent, and
  suggested again once both report.
- An earlier return holds its animals all evening, even if a herd is silent or it's then confirmed.
  If it's called off, they become a carried suggestion.
- Whatever carries over shrinks to what the counts that stand still show, and doesn't grow back on a
  later evening. Nothing carries for a retired herd after its last evening.
- An evening's own returns take their animals first, then earlier returns, then carried suggestions,
  then new matches. Older goes before newer, and ties go by the owner's herd's name and then the
  finder's.
- A return uses up only the carried strays that were on offer when it was begun or added to.

### Returns
- A stray counts as returned only when both herders, who are two people, have confirmed it. It's
  counted on the evening when its return began, and that return is never changed or removed.
- Only a herd's own herder confirms for it, so a herd with no account has to wait for one.
- For a closed evening, a herder answers only if they were the last to keep the herd during it, or
  nobody kept it at any time. A retired herd is kept by nobody.
- A coordinator or an admin confirms only for a herd that was already hers when that return's
  evening opened.
- A confirmation is of one number. Whoever corrects it confirms the new one, so they have to be
  someone who may, and the other herder is asked again.
- A return is begun or corrected only while its evening is open. It's begun or added to only between
  herds that grazed near each other, or whose strays carried over, and it stands if a pasture is
  then corrected.
- A correction never changes a return's herds, color or first match, any count, or another of that
  evening's returns. One that's refused changes nothing.
- A herd never gets back more than it was short, or hands over more than it had extra. Changing or
  withdrawing a count, or its expected numbers, is refused if it would break that.

## Other rules that a user would notice

### Herds and pastures
- To change a herd's numbers, the coordinator has to choose whether they begin with the open
  evening, which compares its count afresh, or with the next. A new herd's begin at once.
- Her choice is of a date. If 3 pm passes before she saves, the evening that has closed is refused,
  and the one that has opened is taken as the open evening.
- A herd has at most one set of numbers waiting. Any new numbers replace them, and saving another
  detail doesn't. Its form shows both sets, and the table of herds says that some wait.
- A retired herd's herder loses access at once. The coordinator can enter its count until that
  evening closes.
- A pasture can be removed only if it's no herd's home, and nobody was counted on it this evening.
- The Pastures screen also lists every pasture by name, with those that it adjoins, and opens it
  from there.
- In a narrow window, both maps start with their names at 12 pixels or more, and pan. They start at
  the chosen pasture, or at the viewer's herd, or else at the first.
- A phone number is optional. It shows only on the open evening, while the herd is in that person's
  name, even if their account is disabled.

### Suggestions
- Suggestions are worked out afresh with each count, so one can move until a herder confirms it.
- A pair of herds has one suggestion for a color. New matches join it, and carry over as if they
  were as old. Its card gives the evening of its first match and the pastures' names at that time,
  and says which count each note came with.
- A suggestion that's kept through silence shrinks to what the herd that did report has left at its
  turn. It reserves no extras, so they can be suggested for a neighbor until its owner reports.

### Returns
- Either herder can confirm first, and for fewer animals than were suggested. Until the second does,
  which may be evenings later, either of them or a coordinator can call it off.
- An unfinished return can be corrected to a whole number from 1 up to its own plus what's still
  suggested for that pair and color. Anything else is refused with that range, and the same number
  changes and confirms nothing.
- A return takes its suggestion's carried strays first, when it's begun or added to. Animals that
  are taken off are matched again. Carried ones come off last if it began with any, and otherwise
  first.
- If 3 pm passes while a correction is being typed, a screen that moves on to the new evening drops
  it and says so.
- An earlier return keeps its own number, and is listed for as long as it holds any animals. While
  its owner is silent, it isn't in the figures.
- If an earlier return is called off, the evening when it began is matched afresh. The closed
  evenings since go on listing what it held, and say that it was called off later.
- A coordinator who can't confirm for her herd is told why, and is neither reminded of the return
  nor offered the correction.

### Rulings
- Either herder or a coordinator can rule out a suggestion, or undo that, on the open evening. The
  extras then go to the next shortage. A ruling is listed only while both herds have reported.
- On its own evening, a ruling ends for good if the finder's count comes to show more extras of that
  color, or is withdrawn and sent again.
- After that, it lasts until he counts no extras of that color, or more than he was last left with.
  Correcting that count restores it.
- What a herd was *last left with* is its last count, less the part of it that was in returns that
  both herders have since confirmed. For a ruling, animals that such a return still holds on this
  evening don't come off, since they aren't new.

### The board
- Every shortage and extra says since which evening the herd has been short, or over, in that color.
  That ends when an evening closes with a count that shows none, or with all of them returned.
  Unexplained losses are listed longest first.
- A silent herd's page and its line on the board say what it was last left with, and that count's
  date. That's in none of the figures.
- A silent herder is told whom their count could help. They're told that animals are missing near
  them only if the loss is on or beside their home, or where they were last counted.
- While some herds are silent and none is short, the board says that no count so far is short, and
  not that nothing is missing.

### Data from old releases
src/upgrade.stet says how the releases are numbered.
- Evenings from before release 4 have no dates. The first one after them opens with the last one's
  suggestions and rulings, and with the unfinished returns and the dates that all their counts still
  bear out.
- Evenings that closed before release 6 may pass over a likelier herd.
- A return that was begun from a carried suggestion before release 6 counts as all carried strays,
  and a note from then names nobody until it's changed.
- If a herd was left with nobody on an evening before release 6, its last keeper is the herder who
  sent its count, or else whoever had it at the opening, or else whoever's name it was retired in.
