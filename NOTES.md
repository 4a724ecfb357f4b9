# Notes

## Open questions about the spec
- **Do strays carry over?** Here each evening stands on its own counts. An animal that's still away
  shows up again in the next count, and is matched by where the two herds are then.

## Rules that always hold

### Who may see and do what
- Anyone can make an account, but sees nothing of the cooperative until they're given a herd.
- A **herder** keeps one herd. They send its count, and answer for its strays. They see every
  herd's shortages and extras, where it grazed, and how to reach its herder.
- How many animals a herd has is seen only by its own herder and the coordinator. That goes for
  numbers that wait for the next evening too.
- Only a **coordinator** changes the herds, their expected numbers, the pastures and which of them
  adjoin. They can enter a count for any herd, as when it comes by radio, and it says who did.
- An **admin** is a coordinator who also gives out roles.

### Counts
- Nobody but a herd's herder or a coordinator sends, corrects or withdraws its count.
- A herd that hasn't reported is never shown as complete, or as short. Retiring it doesn't take it
  off the open evening.
- A herd has one set of expected numbers for an evening. Its count sheet shows them, and any count
  for that evening is compared with them, be it late, corrected or resent.
- Numbers that begin with the next evening never change how the open evening comes out.
- An evening runs from 3 pm in Peru to 3 pm the next day. It takes no count after that, even one
  that was typed earlier and found no signal.
- Once an evening has closed, its counts, its herds and its map never change.

### Matching
- An extra animal is offered against only one shortage, and a missing animal is offered only one
  extra.
- The two are of the same color, and on the same pasture or adjoining ones.
- No animal is left missing while a matching extra nearby is offered to nobody, unless someone has
  ruled that pair out.
- A loss is never called unexplained while a neighbor hasn't reported. A silent herd is looked for
  at its home and where it was last counted, so one that reports from elsewhere can still clear up
  a loss that was called unexplained.
- A suggestion is worked out afresh with each count, so it can move until a herder confirms it.
- Every missing animal is in exactly one place: returned, half confirmed, suggested, waiting for a
  neighbor, or unexplained.

### Returns
- A stray counts as returned only when both herders have confirmed it, and they're two people.
- A return is begun only between herds that grazed on the same pasture or adjoining ones. A
  herd's pasture can be corrected after that, and the return stands.
- Nobody confirms for a herder who has no account. The stray isn't shown as returned until they
  have one, are given the herd and confirm.
- Nobody confirms for a herd that they don't keep, not even the coordinator, or answers for a closed
  evening on which someone else kept it.
- A coordinator or an admin confirms for a herd, first or second, only if it was hers when that
  return's evening opened and still is. That goes for a herd that nobody kept, too. So taking a herd
  after an evening has opened never lets her confirm that evening's returns.
- A return that both have confirmed is never changed or removed.
- A herd never gets back more than it was short, or hands over more than it had extra.

## Other rules that a user would notice
- Whenever the coordinator changes a herd's numbers, she chooses whether they begin with the open
  evening or the next, and nothing is saved until she has. A new herd's begin at once.
- Choosing the open evening compares a count that's in afresh, and is refused if that would leave a
  return without its animals.
- Her choice is of a date. If 3 pm passes before she saves, an evening that has closed is refused,
  and the one that has opened is taken as the open evening.
- A herd has at most one set of numbers waiting. Its form shows them beside those in force, and the
  table of herds shows those in force and says that others wait. Any new numbers replace them,
  whichever evening she chooses, and saving another detail leaves them waiting.
- The app explains as many missing animals as it can. Where extras are scarce, they go first to
  herds that have no silent neighbor left to hope for, then to the same pasture, then to a shortage
  of the same size.
- Either herder can confirm first, and for fewer animals than were suggested. Those animals are then
  offered to nobody else. Until the second confirms, either herder or a coordinator can call it off.
- A return is begun only while its evening is open, but can be confirmed or called off later. If
  the awaited herder's herd goes to someone else after that evening, it can only be called off.
- A coordinator who can't confirm for her herd is told why in place of the button, and isn't
  reminded of the return on later evenings. She can still call it off, or rule a suggestion out. An
  ordinary herder who's given a herd can confirm at once.
- A count can't be corrected or withdrawn in a way that leaves a return without its animals.
- Either herder or a coordinator can rule out a suggestion for the evening, or undo that. The extras
  then go to the next shortage. It's undone by itself if the finder's count comes to show more
  extras of that color, or is withdrawn and sent again.
- A herd is retired and never deleted. Its herder loses access at once, and the coordinator can
  enter its count until that evening closes.
- A pasture can be removed only if it's no herd's home, and nobody has been counted on it this
  evening.
- A herder chooses whether to give a phone number. It shows only on the open evening, for as long as
  the herd is in their name, even if their account is disabled.
- No two herds, and no two pastures, have the same name.
- On a phone or a narrow window, both maps start with their names at 12 pixels or more, and pan.
  They start at the chosen pasture, or where the viewer's own herd is, or else at the first.
- The Pastures screen lists every pasture by name, with those that it adjoins, and opens it from
  there.
