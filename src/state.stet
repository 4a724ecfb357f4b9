// What the server saves. Rows are held in memory, and each change is synced to a log on disk before
// the reply is sent. A field that old releases didn't save is optional, and upgrade.stet says
// what's done without it.
//
// lookups.stet reads the tables, and rule_list.stet lists the rules that every change has to
// follow.
part lookups, rule_list, rules

import time { Date }
import server/members
import server/private_rows { Private }
import server/saved_state { Tx }
import server/store
import ../share/fleece { Color, Differences, Heads, Tally }
import ./calendar { open_evening }
import ./carried_in_return
import ./carry { FirstMatch }
import ./evening
import ./matching { Animals, Pairing }
import ./opening { Opening }
import ./promises
import ./register { Register, are_near }
import ./roles { Role }

// ## The rows

// A form shows the message that follows each `where`.
pub type UserName = Text
  where not it.is_blank() and it.char_count() <= 100, "Enter a name of up to 100 characters."

pub type Phone = Text
  where it.size <= 20 and it.bytes.all(byte => byte.is_digit() or byte is ' ' | '+' | '-'),
    "Enter a phone number in digits, or leave it blank."

pub type Note = Text where it.char_count() <= 200, "Keep the note to 200 characters."

// A herd's count for one evening. It keeps its own differences, so it doesn't change with the
// register, and so the neighbors can be told of them without learning the herd's size.
pub data Count {
  pasture_id: Text,
  counted: Private<Tally>,  // Its owner is the herd's id.
  differences: Differences,
  note: Note,
  sender_id: Text,
  sent_at: Moment,
  note_writer_id: Text? = none,  // who last changed the note, from release 6 on
}

pub data CountIndexes { herd: store.Index<Text> }

pub CountIndexes is store.Indexes<(Date, Text), Count> {
  fn add_keys(edit self, key: (Date, Text), _count: Count) { @herd.add(key.1) }
}

// The numbers that an evening keeps for a herd, while newer ones wait in the register.
pub data HeldNumbers { expected: Private<Tally> }  // Its owner is the herd's id.

// The herd that was short, and the herd that had its animals.
pub type Side = owner | finder

// Strays that one herder, or both, say have gone home. Each word is the id of whoever gave it, so
// the `where` means that someone has, and that two words are two people's.
pub data Return {
  pairing: Pairing,
  animals: Animals,
  owner_word: Text?,
  finder_word: Text?,
  first_match: FirstMatch? = none,  // which every return has from release 4 on
  // How many came out of a carried suggestion, which every return has from release 6 on. Read it
  // with `carried_in_return.of`.
  carried: Heads? = none,
} where owner_word != finder_word

pub type Standing = returned | awaiting(Side)

// The one place that decides whether strays count as returned.
pub fn Return.standing(self) -> Standing {
  claim (result is :returned) == promises.both_have_confirmed(self)
  claim if result is :awaiting(side) { @word_of(side) is none }

  if @owner_word is none { return :awaiting(:owner) }
  if @finder_word is none { :awaiting(:finder) } else { :returned }
}

pub fn Return.is_complete(self) -> Bool {
  claim result == promises.both_have_confirmed(self)

  @standing() is :returned
}

pub fn Return.word_of(self, side: Side) -> Text? {
  if side is :owner { @owner_word } else { @finder_word }
}

pub data ReturnIndexes { lacks_word_of: store.Index<Text> }

pub ReturnIndexes is store.Indexes<(Date, Text), Return> {
  fn add_keys(edit self, _key: (Date, Text), saved: Return) {
    if saved.owner_word is none { @lacks_word_of.add(saved.pairing.owner_id) }
    if saved.finder_word is none { @lacks_word_of.add(saved.pairing.finder_id) }
  }
}

// Someone has looked, and says that the finder's extras aren't the owner's animals.
pub data Ruling { pairing: Pairing, by_id: Text }

// Someone has undone the ruling that this pair came into the evening with.
pub data Undoing { pairing: Pairing, by_id: Text }

// A return from a closed evening was called off. Its own row is gone.
pub data CallOff { begun_on: Date }

// A return from a closed evening got its second confirmation.
pub data Completion { begun_on: Date }

// ## The tables

pub type State {
  // By user id. Show these to others, and not email addresses.
  pub names: store.Table<Text, UserName> = store.Table(),
  pub phones: store.Table<Text, Private<Phone>> = store.Table(),

  // The register as it was left on each evening that it changed, so that an earlier evening is
  // always shown with the herds and the map that it had.
  pub registers: store.Table<Date, Register> = store.Table(),

  // By evening and herd, the id of whoever kept it until it was left with nobody on that evening.
  // Read it with `last_keeper`.
  pub former_keepers: store.Table<(Date, Text), Text> = store.Table(),

  // By evening and herd. A herd that has no row here is silent.
  pub counts: store.Table<(Date, Text), Count, store.InMemory, CountIndexes> = store.Table(),

  // By evening and herd. A silent herd that has no row here is held to the register's numbers.
  pub held_numbers: store.Table<(Date, Text), HeldNumbers> = store.Table(),

  // By evening and id.
  pub returns: store.Table<(Date, Text), Return, store.InMemory, ReturnIndexes> = store.Table(),
  pub rulings: store.Table<(Date, Text), Ruling> = store.Table(),

  // For each evening on which anything was changed.
  pub openings: store.Table<Date, Opening> = store.Table(),

  // By the evening on which it was called off, and the return's id.
  pub call_offs: store.Table<(Date, Text), CallOff> = store.Table(),

  // By the evening on which it was completed, and the return's id.
  pub completions: store.Table<(Date, Text), Completion> = store.Table(),

  // By the evening on which it was undone, and the carried ruling's id.
  pub undoings: store.Table<(Date, Text), Undoing> = store.Table(),

  // The evening on which `upgrade.run_once` ran.
  pub upgraded_on: Date? = none,
}

// Saved data fixes these two tables' old names, which nothing else uses.
pub State is store.Tables {
  rulings as "dismissals"
  undoings as "undone"
}

pub const database = saved_state.Database<State>.new()

// Users sign in with an email address that they've shown is theirs. Their session is in a cookie.
pub const store_options: saved_state.Options = saved_state.Options {
  members: members.Options {
    token_transport: :cookie,
    names: :confirmed_emails,
    // So that an admin who leaves can be removed by another. Any admin can then demote or disable
    // the rest.
    top_role: Role.admin.rank(),
  },
}
