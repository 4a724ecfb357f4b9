// The name and the phone number that a person's neighbors see.
import calls { Edit }
import server/backend { Tx, User }
import server/private_rows { Private }
import ./access
import ./state { Phone, State, UserName }

pub data Profile { name: UserName, phone: Phone = "" }

export query mine(user: User, db: State) -> Profile { profile_of(db, user) }

export mutation update(user: User, edit db: State, edit tx: Tx, change: Edit<Profile>) -> Profile {
  profile = change.over(profile_of(db, user))
  db.names.put(tx.user_id, profile.name)
  db.phones.put(tx.user_id, Private(tx.user_id, profile.phone))
  profile
}

fn profile_of(db: State, user: User) -> Profile {
  name = db.names.get(user.id) else panic("every account is given a name")
  Profile { name, phone: access.own_phone(db, user) }
}
