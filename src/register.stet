// What the coordinator keeps: the cooperative's pastures.
import unicode

// A form shows the message that follows each `where`.
pub type Name = Text
  where not it.is_blank() and it.char_count() <= 40, "Enter a name of up to 40 characters."

pub data Pasture { name: Name }

pub data Register {
  pastures: Map<Text, Pasture> = Map(),  // by id
}

pub fn is_same_name(first: Str, second: Str) -> Bool {
  unicode.name_key(first) == unicode.name_key(second)
}
