// Keeps what's been worked out from each of a log's dictionaries, so that it's done only once
// however often the log returns to one.
import ./dictionaries { Dictionary }

// `dictionary` is optional, as a snapshot's is. Dictionary's comment says why that matters to
// speed.
pub data Entry<T: Owned> { dictionary: Frozen<Dictionary>?, value: T }

// An entry is found by its dictionary's name, which is quick at any size. The empty name stands for
// no dictionary, and is free because fields.read_name refuses it.
pub type PerDictionary<T: Owned> { pub readonly entries: Map<Text, Entry<T>> = Map() }

pub fn PerDictionary.new() -> PerDictionary<T> { PerDictionary {} }

// Calls `make` only the first time that it's given this dictionary.
pub fn PerDictionary.get_or_make(
  edit self,
  dictionary: Frozen<Dictionary>?,
  make: fn() -> T,
) -> edit T {
  name = dictionary?.name else ""
  edit entry = @entries.get_or_insert_by(name, () => Entry { dictionary, value: make() })

  // The reader refuses a log that gives one name two meanings.
  if entry.dictionary != dictionary { panic("a dictionary's name is unique in a log") }
  entry.value
}
