// Many switches write their own port as Te1/0/8, and a neighbor's as TenGigabitEthernet1/1/1. One
// cable would become two one-sided links if a port's long and short names weren't taken for one.

pub table Kind | long: Str              | short: Str {
  fast         | "FastEthernet"         | "Fa"
  gigabit      | "GigabitEthernet"      | "Gi"
  ten          | "TenGigabitEthernet"   | "Te"
  twenty_five  | "TwentyFiveGigE"       | "Twe"
  forty        | "FortyGigabitEthernet" | "Fo"
  hundred      | "HundredGigE"          | "Hu"
  plain        | "Ethernet"             | "Eth"
}

// Whether the name begins with this word, and has a digit straight after.
pub spec fn begins_with(name: [u8], word: [u8]) -> Bool {
  name.size > word.size and name[..word.size] == word and '0' <= name[word.size] <= '9'
}

// Whether these are one port's long name and its short one.
pub spec fn is_long_for(long: [u8], short: [u8]) -> Bool {
  any kind: Kind {
    begins_with(long, kind.long.bytes) and short == kind.short.bytes + long[kind.long.size..]
  }
}

pub spec fn is_long(name: [u8]) -> Bool {
  any kind: Kind { begins_with(name, kind.long.bytes) }
}

// Returns a long name's short one, and any other name as it is.
pub fn shortened(name: Str) -> Text {
  claim if is_long(name.bytes) { is_long_for(name.bytes, result.bytes) } else { result == name }
  claim not is_long(result.bytes)

  for kind in Kind.all {
    if number_after(name, kind.long) is some(number) { return kind.short + number }
  }

  copy name
}

// A name that has a long spelling and a short one, as its kind and what follows the word.
pub data Parts { kind: Kind, number: Text }

pub fn Parts.long(self) -> Text { @kind.long + @number }
pub fn Parts.short(self) -> Text { @kind.short + @number }

// Reads a name in either spelling. Returns none if it has only one.
pub fn parts_of(name: Str) -> Parts? {
  claim if result is some(parts) {
    is_long_for(parts.long().bytes, parts.short().bytes)
      and (name == parts.long() or name == parts.short())
  }

  claim (result is none) == every kind: Kind {
    not begins_with(name.bytes, kind.long.bytes) and not begins_with(name.bytes, kind.short.bytes)
  }

  for kind in Kind.all {
    if (number_after(name, kind.long) else number_after(name, kind.short)) is some(number) {
      return Parts { kind, number }
    }
  }

  none
}

// Returns the rest of the name, if that starts with a digit.
fn number_after(name: Str, word: Str) -> Str? {
  rest = try name.strip_prefix(word)
  if (try rest.get(0)).is_digit() { rest } else { none }
}

// A port's long and short names come out the same, and no other two names do.
pub proof fn only_spellings_meet(one: Str, other: Str) {
  claim (shortened(one) == shortened(other))
    == (one == other or is_long_for(one.bytes, other.bytes) or is_long_for(other.bytes, one.bytes))
}
