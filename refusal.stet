// The reasons for which the package refuses its input.

pub type Refusal =
  | duplicate_edition(Text)
  | unknown_edition(Text)
  | unknown_parent(edition: Text, parent: Text)
  // Each of these editions has the next as a parent, and the last has the first.
  | cycle(List<Text>)
  | duplicate_notice(Text)
  | unknown_notice(Text)
  | bad_notice(notice: Text, fault: Fault)
  | duplicate_workaround(notice: Text, workaround: Text)
  | unknown_workaround(notice: Text, workaround: Text)
  | bad_workaround(notice: Text, workaround: Text, fault: Fault)

// What's wrong with a list of marks. Going on with any of these could call an edition clear when
// it isn't.
pub type Fault =
  | unknown_edition(Text)
  | never_introduced
  // The edition is marked both as having the problem and as fixing it.
  | contradiction(Text)
  // The problem was carried over from another edition that doesn't have it under any policy, or
  // would only have it by copies that go round in a circle.
  | nothing_to_carry(to: Text, from: Text)
  // This edition's fix has no mark above it and an `introduced` mark below it, as when the two
  // were swapped.
  | fixed_before_introduced(Text)
  // A carry-over names this edition twice.
  | own_source(Text)

pub Refusal is Shown {
  fn text(self) -> Text {
    match self {
      :duplicate_edition(name) => "edition \"{name}\" is declared twice"
      :unknown_edition(name) => "there is no edition \"{name}\""
      :unknown_parent(edition, parent) => "edition \"{edition}\" has an unknown parent \"{parent}\""
      :cycle(names) => "these editions descend from themselves: {names.join(", ")}"
      :duplicate_notice(id) => "notice \"{id}\" is declared twice"
      :unknown_notice(id) => "there is no notice \"{id}\""
      :bad_notice(id, fault) => "notice \"{id}\" {fault}"
      :duplicate_workaround(notice, id) => "notice \"{notice}\" has two workarounds \"{id}\""
      :unknown_workaround(notice, id) => "notice \"{notice}\" has no workaround \"{id}\""
      :bad_workaround(notice, id, fault) => "workaround \"{id}\" of notice \"{notice}\" {fault}"
    }
  }
}

pub Fault is Shown {
  fn text(self) -> Text {
    match self {
      :unknown_edition(name) => "names an unknown edition \"{name}\""
      :never_introduced => "doesn't say where it was introduced"
      :contradiction(name) => "both begins and ends at \"{name}\""
      :nothing_to_carry(to, from) =>
        "is carried to \"{to}\" from \"{from}\", where it doesn't apply"
      :fixed_before_introduced(name) => "is fixed at \"{name}\" before it was introduced"
      :own_source(name) => "is carried to \"{name}\", which is given as its own source"
    }
  }
}
