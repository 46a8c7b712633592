// The reasons for which the package refuses its input.

pub type Refusal =
  | duplicate_edition(Text)
  | unknown_edition(Text)
  | unknown_parent(edition: Text, parent: Text)
  // Each of these editions has the next as a parent, and the last has the first.
  | cycle(List<Text>)

pub Refusal is Shown {
  fn text(self) -> Text {
    match self {
      :duplicate_edition(name) => "edition \"{name}\" is declared twice"
      :unknown_edition(name) => "there is no edition \"{name}\""
      :unknown_parent(edition, parent) => "edition \"{edition}\" has an unknown parent \"{parent}\""
      :cycle(names) => "these editions descend from themselves: {names.join(", ")}"
    }
  }
}
