fn worded(refusal: Refusal) -> Text { "{refusal}" }

test worded {
  :duplicate_edition("a")                        => `edition "a" is declared twice`
  :unknown_edition("a")                          => `there is no edition "a"`
  :unknown_parent("a", "b")                      => `edition "a" has an unknown parent "b"`
  :cycle(["a", "b"])                             => "these editions descend from themselves: a, b"
  :duplicate_notice("n")                         => `notice "n" is declared twice`
  :unknown_notice("n")                           => `there is no notice "n"`
  :bad_notice("n", :unknown_edition("a"))        => `notice "n" names an unknown edition "a"`
  :bad_notice("n", :never_introduced)            => `notice "n" doesn't say where it was introduced`
  :bad_notice("n", :nothing_to_carry("a", "b"))  => `notice "n" is carried to "a" from "b", where it doesn't apply`
  :duplicate_workaround("n", "w")                => `notice "n" has two workarounds "w"`
  :unknown_workaround("n", "w")                  => `notice "n" has no workaround "w"`
  :bad_workaround("n", "w", :contradiction("a")) => `workaround "w" of notice "n" both begins and ends at "a"`
}
