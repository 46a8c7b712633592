import editions { Catalog, Mark, Notice, Policy }
import ./samples { family, with_leak }

fn affected(catalog: Catalog) -> List<Text> {
  catalog.editions().filter(name => catalog.verdict(name, "leak").applies())
}

test "a fix on one line leaves the others affected, whatever their numbers" {
  marks: List<Mark> = [:fixed("1.2"), :introduced("1.1")]
  expect affected(with_leak(family(), marks, :any_parent)) == ["1.1", "2.0", "2.1", "3.0", "3.1"]
  expect affected(with_leak(family(), marks, :fix_wins)) == ["1.1", "2.0", "2.1"]
}

test "a problem that's carried over spreads down its new line" {
  catalog = with_leak(family(), [:introduced("1.3"), :carried_over("lite-1", "1.3")])
  expect affected(catalog) == ["1.3", "lite-1", "lite-2"]
}

test "a fix where it came from doesn't clear a copy" {
  catalog = with_leak(family(), [:introduced("1.2"), :carried_over("lite-2", "1.2"), :fixed("1.3")])
  expect catalog.verdict("lite-2", "leak").applies()
}

test "every policy accepts a copy from an edition that only some call affected" {
  marks: List<Mark> = [:introduced("1.1"), :fixed("1.2"), :carried_over("lite-2", "3.1")]
  expect with_leak(family(), marks, each(Policy.all)).verdict("lite-2", "leak").applies()
}

test "a copy settles a merge whatever the policy, even if its source is below the merge" {
  marks: List<Mark> = [:introduced("1.1"), :fixed("1.2"), :carried_over("3.0", "3.1")]
  verdict = with_leak(family(), marks, each(Policy.all)).verdict("3.1", "leak")
  expect verdict.applies() and not verdict.is_flagged()
}

test "a copy may come from a copy, or from a descendant that has the problem in its own right" {
  catalog = with_leak(family(), [
    :carried_over("1.3", "3.1"),
    :carried_over("3.0", "lite-2"),
    :introduced("lite-1"),
  ])
  expect affected(catalog) == ["1.3", "3.0", "3.1", "lite-1", "lite-2"]
  expect affected(with_leak(family(), [:introduced("lite-2"), :carried_over("lite-1", "lite-2")]))
    == ["lite-1", "lite-2"]
}

test "marks that repeat what's already so are accepted" {
  catalog = with_leak(family(), [
    :introduced("lite-1"),
    :reintroduced("lite-1"),
    :reintroduced("lite-2"),
    :fixed("1.3"),
    :fixed("1.3"),
  ])

  expect affected(catalog) == ["lite-1", "lite-2"]
}

test "under fix_wins, a fix from before the problem began clears a merge, which is flagged" {
  marks: List<Mark> = [:introduced("lite-1"), :carried_over("2.0", "lite-1")]
  expect with_leak(family(), marks, :fix_wins).verdict("3.0", "leak").applies()
  verdict =
    with_leak(family(), marks + [Mark.fixed(each("1.1", "1.2"))], :fix_wins).verdict("3.0", "leak")
  expect verdict.status == :fixed and verdict.parents_disagree
}

test "a notice can't be declared twice" {
  notice = Notice { id: "leak", marks: [:introduced("1.0")] }
  expect Catalog(family(), [notice, notice], :any_parent) fails :duplicate_notice("leak")
}

test "a misspelled name is refused, and never called clear" {
  catalog = with_leak(family(), [:introduced("1.0")])
  expect catalog.verdict("1.00", "leak") fails :unknown_edition("1.00")
  expect catalog.verdict("1.0", "Leak") fails :unknown_notice("Leak")
}
