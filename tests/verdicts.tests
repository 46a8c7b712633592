import editions { Catalog, Mark, Notice, Policy }
import ./samples { family, with_leak }

fn affected(catalog: Catalog) -> List<Text> {
  catalog.editions().filter(name => catalog.verdict(name, "leak").applies())
}

test "a fix on one line leaves the others affected, whatever their numbers" {
  marks: List<Mark> = [:fixed("1.2"), :introduced("1.1")]
  expect affected(with_leak(family(), marks, :any_parent)) == ["1.1", "2.0", "2.1", "3.0", "3.1"]
  expect affected(with_leak(family(), marks, :fix_wins)) == ["1.1", "2.0", "2.1"]
}

test "a problem that's carried over spreads down its new line" {
  catalog = with_leak(family(), [:introduced("1.3"), :carried_over("lite-1", "1.3")])
  expect affected(catalog) == ["1.3", "lite-1", "lite-2"]
}

test "a fix where it came from doesn't clear a copy" {
  catalog = with_leak(family(), [:introduced("1.2"), :carried_over("lite-2", "1.2"), :fixed("1.3")])
  expect catalog.verdict("lite-2", "leak").applies()
}

test "every policy accepts a copy from an edition that only some call affected" {
  marks: List<Mark> = [:introduced("1.1"), :fixed("1.2"), :carried_over("lite-2", "3.1")]
  expect with_leak(family(), marks, each(Policy.all)).verdict("lite-2", "leak").applies()
}

test "a copy settles a merge whatever the policy, even if its source is below the merge" {
  marks: List<Mark> = [:introduced("1.1"), :fixed("1.2"), :carried_over("3.0", "3.1")]
  verdict = with_leak(family(), marks, each(Policy.all)).verdict("3.1", "leak")
  expect verdict.applies() and not verdict.is_flagged()
}

test "a copy can't be its own source" {
  policy = each(Policy.all)
  start = Mark.introduced("1.1")
  expect with_leak(
    family(),
    [start, :fixed("1.2"), :carried_over("1.3", "1.3")],
    policy,
  ) fails :bad_notice(_, :own_source("1.3"))
  expect with_leak(family(), [start, :carried_over("lite-1", "lite-2")], policy) fails :bad_notice(
    _,
    :nothing_to_carry("lite-1", "lite-2"),
  )

  circle: List<Mark> = [
    :introduced("1.3"),
    :carried_over("lite-1", "2.0"),
    :carried_over("2.0", "lite-1"),
  ]
  expect with_leak(family(), circle, policy) fails :bad_notice(
    _,
    :nothing_to_carry("lite-1", "2.0"),
  )
  expect with_leak(family(), circle + [Mark.carried_over("2.0", "1.3")], policy)
    .verdict("lite-2", "leak")
    .applies()
}

test "a copy may come from a copy, or from a descendant that has the problem in its own right" {
  catalog = with_leak(family(), [
    :carried_over("1.3", "3.1"),
    :carried_over("3.0", "lite-2"),
    :introduced("lite-1"),
  ])
  expect affected(catalog) == ["1.3", "3.0", "3.1", "lite-1", "lite-2"]
  expect affected(with_leak(family(), [:introduced("lite-2"), :carried_over("lite-1", "lite-2")]))
    == ["lite-1", "lite-2"]
}

test "a misspelled source is named ahead of the copies that depend on it" {
  marks: List<Mark> = [
    :introduced("1.3"),
    :carried_over("2.0", "lite-1"),
    :carried_over("lite-1", "13"),
  ]
  expect with_leak(family(), marks) fails :bad_notice(_, :unknown_edition("13"))
}

test "marks that repeat what's already so are accepted" {
  catalog = with_leak(family(), [
    :introduced("lite-1"),
    :reintroduced("lite-1"),
    :reintroduced("lite-2"),
    :fixed("1.3"),
    :fixed("1.3"),
  ])

  expect affected(catalog) == ["lite-1", "lite-2"]
}

test "under fix_wins, a fix from before the problem began clears a merge, which is flagged" {
  marks: List<Mark> = [:introduced("lite-1"), :carried_over("2.0", "lite-1")]
  expect with_leak(family(), marks, :fix_wins).verdict("3.0", "leak").applies()
  verdict =
    with_leak(family(), marks + [Mark.fixed(each("1.1", "1.2"))], :fix_wins).verdict("3.0", "leak")
  expect verdict.status == :fixed and verdict.parents_disagree
}

test "a fix above the only introduction is refused" {
  expect with_leak(family(), [:introduced("lite-2"), :fixed("1.0")]) fails :bad_notice(
    "leak",
    :fixed_before_introduced("1.0"),
  )
}

test "marks that make no sense are refused" {
  start = Mark.introduced("1.1")
  expect with_leak(family(), []) fails :bad_notice("leak", :never_introduced)
  expect with_leak(family(), [:fixed("1.2"), :reintroduced("1.3")]) fails :bad_notice(
    _, :never_introduced,
  )
  expect with_leak(family(), [start, :fixed("1.1")]) fails :bad_notice(_, :contradiction("1.1"))
  expect with_leak(family(), [start, :fixed("9")]) fails :bad_notice(_, :unknown_edition("9"))
  expect with_leak(family(), [start, :carried_over("2.0", "9")]) fails :bad_notice(
    _,
    :unknown_edition("9"),
  )
  expect with_leak(family(), [start, :carried_over("lite-2", "1.0")]) fails :bad_notice(
    _,
    :nothing_to_carry("lite-2", "1.0"),
  )
}

test "a notice can't be declared twice" {
  notice = Notice { id: "leak", marks: [:introduced("1.0")] }
  expect Catalog(family(), [notice, notice], :any_parent) fails :duplicate_notice("leak")
}

test "a misspelled name is refused, and never called clear" {
  catalog = with_leak(family(), [:introduced("1.0")])
  expect catalog.verdict("1.00", "leak") fails :unknown_edition("1.00")
  expect catalog.verdict("1.0", "Leak") fails :unknown_notice("Leak")
}

test "a refusal says what's wrong, and where" {
  _ = with_leak(family(), [:introduced("1.1"), :fixed("1.1")]) catch refusal {
    expect "{refusal}" == `notice "leak" both begins and ends at "1.1"`
    return
  }

  expect false
}
