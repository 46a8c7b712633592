// Compares each whole answer, in its order, with that of slow_model.tests.
import editions { Catalog, Notice, Policy }
import ./slow_model { World }
import ./worlds { crossed_world, random_world }

test "editions are listed as they were declared, with parents moved ahead" (seed: u64) {
  world = random_world(seed)
  expect world.catalog(:any_parent).editions() == world.listed().map(at => world.names[at])
}

test "verdicts and reports match the model" (seed: u64, policy: Policy) {
  world = random_world(seed)
  catalog = world.catalog(policy)
  for at, name in world.names {
    expect catalog.report(name) == world.report(at, policy)
    for notice in world.notices {
      expect catalog.verdict(name, notice.id) == world.notice_verdict(notice, at, policy)
    }
  }
}

test "they match below a criss-cross merge too, where a fix is in doubt" (seed: u64) {
  world = crossed_world(seed)
  catalog = world.catalog(:latest_marks)
  expect catalog.verdict("6", "leak").fix_in_doubt
  for at, name in world.names {
    expect catalog.report(name) == world.report(at, :latest_marks)
    expect catalog.explain(name, "leak")
      == world.explain_notice(world.notices[0], at, :latest_marks)
  }
}

test "the deciding paths of notices and workarounds match the model" (seed: u64, policy: Policy) {
  world = random_world(seed)
  catalog = world.catalog(policy)
  for at, name in world.names {
    for notice in world.notices {
      explanation = catalog.explain(name, notice.id)
      expect explanation == world.explain_notice(notice, at, policy)
      expect (explanation.mark is none) == (explanation.verdict.status == :absent)
      for workaround in notice.workarounds {
        is_own = explanation.verdict.status == :applies and not workaround.marks.is_empty()
        expect catalog.explain_workaround(name, notice.id, workaround.id)
          == if is_own { world.explain(workaround.marks, at, policy) } else { explanation }
      }
    }
  }
}

// Returns the ids of each workaround that a report offers, and of its notice.
fn offered_at(catalog: Catalog, name: Str) -> List<(Text, Text)> {
  catalog.report(name).affecting
    .flat_map(finding => finding.workarounds.map(advice => (finding.notice, advice.workaround)))
}

test "a workaround is said to apply exactly where it's offered" (seed: u64, policy: Policy) {
  world = random_world(seed)
  catalog = world.catalog(policy)
  for name in world.names {
    offered = offered_at(catalog, name)
    for notice in world.notices {
      for workaround in notice.workarounds {
        expect catalog.explain_workaround(name, notice.id, workaround.id).verdict.applies()
          == offered.has((notice.id, workaround.id))
      }
    }
  }
}

test "the nearest free descendants match the model" (seed: u64, policy: Policy) {
  world = random_world(seed)
  catalog = world.catalog(policy)
  choices: List<List<Int>> = [[], [0], [1], [1, 0], [2, 2], [0, 1, 2]]
  for at, name in world.names {
    for choice in choices {
      chosen = choice.map(index => world.notices[index])
      expect catalog.nearest_free(name, chosen.map(notice => notice.id))
        == world.nearest_free(at, chosen, policy)
    }
  }
}

test "sign-offs change no status, no explanation and nothing that's offered" (
  seed: u64,
  policy: Policy,
) {
  world = random_world(seed)
  signed = world.catalog(policy)
  notices = world.notices.map(notice => Notice { ..notice, signed_off: [] })
  unsigned = Catalog(world.editions(), notices, policy)
  for name in world.names {
    expect offered_at(signed, name) == offered_at(unsigned, name)
    for id in notices.map(notice => notice.id) {
      expect signed.verdict(name, id).status == unsigned.verdict(name, id).status
      expect "{signed.explain(name, id)}" == "{unsigned.explain(name, id)}"
      expect signed.nearest_free(name, [id]) == unsigned.nearest_free(name, [id])
    }
  }
}

test "new names don't even change the order of an answer" (seed: u64, policy: Policy) {
  expect numbered_answers(random_world(seed), policy)
    == numbered_answers(random_world(seed, is_renamed: true), policy)
}

// Returns each edition's deciding path and nearest free descendants, with numbers for names.
fn numbered_answers(world: World, policy: Policy) -> List<List<Int?>> {
  catalog = world.catalog(policy)
  id = world.notices[0].id
  var answers = List<List<Int?>>()
  for name in world.names {
    answers.push(catalog.explain(name, id).path.map(step => world.names.find(step.edition)))
    answers.push(catalog.nearest_free(name, [id]).map(free => world.names.find(free.edition)))
  }

  answers
}
