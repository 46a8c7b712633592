// Decides which notices and workarounds apply to an edition in a branching lineage.
//
// Build a Catalog from the editions, the notices and a policy, and then ask it questions.

pub module

must only panic explicitly

import ./descent
import ./entry { Entry, is_true_of_notice }
import ./lineage { Lineage, Position, is_true_of_editions }
import ./paths
import ./refusal
import ./rules
import ./track { Track }

pub type Edition = lineage.Edition
pub type Notice = entry.Notice
pub type Workaround = entry.Workaround
pub type Mark = rules.Mark
pub type Policy = rules.Policy
pub type Status = rules.Status
pub type Verdict = rules.Verdict
pub type Advice = entry.Advice
pub type Flag = entry.Flag
pub type Refusal = refusal.Refusal
pub type Fault = refusal.Fault

// All that concerns one edition. Both lists are in the order that the notices were given.
pub data Report {
  affecting: List<Finding>,
  // Every flagged verdict, even on a notice that doesn't apply.
  flags: List<Flag>,
}

pub data Finding { notice: Text, summary: Text, verdict: Verdict, workarounds: List<Advice> }

// A descendant that none of the chosen notices affects.
pub data FreeEdition {
  edition: Text,
  // The fewest steps from parent to child that lead to it.
  steps: Size,
  // Under some other policy, one of the chosen notices would affect it.
  depends_on_policy: Bool,
}

// Why a verdict is what it is.
pub data Explanation {
  verdict: Verdict,
  // The mark that decided. If the status is `absent`, there's none.
  mark: Mark?,
  // From the mark's edition, or else one with no parents, down to the edition that was asked about.
  path: List<Step>,
  // If the verdict is contested, the editions of all the fixes that stand, in the order of
  // `editions()`. Otherwise it's empty.
  standing_fixes: List<Text> = [],
}

pub data Step { edition: Text, parents_disagree: Bool }

// Prints as in `introduced at 1.1 -> 2.0 -> 3.0 (parents disagree)`. One that's contested ends as
// in `; but fixed at 1.2, 2.1`.
pub Explanation is Shown {
  fn text(self) -> Text {
    steps = @path.map(step => {
      step.edition + if step.parents_disagree { " (parents disagree)" } else { "" }
    })

    cause = match @mark {
      none => "absent from"
      some(:introduced(_)) => "introduced at"
      some(:fixed(_)) => "fixed at"
      some(:reintroduced(_)) => "reintroduced at"
      some(:carried_over(_, from)) => "carried over from {from} to"
    }

    line = "{cause} {steps.join(" -> ")}"
    if @standing_fixes.is_empty() { return line }
    "{line}; but fixed at {@standing_fixes.join(", ")}"
  }
}

pub type Catalog { lineage: Lineage, pub readonly policy: Policy, entries: Map<Text, Entry> }
  claim every id, entry in @entries { entry.notice.id == id and entry.is_for(@lineage, @policy) }

// Works out every verdict at once, so its time and memory grow with editions times notices.
pub fn Catalog.new(editions: [Edition], notices: [Notice], policy: Policy) -> Catalog
    fails Refusal {
  claim terminates

  // It fails exactly when some refusal is true of its input, and then with one that is.
  claim if succeeds {
    every reason: Refusal { not is_true_of_input(reason, editions, notices) }
  }

  claim if fails reason { is_true_of_input(reason, editions, notices) }

  claim if succeeds { result.policy == policy }
  claim if succeeds {
    result.lineage.names.size == editions.size
      and every edition in editions { result.lineage.records(edition) }
  }

  claim if succeeds {
    result.entries.size == notices.size and every notice in notices {
      result.entries.get(notice.id) is some(entry) and entry.notice == notice
    }
  }

  claim if succeeds { result.entries.keys() == notices.map(notice => notice.id) }

  ancestry = Lineage(editions)
  var entries = Map<Text, Entry>()
  for notice in notices {
    if entries.has(notice.id) { fail :duplicate_notice(notice.id) }
    entries[notice.id] = Entry(ancestry, notice, policy)
  }

  Catalog { lineage: ancestry, policy, entries }
}

// The editions' names, in the order that they were given, except that parents come first. Those
// that move ahead come in the order that their child lists them, each after its own parents.
pub fn Catalog.editions(self) -> [Text] {
  claim never panics
  claim terminates

  // Each edition is there once, at the position that the other calls' claims go by.
  claim result.size == @lineage.names.size
  claim every at, name in result { @lineage.position(name) == at }

  // None comes ahead of a parent.
  claim every at, parents in @lineage.parents {
    every parent in parents { result[..at].has(@lineage.names[parent]) }
  }

  @lineage.names
}

// Says how one notice stands at an edition.
pub fn Catalog.verdict(self, edition: Str, notice: Str) -> Verdict fails Refusal {
  claim never panics
  claim terminates
  claim succeeds == (@lineage.names.has(edition) and @entries.has(notice))
  claim if fails reason { @lacks(reason, edition, [notice]) }
  claim if succeeds {
    result == @entries[notice].track.verdicts[@lineage.position(edition)]
  }

  at = @lineage.position(edition)
  @entry(notice).track.verdict(at)
}

// Says which notices affect an edition, how to work around them, and where its ancestry disagrees.
pub fn Catalog.report(self, edition: Str) -> Report fails Refusal {
  claim never panics
  claim terminates
  claim succeeds == @lineage.names.has(edition)
  claim if fails reason { @lacks(reason, edition, []) }

  // Each finding and flag that's due is there once, in order, and nothing else is.
  claim if succeeds {
    at = @lineage.position(edition)
    result.affecting.map(finding => finding.notice)
        == @entries.values()
          .filter(entry => entry.track.verdicts[at].status == :applies)
          .map(entry => entry.notice.id)
      and result.flags == @entries.values().flat_map(entry => entry.due_flags(at))
  }

  claim if succeeds {
    every finding in result.affecting {
      finding.verdict.status == :applies
        and @entries.get(finding.notice) is some(entry)
        and finding.verdict == entry.track.verdicts[@lineage.position(edition)]
        and finding.summary == entry.notice.summary
        and finding.workarounds == entry.due_advice(@lineage.position(edition))
    }
  }

  at = @lineage.position(edition)
  var report = Report { affecting: [], flags: [] }
  for id, entry in @entries {
    invariant report.flags
      == @entries.values()[..@entries.size - _rest.size()].flat_map(done => done.due_flags(at))

    verdict = entry.track.verdict(at)
    report.flags.append(entry.flags(at))
    if verdict.applies() {
      report.affecting.push(Finding {
        notice: id,
        summary: entry.notice.summary,
        verdict,
        workarounds: entry.advice(at),
      })
    }
  }

  report
}

// Shows the path that decided how a notice stands at an edition, whether or not it applies.
pub fn Catalog.explain(self, edition: Str, notice: Str) -> Explanation fails Refusal {
  claim never panics
  claim terminates
  claim succeeds == (@lineage.names.has(edition) and @entries.has(notice))
  claim if fails reason { @lacks(reason, edition, [notice]) }
  claim if succeeds {
    explains(result, @lineage, @entries[notice].track, @lineage.position(edition))
  }

  at = @lineage.position(edition)
  @explanation(@entry(notice).track, at)
}

// Shows the path that decided whether `report` offers a workaround at an edition. That's the path
// of its own marks if it has any and its notice applies, and otherwise the notice's.
pub fn Catalog.explain_workaround(self, edition: Str, notice: Str, workaround: Str) -> Explanation
    fails Refusal {
  spec is_known = @entries.get(notice) is some(entry)
    and entry.notice.workarounds.any(other => other.id == workaround)

  claim never panics
  claim terminates
  claim succeeds == (@lineage.names.has(edition) and is_known)
  claim if fails reason {
    @lacks(reason, edition, [notice])
      or (reason is :unknown_workaround(owner, id)
        and owner == notice
        and id == workaround
        and @entries.has(notice)
        and not is_known)
  }

  // Nobody is told that a workaround applies where the report doesn't offer it, or the reverse.
  claim if succeeds {
    (result.verdict.status == :applies) == any finding in @report(edition).affecting {
      finding.notice == notice
        and any advice in finding.workarounds { advice.workaround == workaround }
    }
  }

  claim if succeeds and not @verdict(edition, notice).applies() {
    result == @explain(edition, notice)
  }

  claim if succeeds and @verdict(edition, notice).applies() {
    entry = @entries[notice]
    any index, other in entry.notice.workarounds {
      other.id == workaround
        and explains(result, @lineage, entry.due_track(index), @lineage.position(edition))
    }
  }

  at = @lineage.position(edition)
  entry = @entry(notice)
  index = entry.notice.workarounds.find_where(other => other.id == workaround)
    else fail :unknown_workaround(notice, workaround)
  proof entry.advice_is_due_where_it_works(index, at)
  proof @reports_what_applies(edition, notice)
  if not entry.track.verdict(at).applies() { return @explanation(entry.track, at) }
  @explanation(entry.workaround_track(index), at)
}

// A notice that applies has a finding in the report.
proof fn Catalog.reports_what_applies(self, edition: Str, notice: Str) {
  require @lineage.names.has(edition) and @entries.has(notice)
  claim if @entries[notice].track.verdicts[@lineage.position(edition)].status == :applies {
    any finding in @report(edition).affecting { finding.notice == notice }
  }

  spec at = @lineage.position(edition)
  spec kept = @entries.values().filter(entry => entry.track.verdicts[at].status == :applies)
  if kept.find(@entries[notice]) is some(place) {
    prove @report(edition).affecting.map(finding => finding.notice)[place] == notice
  }
}

// Finds the descendants that none of these notices affects, and returns all those that are the
// fewest steps away, in the order of `editions()`. The edition itself is never among them.
pub fn Catalog.nearest_free(self, edition: Str, notices: [Text]) -> List<FreeEdition>
    fails Refusal {
  claim never panics
  claim terminates
  claim succeeds == (@lineage.names.has(edition) and notices.all(id => @entries.has(id)))
  claim if fails reason { @lacks(reason, edition, notices) }

  // Each answer is a free descendant, and says how far away it is.
  claim if succeeds {
    steps = descent.steps_from(@lineage, @lineage.position(edition))
    every found in result {
      any at, name in @lineage.names {
        found.edition == name
          and steps[at] == found.steps
          and found.steps > 0
          and @is_free(at, notices)
          and found.depends_on_policy == @depends_on_policy(at, notices)
      }
    }
  }

  // Every other free descendant is further away.
  claim if succeeds {
    steps = descent.steps_from(@lineage, @lineage.position(edition))
    every at, name in @lineage.names {
      if steps[at] is some(count) and count > 0 and @is_free(at, notices) {
        result.size > 0 and every found in result {
          found.steps < count or (found.steps == count and result.any(tie => tie.edition == name))
        }
      }
    }
  }

  // They're in the order of `editions()`, so none is there twice.
  claim if succeeds {
    every index in 1..result.size {
      @lineage.position(result[index - 1].edition) < @lineage.position(result[index].edition)
    }
  }

  steps = descent.steps_from(@lineage, @lineage.position(edition))
  var is_free = List.filled(steps.size, true), depends_on_policy = List.filled(steps.size, false)
  for done, id in notices {
    invariant is_free.size == steps.size and depends_on_policy.size == steps.size
    invariant notices[..done].all(other => @entries.has(other))
    invariant every at in 0..steps.size {
      is_free[at] == @is_free(at, notices[..done])
        and depends_on_policy[at] == @depends_on_policy(at, notices[..done])
    }

    for at, packed in @entry(id).track.packed {
      verdict = packed.unpack()
      if verdict.applies() { is_free[at] = false }
      if verdict.depends_on_policy { depends_on_policy[at] = true }
    }
  }

  descent.nearest(steps, is_free).map(at => FreeEdition {
    edition: @lineage.names[at],
    steps: steps[at] else panic("only descendants are nearest"),
    depends_on_policy: depends_on_policy[at],
  })
}

fn Catalog.explanation(self, marked: Track, end: Position) -> Explanation {
  proved require end < @lineage.names.size
  proved require rules.follows_rules(@lineage, marked.marks, @policy, marked.verdicts)
  claim explains(result, @lineage, marked, end)
  claim never panics

  path = paths.deciding_path(marked, @lineage, end)
  Explanation {
    verdict: marked.verdict(end),
    mark: marked.marks.get(path[0]),
    path: path.map(at => {
      Step { edition: @lineage.names[at], parents_disagree: marked.verdict(at).parents_disagree }
    }),
    standing_fixes: paths.contesting_fixes(marked, @lineage, end).map(at => @lineage.names[at]),
  }
}

fn Catalog.entry(self, notice: Str) -> read Entry fails Refusal {
  @entries.get(notice) else fail :unknown_notice(notice)
}

// Marks are only judged against a lineage that's sound. The policy plays no part.
spec fn is_true_of_input(reason: Refusal, editions: [Edition], notices: [Notice]) -> Bool {
  if reason is :duplicate_notice(id) {
    return any index, notice in notices {
      notice.id == id and any earlier in 0..index { notices[earlier].id == id }
    }
  }

  is_true_of_editions(reason, editions)
    or (Lineage(editions) returns ancestry
      and any notice in notices { is_true_of_notice(reason, ancestry, notice) })
}

// Whether an explanation spells out a deciding path, with that path's mark and flags, and the
// fixes that contest it.
spec fn explains(
  explanation: Explanation,
  ancestry: Lineage,
  marked: Track,
  end: Position,
) -> Bool {
  if explanation.verdict != marked.verdicts[end] { return false }
  has_its_fixes = any fixes: List<Position> {
    paths.are_contesting_fixes(marked, ancestry, fixes, end)
      and explanation.standing_fixes == fixes.map(at => ancestry.names[at])
  }

  has_its_fixes and any path: List<Position> {
    paths.is_deciding_path(marked, ancestry, path, end)
      and explanation.mark == marked.marks.get(path[0])
      and explanation.path.size == path.size
      and every index, step in explanation.path {
        step.edition == ancestry.names[path[index]]
          and step.parents_disagree == marked.verdicts[path[index]].parents_disagree
      }
  }
}

// Whether a refusal names this edition or one of these notices, and it really is unknown.
spec fn Catalog.lacks(self, reason: Refusal, edition: Str, notices: [Text]) -> Bool {
  match reason {
    :unknown_edition(name) => name == edition and not @lineage.names.has(name)
    :unknown_notice(id) => notices.has(id) and not @entries.has(id)
    else => false
  }
}

spec fn Catalog.is_free(self, at: Int, notices: [Text]) -> Bool {
  every id in notices {
    @entries.get(id) is some(entry)
      and entry.track.verdicts.get(at) is some(verdict)
      and verdict.status != :applies
  }
}

spec fn Catalog.depends_on_policy(self, at: Int, notices: [Text]) -> Bool {
  any id in notices {
    @entries.get(id) is some(entry)
      and entry.track.verdicts.get(at) is some(verdict)
      and verdict.depends_on_policy
  }
}
