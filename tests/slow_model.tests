// A slow, plain reading of the spec, which shares no code with the package. It knows editions by
// number.
import editions {
  Advice, Catalog, Edition, Explanation, Finding, Flag, FreeEdition, Mark, Notice, Policy, Report,
  Status, Step, Verdict,
}

// Each edition's parents have lower numbers than it has. They're declared in `order`.
pub data World {
  parents: List<List<Int>>,
  names: List<Text>,
  order: List<Int>,
  notices: List<Notice> = [],
}

pub fn World.editions(self) -> List<Edition> {
  @order.map(at => Edition {
    name: @names[at],
    parents: @parents[at].map(parent => @names[parent]),
  })
}

pub fn World.catalog(self, policy: Policy) -> Catalog { Catalog(@editions(), @notices, policy) }

// Lists the editions as they were declared, with any parents that are missing just before each.
pub fn World.listed(self) -> List<Int> {
  var listed = List<Int>()
  for at in @order { @list(at, edit listed) }
  listed
}

fn World.list(self, at: Int, edit listed: List<Int>) {
  if listed.has(at) { return }
  for parent in @parents[at] { @list(parent, edit listed) }
  listed.push(at)
}

pub fn World.mark(self, marks: [Mark], at: Int) -> Mark? {
  marks.first_where(mark => edition_of(mark) == @names[at])
}

fn World.descends(self, at: Int, ancestor: Int) -> Bool {
  @parents[at].any(parent => parent == ancestor or @descends(parent, ancestor))
}

// The editions, in no particular order, whose marks stand at this one and have this status.
fn World.standing(self, marks: [Mark], at: Int, status: Status) -> List<Int> {
  marked = @order.filter(
    other => (other == at or @descends(at, other)) and @mark(marks, other) is not none
  )
  marked.filter(own => {
    not marked.any(later => @descends(later, own))
      and status == if @mark(marks, own) is some(:fixed(_)) { :fixed } else { :applies }
  })
}

fn World.status(self, marks: [Mark], at: Int, policy: Policy) -> Status {
  if @mark(marks, at) is some(own) {
    return if own is :fixed(_) { :fixed } else { :applies }
  }

  above = @parents[at].map(parent => @status(marks, parent, policy))
  if policy == :first_parent and @disagree(marks, at, policy) { return above[0] }
  preferred: List<Status> = match policy {
    :any_parent | :first_parent => [:applies, :fixed, :absent]
    :all_parents => [:fixed, :absent, :applies]
    :fix_wins => [:fixed, :applies, :absent]
    :latest_marks => {
      if @standing(marks, at, :applies).size > 0 { return :applies }
      return if @standing(marks, at, :fixed).size > 0 { :fixed } else { :absent }
    }
  }

  preferred.first_where(status => above.has(status)) else :absent
}

pub fn World.applies(self, marks: [Mark], at: Int, policy: Policy) -> Bool {
  @status(marks, at, policy) == :applies
}

fn World.disagree(self, marks: [Mark], at: Int, policy: Policy) -> Bool {
  0 < @parents[at].count(parent => @applies(marks, parent, policy)) < @parents[at].size
}

fn World.has_fix_in_doubt(self, marks: [Mark], at: Int) -> Bool {
  if @mark(marks, at) is not none or @status(marks, at, :latest_marks) != :fixed { return false }
  @parents[at].all(parent => @applies(marks, parent, :latest_marks))
    or @parents[at].any(parent => @has_fix_in_doubt(marks, parent))
}

fn World.verdict(self, marks: [Mark], at: Int, policy: Policy) -> Verdict {
  Verdict {
    status: @status(marks, at, policy),
    parents_disagree: @disagree(marks, at, policy),
    depends_on_policy: Policy.all.any(other => {
      @applies(marks, at, other) != @applies(marks, at, policy)
    }),
    contested: policy == :latest_marks
      and @standing(marks, at, :applies).size > 0
      and @standing(marks, at, :fixed).size > 0,
    fix_in_doubt: policy == :latest_marks and @has_fix_in_doubt(marks, at),
    by_latest_marks: policy == :latest_marks,
  }
}

// The marks on an edition and on its ancestors.
fn World.history(self, marks: [Mark], at: Int) -> List<Mark> {
  names = @order.filter(other => other == at or @descends(at, other)).map(other => @names[other])
  marks.filter(mark => names.has(edition_of(mark)))
}

fn World.covers(self, marks: [Mark], checked: Int, at: Int, policy: Policy) -> Bool {
  if at == checked { return true }
  seen = @history(marks, checked)
  @descends(at, checked)
    and @history(marks, at).all(mark => seen.has(mark))
    and @applies(marks, at, policy) == @applies(marks, checked, policy)
}

// A sign-off that covers an edition lifts a notice's flag, unless the edition's parents disagree.
pub fn World.notice_verdict(self, notice: Notice, at: Int, policy: Policy) -> Verdict {
  verdict = @verdict(notice.marks, at, policy)
  is_covered = @order.any(other => {
    notice.signed_off.has(@names[other]) and @covers(notice.marks, other, at, policy)
  })

  signed_off = is_covered and calls_for_flag(verdict, policy) and not verdict.parents_disagree
  Verdict { ..verdict, signed_off }
}

fn calls_for_flag(verdict: Verdict, policy: Policy) -> Bool {
  verdict.parents_disagree
    or if policy == :latest_marks {
      verdict.contested or verdict.fix_in_doubt
    } else {
      verdict.depends_on_policy
    }
}

pub fn World.report(self, at: Int, policy: Policy) -> Report {
  var affecting = List<Finding>(), flags = List<Flag>()
  for notice in @notices {
    verdict = @notice_verdict(notice, at, policy)
    flags.push(Flag { notice: notice.id, verdict })
    if verdict.status != :applies { continue }
    var workarounds = List<Advice>()
    for workaround in notice.workarounds {
      own = if workaround.marks.is_empty() {
        verdict
      } else {
        @verdict(workaround.marks, at, policy)
      }

      if own.status == :applies {
        workarounds.push(Advice { workaround: workaround.id, text: workaround.text, verdict: own })
      }

      if not workaround.marks.is_empty() {
        flags.push(Flag { notice: notice.id, workaround: workaround.id, verdict: own })
      }
    }

    affecting.push(Finding { notice: notice.id, summary: notice.summary, verdict, workarounds })
  }

  flags.retain(flag => calls_for_flag(flag.verdict, policy) and not flag.verdict.signed_off)
  Report { affecting, flags }
}

pub fn World.explain_notice(self, notice: Notice, at: Int, policy: Policy) -> Explanation {
  Explanation { ..@explain(notice.marks, at, policy), verdict: @notice_verdict(notice, at, policy) }
}

// An edition with no mark is explained by the first of its parents that has its status.
pub fn World.explain(self, marks: [Mark], at: Int, policy: Policy) -> Explanation {
  verdict = @verdict(marks, at, policy)
  if policy == :latest_marks and verdict.status != :absent { return @explain_standing(marks, at) }
  step = Step { edition: @names[at], parents_disagree: verdict.parents_disagree }
  mark = @mark(marks, at)
  if mark is not none or @parents[at].is_empty() {
    return Explanation { verdict, mark, path: [step] }
  }

  alike = @parents[at].filter(parent => @status(marks, parent, policy) == verdict.status)
  above = @explain(marks, alike[0], policy)
  Explanation { verdict, mark: above.mark, path: above.path + [step] }
}

fn World.explain_standing(self, marks: [Mark], end: Int) -> Explanation {
  verdict = @verdict(marks, end, :latest_marks)
  starts = @standing(marks, end, verdict.status)
  var path: List<Int> = [end]
  while not starts.has(path[0]) {
    ways = @parents[path[0]].filter(
      parent => starts.any(start => start == parent or @descends(parent, start))
    )
    alike = ways.filter(parent => @status(marks, parent, :latest_marks) == verdict.status)
    path.insert(0, (alike + ways)[0])
  }

  fixes = @standing(marks, end, :fixed)
  Explanation {
    verdict,
    mark: @mark(marks, path[0]),
    path: path.map(at => Step {
      edition: @names[at],
      parents_disagree: @disagree(marks, at, :latest_marks),
    }),
    standing_fixes: @listed()
      .filter(at => verdict.contested and fixes.has(at))
      .map(at => @names[at]),
  }
}

// Goes down a generation at a time, until one has a free edition.
pub fn World.nearest_free(self, start: Int, chosen: [Notice], policy: Policy) -> List<FreeEdition> {
  var generation: List<Int> = [start]
  for steps in 1..@order.size {
    generation = @listed().filter(at => @parents[at].any(parent => generation.has(parent)))
    free = generation.filter(at => not chosen.any(notice => @applies(notice.marks, at, policy)))
    if free.is_empty() { continue }
    return free.map(at => FreeEdition {
      edition: @names[at],
      steps,
      depends_on_policy: chosen.any(notice => @verdict(notice.marks, at, policy).depends_on_policy),
    })
  }

  []
}

// Whether a fix at this edition would have no mark above it, and an `introduced` mark below it.
pub fn is_too_early(editions: [Edition], marks: [Mark], fix: Text) -> Bool {
  above = ancestors(editions, fix)
  not marks.any(mark => above.has(edition_of(mark)))
    and marks.any(mark => mark is :introduced(name) and ancestors(editions, name).has(fix))
}

// The editions needn't be sound, so this goes up no more generations than there are editions.
fn ancestors(editions: [Edition], name: Text) -> List<Text> {
  var found = List<Text>()
  for _ in editions {
    for edition in editions {
      if edition.name != name and not found.has(edition.name) { continue }
      for parent in edition.parents { found.push_unique(parent) }
    }
  }

  found
}

fn edition_of(mark: Mark) -> Str {
  match mark {
    :introduced(name) | :fixed(name) | :reintroduced(name) | :carried_over(name, _) => name
  }
}
