// Compares the package with a slow, plain reading of the spec, on small random lineages. The model
// knows editions only by number. The package gets them shuffled, under names in no useful order.
import editions { Catalog, Edition, FreeEdition, Mark, Notice, Policy, Status, Verdict, Workaround }
import random

// For each edition, what its own mark says, if it has one.
type Marks = List<Status?>

// There are two notices, "0" and "1". The third list of marks is for a workaround of the first.
data World { parents: List<List<Int>>, marks: List<Marks>, names: List<Text>, order: List<Int> }

fn random_world(seed: u64) -> World {
  var rng = random.new(seed)
  size = 1 + rng.below(10)
  var parents = List<List<Int>>(), marks = List<Marks>()
  for at in 0..size {
    count = if at == 0 { 0 } else { [0, 1, 1, 1, 2, 2, 2, 3][rng.below(8)] }
    parents.push(List.filled_by(count, _ => rng.below(at)))
  }

  choices: Marks = [Status.applies, Status.fixed, Status.fixed, none, none, none, none, none]
  for _ in 0..3 {
    var own = List.filled_by(size, _ => choices[rng.below(choices.size)])
    own[rng.below(min(size, 3))] = :applies
    marks.push(own)
  }

  var names: List<Text> = ["1", "2", "10", "1.9", "1.10", "a", "A", "", "é", "1 "]
  var order = List.filled_by(size, at => at)
  rng.shuffle(edit names)
  rng.shuffle(edit order)
  World { parents, marks, names: names[..size], order }
}

fn World.marks_of(self, subject: Int) -> List<Mark> {
  origin = @marks[subject].find(Status.applies) else panic("every subject begins somewhere")
  @order.filter_map(at => {
    name = @names[at]
    if (try @marks[subject][at]) == :fixed { return Mark.fixed(name) }
    if at == origin { return Mark.introduced(name) }
    if at % 2 == 0 { Mark.reintroduced(name) } else { Mark.carried_over(name, @names[origin]) }
  })
}

fn World.catalog(self, policy: Policy) -> Catalog {
  declared = @order.map(at => {
    Edition { name: @names[at], parents: @parents[at].map(parent => @names[parent]) }
  })

  workarounds = [Workaround { id: "tape", marks: @marks_of(2) }]
  first = Notice { id: "0", marks: @marks_of(0), workarounds }
  Catalog(declared, [first, Notice { id: "1", marks: @marks_of(1) }], policy)
}

fn World.status(self, subject: Int, at: Int, policy: Policy) -> Status {
  if @marks[subject][at] is some(own) { return own }
  above = @parents[at].map(parent => @status(subject, parent, policy))
  if policy == :first_parent and @disagree(subject, at, policy) { return above[0] }
  preferred: List<Status> = match policy {
    :any_parent | :first_parent => [:applies, :fixed, :absent]
    :all_parents => [:fixed, :absent, :applies]
    :fix_wins => [:fixed, :applies, :absent]
  }

  preferred.first_where(status => above.has(status)) else :absent
}

fn World.applies(self, subject: Int, at: Int, policy: Policy) -> Bool {
  @status(subject, at, policy) == :applies
}

fn World.disagree(self, subject: Int, at: Int, policy: Policy) -> Bool {
  0 < @parents[at].count(parent => @applies(subject, parent, policy)) < @parents[at].size
}

fn World.verdict(self, subject: Int, at: Int, policy: Policy) -> Verdict {
  Verdict {
    status: @status(subject, at, policy),
    parents_disagree: @disagree(subject, at, policy),
    depends_on_policy: Policy.all.any(other => {
      @applies(subject, at, other) != @applies(subject, at, policy)
    }),
  }
}

// Goes down a generation at a time, until one has a free edition.
fn World.nearest_free(self, start: Int, chosen: [Int], policy: Policy) -> List<FreeEdition> {
  var generation: List<Int> = [start]
  for steps in 1..@order.size {
    generation = @order.filter(at => @parents[at].any(parent => generation.has(parent)))
    free = generation.filter(at => not chosen.any(notice => @applies(notice, at, policy)))
    if free.is_empty() { continue }
    return free.map(at => FreeEdition {
      edition: @names[at],
      steps,
      depends_on_policy: chosen.any(notice => @verdict(notice, at, policy).depends_on_policy),
    })
  }

  []
}

test "verdicts and reports match the model" (seed: u64, policy: Policy) {
  world = random_world(seed)
  catalog = world.catalog(policy)
  for at, name in world.names {
    verdicts = List.filled_by(3, subject => world.verdict(subject, at, policy))
    expect catalog.verdict(name, "0") == verdicts[0] and catalog.verdict(name, "1") == verdicts[1]
    expect catalog.explain_workaround(name, "0", "tape").verdict == verdicts[2]

    report = catalog.report(name)
    applies = verdicts.map(verdict => verdict.status == :applies)
    expect report.affecting.map(finding => finding.notice)
      == [0, 1].filter(notice => applies[notice]).map(notice => "{notice}")
    expect report.affecting.sum(finding => finding.workarounds.size)
      == if applies[0] and applies[2] { 1 } else { 0 }

    subjects: List<Int> = if applies[0] { [0, 2, 1] } else { [0, 1] }
    expect report.flags.map(flag => flag.verdict)
      == subjects
        .map(subject => verdicts[subject])
        .filter(verdict => verdict.parents_disagree or verdict.depends_on_policy)
  }
}

test "each deciding path is a line of descent from its mark" (seed: u64, policy: Policy) {
  world = random_world(seed)
  catalog = world.catalog(policy)
  for at, name in world.names {
    explanation = catalog.explain(name, "0")
    path = explanation.path.map(step => world.names.find(step.edition) else panic("no such name"))
    expect path.last() == at
    expect explanation.mark?.status() == world.marks[0][path[0]]
    expect (explanation.mark is none) == (world.status(0, at, policy) == :absent)
    for step in 1..path.size {
      expect world.parents[path[step]].has(path[step - 1]) and world.marks[0][path[step]] is none
      expect world.status(0, path[step - 1], policy) == world.status(0, at, policy)
    }
  }
}

test "the nearest free descendants match the model" (seed: u64, policy: Policy) {
  world = random_world(seed)
  catalog = world.catalog(policy)
  choices: List<List<Int>> = [[], [0], [1], [1, 0]]
  for at, name in world.names {
    for chosen in choices {
      expect catalog.nearest_free(name, chosen.map(notice => "{notice}"))
        == world.nearest_free(at, chosen, policy)
          .sorted_by(free => catalog.editions().find(free.edition) else panic("no such name"))
    }
  }
}

test "new names don't even change the order of an answer" (seed: u64, policy: Policy) {
  world = random_world(seed)
  renamed = World { ..world, names: world.names.reversed() }
  expect numbered_answers(world, policy) == numbered_answers(renamed, policy)
}

// Returns each edition's deciding path and nearest free descendants, with numbers for names.
fn numbered_answers(world: World, policy: Policy) -> List<List<Int?>> {
  catalog = world.catalog(policy)
  var answers = List<List<Int?>>()
  for name in world.names {
    answers.push(catalog.explain(name, "0").path.map(step => world.names.find(step.edition)))
    answers.push(catalog.nearest_free(name, ["0"]).map(free => world.names.find(free.edition)))
  }

  answers
}
