// Compares decisions under the sample scheme with a slow model, on generated families. The model
// tries every way of settling the pending claims, and calls none of the library's rules.
import random
import ./decision { Decision, decide }
import ./facts {
  Disability, DisabilityCertificate, Event, IncomeCertificate, MaritalChange, Paper, Pensioner,
  Relation, Relative, always,
}
import ./family { Family }
import ./samples { certified, date, sample_scheme }
import ./share { Share }
import ./succession { is_holding_up, missing_documents, next_in_line }

// Of a fact's eight rolls, one leaves it uncertified, and one certifies it against the claim.
type Roll = Int where 0 <= it <= 7
const uncertified = 3
const against = 4

type Branch = Int where 0 <= it <= 2
type Decades = Int where 1 <= it <= 4  // With so few ages, there are often twins.
type Kin = son | daughter | mother | father

data Papers { birth: Roll, alive: Roll, single: Roll, income: Roll, paper: Roll, disability: Roll? }
data Dependant { kin: Kin, branch: Branch, decades: Decades, papers: Papers }

data Draft { wives: [Papers; 3], widows: Branch, dependants: List<Dependant> }
  where dependants.size <= 6

data Person { relation: Relation, branch: Int, age: Int, papers: Papers }

fn people_in(draft: Draft) -> List<Person> {
  wives = List.filled_by(3, branch => Person {
    relation: :wife,
    branch,
    age: 60,
    papers: Papers {
      ..draft.wives[branch],
      alive: if branch < draft.widows { draft.wives[branch].alive } else { against },
    },
  })

  wives + draft.dependants.map(each => Person {
    relation: Relation.from_name(each.kin.name) else panic("every kin is a relation"),
    branch: each.branch,
    age: each.decades * 10,
    papers: each.papers,
  })
}

fn entry_for(index: Int, person: Person) -> Relative {
  papers = person.papers
  recently = date("2026-06-01")
  var relative = Relative { name: "P{index}", relation: person.relation }
  if person.relation is :son | :daughter { relative.other_parent = "P{person.branch}" }
  relative.birth = Event {
    on: date("{2026 - person.age}-06-01"),
    certified: papers.birth != uncertified,
  }

  if papers.alive is 3 | 4 {
    relative.death = Event { on: recently, certified: papers.alive == against }
  }

  if papers.single is 3 | 4 {
    relative.marital_changes = [
      MaritalChange { became: :married, on: recently, certified: papers.single == against },
    ]
  }

  if papers.income != uncertified {
    relative.income_certificates = [
      IncomeCertificate { monthly: if papers.income == against { 9000 } else { 0 }, valid: always },
    ]
  }

  if papers.disability is some(roll) {
    certificate = DisabilityCertificate { percent: if roll == against { 39 } else { 40 } }
    relative.disability = Disability {
      certificates: if roll == uncertified { [] } else { [certificate] },
    }
  }

  if papers.paper != uncertified {
    relative.papers = [
      Paper { name: "proof of marriage" },
      Paper { name: "dependency certificate" },
    ]
  }

  relative
}

fn entries_for(people: [Person]) -> List<Relative> {
  List.filled_by(people.size, index => entry_for(index, people[index]))
}

fn decided(relatives: List<Relative>) -> Decision {
  family = Family(Pensioner { name: "Ram", death: certified("2026-03-15") }, relatives)
  decide(sample_scheme(), family, date("2027-01-08"))
}

const no_class = 9

// The classes that this person could end up in, numbered from 0 for a widow to 5 for a father.
fn possible_classes(person: Person) -> List<Int> {
  Papers { birth, alive, single, income, paper, disability } = person.papers
  is_child = person.relation is :son | :daughter
  has_paper: Roll = if paper == uncertified { uncertified } else { 0 }
  has_birth: Roll = if birth == uncertified { uncertified } else { 0 }
  is_young: Roll = if birth != uncertified and person.age >= 25 { against } else { has_birth }
  classes: List<(Bool, List<Roll>)> = [
    (person.relation == :wife, [alive, single, has_paper]),
    (is_child, [alive, is_young, single, income]),
    (is_child, [alive, has_birth, disability else against, income]),
    (person.relation == :daughter, [alive, has_birth, single, income]),
    (person.relation == :mother, [alive, income, has_paper]),
    (person.relation == :father, [alive, income, has_paper]),
  ]

  var possible = List<Int>()
  for class, (is_open, rolls) in classes {
    if not is_open or rolls.has(against) { continue }
    possible.push(class)
    if not rolls.has(uncertified) { return possible }
  }

  possible + [no_class]
}

const whole = 360  // Up to three branches, and up to six people in one, divide this exactly.

fn units(share: Share) -> Int {
  expect whole % share.denominator == 0
  share.numerator * whole / share.denominator
}

fn settled_shares(people: [Person], classes: [Int]) -> List<Int> {
  everyone = List.filled_by(people.size, index => index)
  var lines =
    [0, 1, 2].map(branch => everyone.filter(i => classes[i] <= 3 and people[i].branch == branch))
  lines.retain(line => not line.is_empty())
  if lines.is_empty() { lines = [everyone.filter(i => classes[i] != no_class)] }

  ranks = everyone.map(i => classes[i] * 100 - if 1 <= classes[i] <= 3 { people[i].age } else { 0 })
  var shares = List.filled(people.size, 0)
  for line in lines {
    first = line.filter(i => line.all(other => ranks[i] <= ranks[other]))
    for i in first { shares[i] = whole / lines.size / first.size }
  }

  shares
}

fn settlements(choices: [List<Int>]) -> List<List<Int>> {
  var ways: List<List<Int>> = [[]]
  for classes in choices {
    ways = ways.flat_map(way => classes.map(class => way + [class]))
  }

  ways
}

// For each person, the least that they could be due, and what more they get if every claim
// succeeds.
fn model_awards(people: [Person], choices: [List<Int>]) -> List<(Int, Int)> {
  outcomes = settlements(choices).map(way => settled_shares(people, way))
  List.filled_by(people.size, i => {
    least = outcomes.map(shares => shares[i]).min() else panic("there's always an outcome")
    (least, outcomes[0][i] - least)
  })
}

test "each person is paid the least that they could be due, and the rest is held" (draft: Draft) {
  people = people_in(draft)
  awards = decided(entries_for(people)).findings
    .map(each => (units(each.award.paid), units(each.award.held)))
  expect awards == model_awards(people, people.map(possible_classes))
}

test "those next in line are those who gain when someone drops out" (draft: Draft) {
  people = people_in(draft)
  decision = decided(entries_for(people))
  before = model_awards(people, people.map(possible_classes))
  for leaver, finding in decision.findings {
    if finding.award.is_nothing() { continue }
    var choices = people.map(possible_classes)
    choices[leaver] = [no_class]
    var gainers = List<(Text, Int, Int)>()
    for i, (paid, held) in model_awards(people, choices) {
      if paid > before[i].0 or held > before[i].1 { gainers.push(("P{i}", paid, held)) }
    }

    expect next_in_line(decision, leaver)
        .map(each => ("{each.name}", units(each.award.paid), units(each.award.held)))
      == gainers
  }
}

test "once the holdups are settled, no other document changes a share" (draft: Draft) {
  people = people_in(draft)
  decision = decided(entries_for(people))
  is_asked = List.filled_by(people.size, i => is_holding_up(decision, i))
  expect is_asked.has(true) == decision.findings.any(finding => not finding.award.held.is_nothing())
  for i, finding in decision.findings {
    if is_asked[i] { expect not missing_documents(finding).is_empty() }
  }

  choices = people.map(possible_classes)
  for way in settlements(choices) {
    others_succeed =
      List.filled_by(people.size, i => if is_asked[i] { way[i] } else { choices[i][0] })
    expect settled_shares(people, way) == settled_shares(people, others_succeed)
  }
}

test "losing someone's certificates never raises anyone's payment" (draft: Draft) {
  relatives = entries_for(people_in(draft))
  before = decided(relatives)
  for loser in 0..relatives.size {
    var thinner = copy relatives
    edit relative = thinner[loser]
    if edit relative.birth is some(birth) { birth.certified = false }
    if edit relative.death is some(death) { death.certified = false }
    if edit relative.disability is some(disability) { disability.certificates = [] }
    for edit change in relative.marital_changes { change.certified = false }
    relative.income_certificates = []
    relative.papers = []
    for i, finding in decided(thinner).findings {
      expect units(finding.award.paid) <= units(before.findings[i].award.paid)
    }
  }
}

test "the order of entry makes no difference" (draft: Draft, seed: u64) {
  var relatives = entries_for(people_in(draft))
  before = Map.of(decided(relatives).findings, finding => (finding.name, finding.award))
  var rng = random.new(seed)
  rng.shuffle(edit relatives)
  expect Map.of(decided(relatives).findings, finding => (finding.name, finding.award)) == before
}
