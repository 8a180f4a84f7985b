// Compares decisions with a slow model, on generated families, under both the sample scheme and a
// generated one. The model tries every way of settling the pending claims, and calls none of the
// library's rules.
import random
import ./allotment { best_share }
import ./decision { Decision, decide }
import ./facts {
  Disability, DisabilityCertificate, Event, IncomeCertificate, MaritalChange, MaritalStatus, Name,
  Paper, Relation, Relative, always,
}
import ./mistakes { InvalidFamily }
import ./report { Report, report_on }
import ./samples { anyone, certified, date, family_with, sample_scheme }
import ./scheme { Branches, Class, Group, Order, Scheme }
import ./share { Share }
import ./succession { holdups_of }

// Of a fact's eight rolls, one leaves it uncertified, and one certifies it against the claim.
type Roll = Int where 0 <= it <= 7
const uncertified = 3
const against = 4

// The first three people each head a branch, and the last branch is the pensioner's own.
type Branch = Int where 0 <= it <= 3
const own_branch = 3

type Decades = Int where 1 <= it <= 4  // With so few ages, there are often twins.
type Mate = wife | husband | partner
type Certificate = birth | income | disability
type Kin = son | daughter | mother | father | brother | sister

data Papers { birth: Roll, alive: Roll, single: Roll, income: Roll, paper: Roll, disability: Roll? }
data Dependant { kin: Kin, branch: Branch, decades: Decades, papers: Papers }

data Head { mate: Mate, decades: Decades, papers: Papers }

data DraftClass {
  new_group: Branches?,
  closed_to: List<Relation>,
  order: Order,
  has_age_limit: Bool,
  barred_statuses: List<MaritalStatus>,
  has_income_limit: Bool,
  needs_disability: Bool,
  needs_paper: Bool,
  listed_certificate: Certificate?,
}

data Draft {
  heads: [Head; 3],
  survivors: Branch,
  dependants: List<Dependant>,
  classes: [DraftClass; 4],
} where dependants.size <= 6

data Person { relation: Relation, branch: Int, age: Int, papers: Papers }

fn people_in(draft: Draft) -> List<Person> {
  heads = List.filled_by(3, branch => {
    Head { mate, decades, papers } = draft.heads[branch]
    Person {
      relation: Relation.from_name(mate.name) else panic("every mate is a relation"),
      branch,
      age: 20 + decades * 10,
      papers: Papers {
        ..papers,
        alive: if branch < draft.survivors { papers.alive } else { against },
      },
    }
  })

  // A child is younger than their own parent, but may be older than another branch's head.
  heads + draft.dependants.map(each => {
    branch = if each.kin is :son | :daughter { each.branch } else { own_branch }
    age = each.decades * 10
    Person {
      relation: Relation.from_name(each.kin.name) else panic("every kin is a relation"),
      branch,
      age: if branch == own_branch { age } else { min(age, heads[branch].age - 10) },
      papers: each.papers,
    }
  })
}

// Every limit is the same as in the sample scheme.
fn scheme_in(draft: Draft) -> Scheme {
  var groups = List<(Branches, List<Class>)>()
  for index, each in draft.classes {
    if index == 0 or each.new_group is not none { groups.push((each.new_group else :separate, [])) }
    edit group = groups[groups.size - 1]
    var relations = Relation.all.filter(relation => not each.closed_to.has(relation))
    if group.0 == :separate {
      relations.retain(relation => relation is not :mother | :father | :brother | :sister)
    }

    statuses = MaritalStatus.all.filter(status => not each.barred_statuses.has(status))
    var papers: List<Name> = if each.needs_paper { ["proof of marriage"] } else { [] }
    if each.listed_certificate is some(kind) { papers.push("{kind.name} certificate") }
    group.1.push(Class {
      name: "class {index}",
      relations: if relations.is_empty() { [:son] } else { relations },
      order: each.order,
      under_age: if each.has_age_limit { 25 } else { none },
      marital_statuses: if statuses.size is 0 | 4 { none } else { statuses },
      income_below: if each.has_income_limit { 9000 } else { none },
      min_disability: if each.needs_disability { 40 } else { none },
      papers,
    })
  }

  Scheme {
    name: "Generated",
    groups: groups.map(((branches, classes)) => Group { branches, classes }),
  }
}

fn either_scheme(draft: Draft) -> Scheme {
  if each(true, false) { sample_scheme() } else { scheme_in(draft) }
}

fn entry_for(index: Int, person: Person) -> Relative {
  papers = person.papers
  recently = date("2026-06-01")
  var relative = Relative { name: "P{index}", relation: person.relation }
  if person.relation is :son | :daughter {
    relative.other_parent = if person.branch == own_branch { "Ram" } else { "P{person.branch}" }
  }

  relative.birth = Event {
    on: date("{2026 - person.age}-06-01"),
    certified: papers.birth != uncertified,
  }

  if papers.alive == uncertified or papers.alive == against {
    relative.death = Event { on: recently, certified: papers.alive == against }
  }

  if papers.single == uncertified or papers.single == against {
    relative.marital_changes = [
      MaritalChange { became: :married, on: recently, certified: papers.single == against },
    ]
  }

  if papers.income != uncertified {
    relative.income_certificates = [
      IncomeCertificate { monthly: if papers.income == against { 9000 } else { 0 }, valid: always },
    ]
  }

  if papers.disability is some(roll) {
    certificate = DisabilityCertificate { percent: if roll == against { 39 } else { 40 } }
    relative.disability = Disability {
      certificates: if roll == uncertified { [] } else { [certificate] },
    }
  }

  if papers.paper != uncertified {
    relative.papers = [
      Paper { name: "proof of marriage" },
      Paper { name: "dependency certificate" },
    ]
  }

  relative
}

fn entries_for(people: [Person]) -> List<Relative> {
  List.filled_by(people.size, index => entry_for(index, people[index]))
}

fn decided(scheme: Scheme, relatives: List<Relative>) -> Decision {
  decide(scheme, family_with(relatives), date("2027-01-08"))
}

fn reported(scheme: Scheme, people: [Person]) -> Report {
  report_on(scheme, family_with(entries_for(people)), date("2027-01-08"))
}

// The model numbers a scheme's classes from 0, straight through its groups.
data Tier { group: Int, is_pooled: Bool, class: Class }

const no_class = 9

fn tiers_of(scheme: Scheme) -> List<Tier> {
  var tiers = List<Tier>()
  for index, group in scheme.groups {
    for class in group.classes {
      tiers.push(Tier { group: index, is_pooled: group.branches == :pooled, class })
    }
  }

  tiers
}

fn status_of(person: Person) -> MaritalStatus {
  if person.papers.single == against or person.relation is :mother | :father { return :married }
  if person.relation is :wife | :husband { :widowed } else { :unmarried }
}

fn roll_for(roll: Roll, is_barred: Bool) -> Roll {
  if roll == uncertified { uncertified } else if is_barred { against } else { 0 }
}

// How this person fares on each of the class's conditions, with the document that settles it.
fn rolls_in(class: Class, person: Person) -> List<(Roll, Text)> {
  Papers { birth, alive, single, income, paper, disability } = person.papers
  var rolls: List<(Roll, Text)> = []
  if class.under_age is not none or class.order == :eldest_first {
    rolls.push(
      (roll_for(birth, class.under_age is not none and person.age >= 25), "birth certificate")
    )
  }

  rolls.push((alive, "death certificate"))
  if class.marital_statuses is some(allowed) {
    is_barred = not allowed.has(status_of(person))
    fails_either_way = is_barred and not allowed.has(:married)
    rolls.push(
      (if fails_either_way { against } else { roll_for(single, is_barred) }, "marriage certificate")
    )
  }

  if class.income_below is not none { rolls.push((income, "income certificate")) }
  if class.min_disability is not none {
    rolls.push((disability else against, "disability certificate"))
  }

  for name in class.papers {
    roll = match name {
      "birth certificate" => birth
      "income certificate" => income
      "disability certificate" => disability else uncertified
      else => paper
    }

    rolls.push((roll_for(roll, false), name))
  }

  rolls
}

fn lacked_in(class: Class, person: Person) -> List<Text> {
  rolls_in(class, person)
    .filter(((roll, _)) => roll == uncertified)
    .map(((_, document)) => document)
}

// The classes that this person could end up in, from the best.
fn possible_classes(tiers: [Tier], person: Person) -> List<Int> {
  var possible = List<Int>()
  for index, tier in tiers {
    rolls = rolls_in(tier.class, person).map(((roll, _)) => roll)
    if not tier.class.relations.has(person.relation) or rolls.has(against) { continue }
    possible.push(index)
    if not rolls.has(uncertified) { return possible }
  }

  possible + [no_class]
}

fn choices_of(tiers: [Tier], people: [Person]) -> List<List<Int>> {
  people.map(person => possible_classes(tiers, person))
}

const whole = 30_240  // Up to four branches, and up to nine people in one, divide this exactly.

fn units(share: Share) -> Int {
  expect whole % share.denominator == 0
  share.numerator * whole / share.denominator
}

// The lowest rank in a line comes first.
fn rank(tiers: [Tier], person: Person, class: Int) -> Int {
  greatest_possible_age = if person.papers.birth == uncertified { 99 } else { person.age }
  class * 100 - if tiers[class].class.order == :eldest_first { greatest_possible_age } else { 0 }
}

fn settled_shares(tiers: [Tier], people: [Person], classes: [Int]) -> List<Int> {
  var shares = List.filled(people.size, 0)
  qualified = List.filled_by(people.size, index => index).filter(i => classes[i] != no_class)
  group = qualified.map(i => tiers[classes[i]].group).min() else return shares
  in_group = qualified.filter(i => tiers[classes[i]].group == group)
  lines = in_group.group_by(i => if tiers[classes[i]].is_pooled { 0 } else { people[i].branch })
  for _, line in lines {
    best = line.map(i => rank(tiers, people[i], classes[i])).min()
    first = line.filter(i => rank(tiers, people[i], classes[i]) == best)
    for i in first { shares[i] = whole / lines.size / first.size }
  }

  shares
}

fn settlements(choices: [List<Int>]) -> List<List<Int>> {
  var ways: List<List<Int>> = [[]]
  for classes in choices {
    ways = ways.flat_map(way => classes.map(class => way + [class]))
  }

  ways
}

// For each person, the least that they could be due, and what more they get if every claim
// succeeds.
fn model_awards(tiers: [Tier], people: [Person], choices: [List<Int>]) -> List<(Int, Int)> {
  outcomes = settlements(choices).map(way => settled_shares(tiers, people, way))
  List.filled_by(people.size, i => {
    least = outcomes.map(shares => shares[i]).min() else panic("there's always an outcome")
    (least, outcomes[0][i] - least)
  })
}

test "each person is paid the least that they could be due, and the rest is held" (draft: Draft) {
  scheme = either_scheme(draft)
  tiers = tiers_of(scheme)
  people = people_in(draft)
  awards = decided(scheme, entries_for(people)).findings
    .map(each => (units(each.award.paid), units(each.award.held)))
  expect awards == model_awards(tiers, people, choices_of(tiers, people))
}

test "a person's best share is the most that any settlement gives them" (draft: Draft) {
  scheme = either_scheme(draft)
  tiers = tiers_of(scheme)
  people = people_in(draft)
  outcomes = settlements(choices_of(tiers, people)).map(way => settled_shares(tiers, people, way))
  standings = decided(scheme, entries_for(people)).findings.map(each => each.standing)
  for i in 0..people.size {
    expect units(best_share(standings, i)) == outcomes.map(shares => shares[i]).max()
  }
}

test "those next in line are those who gain when someone drops out" (draft: Draft) {
  scheme = either_scheme(draft)
  tiers = tiers_of(scheme)
  people = people_in(draft)
  before = model_awards(tiers, people, choices_of(tiers, people))
  var expected = List<(Text, List<(Text, Int, Int)>)>()
  for leaver, award in before {
    if award == (0, 0) { continue }
    var choices = choices_of(tiers, people)
    choices[leaver] = [no_class]
    var gainers = List<(Text, Int, Int)>()
    for i, (paid, held) in model_awards(tiers, people, choices) {
      if paid > before[i].0 or held > before[i].1 { gainers.push(("P{i}", paid, held)) }
    }

    expected.push(("P{leaver}", gainers))
  }

  listed = reported(scheme, people).next_in_line.map(
    line => (
      "{line.after}",
      line.successors.map(each => ("{each.name}", units(each.award.paid), units(each.award.held))),
    )
  )
  expect listed == expected
}

test "a person is behind those who would shut them out if only the two qualified" (draft: Draft) {
  scheme = either_scheme(draft)
  tiers = tiers_of(scheme)
  people = people_in(draft)
  choices = choices_of(tiers, people)
  for person, entry in reported(scheme, people).relatives {
    proven = choices[person][choices[person].size - 1]
    class = if proven == no_class { choices[person][0] } else { proven }
    var ahead = List
      .filled_by(people.size, rival => rival)
      .filter(
        rival => rival != person
          and class != no_class
          and settled_shares(tiers, [people[person], people[rival]], [class, choices[rival][0]])[0]
            == 0
      )

    ahead.sort_by(rival => {
      best = choices[rival][0]
      branch = if tiers[best].is_pooled or people[rival].branch == own_branch {
        -1
      } else {
        people[rival].branch
      }

      (tiers[best].group, branch, rank(tiers, people[rival], best))
    })

    expect entry.behind.map(name => "{name}") == ahead.map(rival => "P{rival}")
  }
}

test "once the holdups are settled, no other document changes a share" (draft: Draft) {
  scheme = either_scheme(draft)
  tiers = tiers_of(scheme)
  people = people_in(draft)
  decision = decided(scheme, entries_for(people))
  asked = List.filled_by(people.size, i => holdups_of(decision, i))
  expect asked.any(documents => not documents.is_empty())
    == decision.findings.any(finding => not finding.award.held.is_nothing())

  choices = choices_of(tiers, people)
  for way in settlements(choices) {
    others_succeed = List.filled_by(
      people.size,
      i => choices[i].first_where(
        class => class == way[i]
          or lacked_in(tiers[class].class, people[i]).any(document => not asked[i].has(document))
      ) else panic("a settlement is made of the choices"),
    )
    expect settled_shares(tiers, people, way) == settled_shares(tiers, people, others_succeed)
  }
}

// A class is worth asking about if the person could be paid in it, unless they have that much now.
fn model_holdups(tiers: [Tier], people: [Person], person: Int, paid: Int) -> List<Text> {
  choices = choices_of(tiers, people)
  var documents = List<Text>()
  for class in choices[person][..choices[person].size - 1] {
    var upheld = copy choices
    upheld[person] = [class]
    shares = settlements(upheld).map(way => settled_shares(tiers, people, way)[person])
    if shares.all(share => share == 0) or (paid > 0 and shares[0] == paid) { continue }
    for document in lacked_in(tiers[class].class, people[person]) {
      documents.push_unique(document)
    }
  }

  documents
}

test "a report names as holdups just the documents that could gain their owner something" (
  draft: Draft,
) {
  scheme = either_scheme(draft)
  tiers = tiers_of(scheme)
  people = people_in(draft)
  var expected = List<(Text, List<Text>)>()
  for i, (paid, _) in model_awards(tiers, people, choices_of(tiers, people)) {
    documents = model_holdups(tiers, people, i, paid)
    if not documents.is_empty() { expected.push(("P{i}", documents)) }
  }

  expect reported(scheme, people).holdups.map(each => ("{each.name}", each.documents)) == expected
}

test "losing someone's certificates never raises anyone's payment" (draft: Draft) {
  scheme = either_scheme(draft)
  relatives = entries_for(people_in(draft))
  before = decided(scheme, relatives)
  for loser in 0..relatives.size {
    var thinner = copy relatives
    edit relative = thinner[loser]
    if edit relative.birth is some(birth) { birth.certified = false }
    if edit relative.death is some(death) { death.certified = false }
    if edit relative.disability is some(disability) { disability.certificates = [] }
    for edit change in relative.marital_changes { change.certified = false }
    relative.income_certificates = []
    relative.papers = []
    for i, finding in decided(scheme, thinner).findings {
      expect units(finding.award.paid) <= units(before.findings[i].award.paid)
    }
  }
}

fn has_a_child_as_old_as_their_parent(relatives: [Relative]) -> Bool {
  relatives.any(
    child => relatives.any(
      parent => child.other_parent == parent.name
        and child.birth is some(born)
        and parent.birth is some(parents)
        and born.on <= parents.on
    )
  )
}

test "whatever date of birth is given without a certificate, nobody is overpaid" (draft: Draft) {
  scheme = either_scheme(draft)
  relatives = entries_for(people_in(draft))
  due = decided(scheme, relatives)
  for person in 0..relatives.size {
    // These are before, level with, between and after the others' dates.
    for year in [1950, 2006, 2011, 2020] {
      var guessed = copy relatives
      guessed[person].birth = Event { on: date("{year}-06-01") }
      if has_a_child_as_old_as_their_parent(guessed) {
        expect family_with(guessed) fails InvalidFamily { mistake: :no_younger_than_parent, .. }
        continue
      }

      for i, finding in decided(scheme, guessed).findings {
        expect units(finding.award.paid) <= units(due.findings[i].award.paid)
      }
    }
  }
}

test "before its date, a rejection settles what's pending, and takes no payment away" (
  draft: Draft,
) {
  scheme = either_scheme(draft)
  tiers = tiers_of(scheme)
  people = people_in(draft)
  var relatives = entries_for(people), choices = choices_of(tiers, people)
  var before = decided(scheme, relatives)
  for person in 0..people.size {
    relatives[person].rejection = certified("2027-01-09")
    after = decided(scheme, relatives)
    for i, finding in after.findings {
      expect units(finding.award.paid) >= units(before.findings[i].award.paid)
    }

    choices[person] = [choices[person][choices[person].size - 1]]
    expect after.findings.map(each => (units(each.award.paid), units(each.award.held)))
      == model_awards(tiers, people, choices)
    before = after
  }
}

test "the order of entry makes no difference" (draft: Draft, seed: u64) {
  scheme = either_scheme(draft)
  var relatives = entries_for(people_in(draft))
  before = Map.of(decided(scheme, relatives).findings, finding => (finding.name, finding.award))
  var rng = random.new(seed)
  rng.shuffle(edit relatives)
  expect Map.of(decided(scheme, relatives).findings, finding => (finding.name, finding.award))
    == before
}
