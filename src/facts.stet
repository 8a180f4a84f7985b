// What a clerk enters about a pensioner and each relative.
import json { Json }
import time { Date }
import unicode

// Names are printed in reports, where a line break or an escape could forge a line.
pub type Name = Text
  where it.chars.any(c => is_visible(c)) and not it.chars.any(c => c.is_unsafe_to_print()),
    "must be one line of text, and not blank"

fn is_visible(c: Char) -> Bool { not c.is_space() and not unicode.is_default_ignorable(c) }

pub type SignedRupees = Decimal(2)
pub type Rupees = SignedRupees where it >= 0
pub type Percent = Int where 0 <= it <= 100

pub type MaritalStatus = unmarried | married | divorced | widowed

// A partner is the other parent of a child who was born outside a valid marriage.
pub type Role = spouse | partner | child | other

// `usual_status` applies until the first change that's entered.
pub table Relation | role: Role | usual_status: MaritalStatus {
  wife             | :spouse    | :widowed
  husband          | :spouse    | :widowed
  partner          | :partner   | :unmarried
  son              | :child     | :unmarried
  daughter         | :child     | :unmarried
  mother           | :other     | :married
  father           | :other     | :married
  brother          | :other     | :unmarried
  sister           | :other     | :unmarried
}

pub fn Relation.heads_a_branch(self) -> Bool { @role is :spouse | :partner }

// Something that's reported to have happened. It's certified once the office has accepted proof.
pub data Event { on: Date, certified: Bool = false }

pub table MaritalEvent | status: MaritalStatus | certificate: Str {
  married              | :married              | "marriage certificate"
  divorced             | :divorced             | "divorce decree"
  widowed              | :widowed              | "spouse's death certificate"
}

pub data MaritalChange { became: MaritalEvent, on: Date, certified: Bool = false }

// The days that a document covers, including both ends. An end that's left out is open.
pub data Period { from: Date?, until: Date? }
  where not (from is some(first) and until is some(last) and last < first), "ends before it begins"

pub const always = Period { from: none, until: none }

pub const earliest_date = Date { year: 0, month: 1, day: 1 }

pub fn Period.first_day(self) -> Date { @from else earliest_date }

pub fn Period.covers(self, day: Date) -> Bool {
  @first_day() <= day and not (@until is some(last) and last < day)
}

pub fn Period.ends_before(self, other: Period) -> Bool {
  @until is some(last) and other.from is some(first) and last < first
}

pub data IncomeCertificate { monthly: Rupees, valid: Period }
pub data DisabilityCertificate { percent: Percent, valid: Period = always }

// A claim to be disabled, which may have no certificate yet.
pub data Disability { since: Date? = none, certificates: List<DisabilityCertificate> = [] }

// Any other document that a scheme asks for by name.
pub data Paper { name: Name, valid: Period = always }

// The whole pension before relief. A rate lasts until the next one starts.
pub data Rate { from: Date, monthly: Rupees }

// A negative amount is money returned. `through` is the last day that it was for.
pub data Payment { amount: SignedRupees, through: Date }

pub data Pensioner { name: Name, death: Event, rates: List<Rate> = [] }

pub data Relative {
  name: Name,
  relation: Relation,
  other_parent: Name? = none,  // for a child, the spouse or partner whose branch they're in
  birth: Event? = none,
  death: Event? = none,
  rejection: Event? = none,  // an order that rejects the claim, whatever the other facts are
  marital_changes: List<MaritalChange> = [],
  income_certificates: List<IncomeCertificate> = [],
  disability: Disability? = none,
  papers: List<Paper> = [],
  payments: List<Payment> = [],
}

// The total is wider than any one amount, so that no list of payments overflows it.
pub fn Relative.paise_received(self) -> i128 { @payments.sum(each => i128(each.amount.units)) }

// No two marital changes have one date, and no two certificates of a kind start on one day.
pub spec fn Relative.has_no_ties(self) -> Bool {
  @marital_changes.all_distinct(change => change.on)
    and @income_certificates.all_distinct(each => each.valid.first_day())
    and (if @disability is some(disability) {
      disability.certificates.all_distinct(each => each.valid.first_day())
    })
}

// Nobody dies before they're born, each marital change is within their life, and no certificate is
// dated before the disability that it certifies.
pub spec fn Relative.has_dates_in_order(self) -> Bool {
  (if @birth is some(birth) {
    (if @death is some(death) { birth.on <= death.on })
      and every change in @marital_changes { birth.on <= change.on }
  })
    and (if @death is some(death) {
      every change in @marital_changes { change.on <= death.on }
    })
    and (if @disability is some(disability) and disability.since is some(since) {
      every each in disability.certificates {
        (if each.valid.from is some(first) { since <= first })
          and (if each.valid.until is some(last) { since <= last })
      }
    })
}

pub Pensioner is Json
pub Relative is Json
