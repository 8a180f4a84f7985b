// Why a family is refused, and what the clerk is told.
import ./facts { Name }

pub const max_days_to_birth = 300  // from a parent's death

pub table Mistake                 | advice: Str {
  // Money
  rates_start_together            | "two rates have the same from, so remove one or correct its date"
  returned_too_much               | "the payments total less than zero, so correct an amount, or enter the payment that was returned"

  // Names and parents
  repeated_name                   | "someone else has this name, so add something that tells them apart"
  no_other_parent                 | "give other_parent, which is the pensioner's own name if there's no other"
  unknown_other_parent            | "other_parent must name a wife, husband or partner who is listed"
  not_a_child                     | "only a son or a daughter has an other_parent"

  // Births
  death_before_birth              | "the death is before the birth"
  spouse_or_parent_not_yet_born   | "a spouse, partner or parent can't be born after the pensioner's death, so correct one of the dates, or the relation"
  child_too_late_for_pensioner    | "the birth is more than {max_days_to_birth} days after the pensioner's death, so correct one of the dates, or the relation"
  child_too_late_for_other_parent | "the birth is more than {max_days_to_birth} days after other_parent's death, so correct one of the dates, or other_parent"
  no_younger_than_parent          | "the child isn't born later than their other_parent, so correct one of the births, or other_parent"

  // Marital changes
  change_before_birth             | "a marital change is before the birth"
  change_after_death              | "a marital change is after this person's own death, so correct one of the dates"
  changes_on_one_day              | "two marital changes have the same date"
  not_a_spouses_change            | "a spouse's first marital change must be a divorce from the pensioner, or a marriage after the pensioner's death"
  no_marriage_to_end              | "a divorce or widowhood has no marriage before it, so enter that marriage in marital_changes, or correct the change"

  // Certificates
  certificate_before_since        | "a disability certificate has a date before the disability's since"
  certificate_without_from        | "a certificate with no from may be later than another of its kind, so give its from, or an until that's before the others start"
  certificates_start_together     | "two certificates of one kind start on the same day"
}

// `parent` is given where the slip is as likely to be in their entry.
pub data InvalidFamily { name: Name, mistake: Mistake, parent: Name? = none }

pub InvalidFamily is Shown {
  fn text(self) -> Text {
    also = if @parent is some(parent) { " and {parent}" } else { "" }
    "{@name}{also}: {@mistake.advice}"
  }
}
