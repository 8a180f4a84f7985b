// How a relative fares in one class of a scheme, on one day.
import json { Json }
import time { Date }
import ./facts { MaritalStatus, Percent, Rupees }

pub type Verdict =
  | eligible
  | pending(missing: List<Text>)  // the names of the documents that would decide it
  | ineligible(reasons: List<Reason>)

pub type Reason =
  | not_yet_born
  | died(Date)
  | rejected(Date)
  | too_old
  | marital_status(MaritalStatus)
  | income_too_high(Rupees)
  | no_disability_claimed
  | disability_too_low(Percent)

pub Verdict is Json
