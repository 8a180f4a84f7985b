// Sets what one person has received against what they're due. Nobody else's payments come into it.
import ./facts { Name, Relative, Rupees }
import ./money { TooLarge }
import ./month { Entitlement }

pub data Balance {
  name: Name,
  due: Rupees,
  held: Rupees,
  received: Rupees,
  to_pay: Rupees,
  for_heirs: Bool,          // what's to pay goes to this person's heirs
  death_uncertified: Bool,  // their death is only reported, so they may be alive
  to_recover: Rupees,
  in_doubt: Rupees,  // overpaid or not, depending on how the pending claims are settled
}

pub fn balance_of(relative: Relative, total: Entitlement) -> Balance {
  claim if succeeds {
    result.name == relative.name
      and result.due == total.due
      and result.held == total.held
      and result.received.units == relative.payments.sum(each => each.amount.units)
      and result.for_heirs == (relative.death is some(death) and death.certified)
      and result.death_uncertified == (relative.death is not none and not result.for_heirs)
  }

  claim if succeeds { is_safe(result, total) and is_complete(result, total) }

  received = Rupees.units(Int.of(relative.paise_received()) else fail TooLarge {})
  to_recover = excess(received, total.most)
  Balance {
    name: relative.name,
    due: total.due,
    held: total.held,
    received,
    to_pay: excess(total.due, received),
    for_heirs: relative.death?.certified == true,
    death_uncertified: relative.death?.certified == false,
    to_recover,
    in_doubt: excess(received, total.due) - to_recover,
  }
}

fn excess(amount: Rupees, limit: Rupees) -> Rupees {
  if amount > limit { amount - limit } else { 0 }
}

// Whatever this person turns out to be due, paying them leaves them with no more than that, and
// repaying leaves them with no less.
pub spec fn is_safe(balance: Balance, total: Entitlement) -> Bool {
  every settled: Rupees {
    if total.due <= settled <= total.most {
      (if balance.to_pay > 0 { balance.received + balance.to_pay <= settled })
        and (if balance.to_recover > 0 { balance.received - balance.to_recover >= settled })
    }
  }
}

// All that's surely owed, either way, is asked for, and the figures account for every paisa.
pub spec fn is_complete(balance: Balance, total: Entitlement) -> Bool {
  balance.received + balance.to_pay >= total.due
    and balance.received - balance.to_recover <= total.most
    and balance.received + balance.to_pay == total.due + balance.to_recover + balance.in_doubt
}
