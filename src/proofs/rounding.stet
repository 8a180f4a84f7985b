part of rounding

spec fn rounded_at(paise: Int, reach: Int) -> Int { (paise + reach) / 100 * 100 }

spec fn is_widest(reach: Int, fits: fn(Int) -> Bool) -> Bool {
  (reach == 0 or fits(reach)) and every wider in reach + 1..51 { not fits(wider) }
}

spec fn PaiseMonth.dues_fit_at(self, reach: Int) -> Bool {
  @entitlements.sum(each => rounded_at(each.due.units, reach)) <= half_up(@pension.units)
}

spec fn PaiseMonth.awards_fit_at(self, reach: Int) -> Bool {
  @entitlements.sum(each => rounded_at(each.due.units + each.held.units, reach))
    <= half_up(@pension.units)
}

spec fn gain_at(each: Entitlement, reach: Int) -> Int {
  if each.due == each.most { rounded_at(each.due.units, reach) - each.due.units } else { reach }
}

spec fn PaiseMonth.is_safe_at(self, reach: Int) -> Bool {
  limit = half_up(@pension.units)
  @entitlements.sum(each => rounded_at(each.most.units, reach)) <= limit
    or @claimed.units + @entitlements.sum(each => gain_at(each, reach)) < limit + 100
}

spec fn PaiseMonth.is_rounded_to(self, whole: [Entitlement], due: Int, most: Int) -> Bool {
  whole.size == @entitlements.size and every person, each in @entitlements {
    whole[person].due.units == rounded_at(each.due.units, due)
      and whole[person].most.units == rounded_at(each.most.units, most)
  }
}

proof fn total_is_whole(entitlements: [Entitlement], reach: Reach) {
  claim entitlements.sum(each => rounded_at(each.due.units + each.held.units, reach)) % 100 == 0

  if entitlements.size > 0 { total_is_whole(entitlements[..entitlements.size - 1], reach) }
}

proof fn gains_cover_the_awards(entitlements: [Entitlement], reach: Reach) {
  require every each in entitlements { each.due.units + each.held.units <= each.most.units }
  claim entitlements.sum(each => rounded_at(each.due.units + each.held.units, reach))
    <= entitlements.sum(each => each.due.units + each.held.units)
      + entitlements.sum(each => gain_at(each, reach))

  if entitlements.size > 0 {
    gains_cover_the_awards(entitlements[..entitlements.size - 1], reach)
  }
}

// That every pending claim succeeds is one of the ways to settle them.
proof fn safe_reach_fits_the_awards(month: PaiseMonth, reach: Reach) {
  require month.is_consistent(), reach == 0 or month.is_safe_at(reach)
  claim month.awards_fit_at(reach)

  gains_cover_the_awards(month.entitlements, reach)
  total_is_whole(month.entitlements, reach)
}

proof fn awards_fit(month: PaiseMonth, whole: [Entitlement], reach: Reach) {
  require month.is_consistent(), reach == 0 or month.awards_fit_at(reach)
  require whole.size == month.entitlements.size,
    every person, each in month.entitlements {
      whole[person].due.units + whole[person].held.units
        <= rounded_at(each.due.units + each.held.units, reach)
    }

  claim whole.sum(each => each.due.units + each.held.units) <= half_up(month.pension.units)

  safe_reach_fits_the_awards(month, 0)
}

proof fn safe_reach_stays_safe(now: PaiseMonth, later: PaiseMonth, reach: Reach) {
  require now.could_become(later)
  claim if now.is_safe_at(reach) { later.is_safe_at(reach) }
}

proof fn smaller_dues_fit(now: PaiseMonth, later: PaiseMonth, reach: Reach) {
  require now.could_become(later), later.awards_fit_at(reach)
  claim now.dues_fit_at(reach)
}

proof fn nearest_is_half_up(month: PaiseMonth) {
  claim if month.entitlements.sum(each => half_up(each.most.units))
      <= half_up(month.pension.units) {
    month.is_safe_at(nearest)
  }

  claim month.awards_fit_at(nearest)
    == (month.entitlements.sum(each => half_up(each.due.units + each.held.units))
      <= half_up(month.pension.units))
  claim month.dues_fit_at(nearest)
    == (month.entitlements.sum(each => half_up(each.due.units)) <= half_up(month.pension.units))
}
