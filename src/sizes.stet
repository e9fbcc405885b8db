// The records of the stakes' sizes, and of their total in each company. Both are counted in
// ten-thousandths of a percent.
import ./layout { CompanyId, company_total, stake_size }
import ./percent { Percent, Points }
import ./storage/damage { Damage }
import ./storage/pager { Pager }
import ./storage/records { Id }

// Returns none if the stake is unsized.
pub fn size_of(edit pager: Pager, stake: Id) -> Percent? {
  units = stake_size.get(edit pager, stake)
  if units == 0 { return none }
  size = Percent.of(Points.units(units))
    else fail Damage { problem: "a stake's size is out of range" }
  size
}

pub fn set_size(edit pager: Pager, stake: Id, size: Percent?) {
  stake_size.set(edit pager, stake, u32(percent.points_in(size).units))
}

pub fn total_in(edit pager: Pager, company: CompanyId) -> Points {
  Points.units(company_total.get(edit pager, company))
}

pub fn set_total(edit pager: Pager, company: CompanyId, total: Points) {
  company_total.set(edit pager, company, u32(total.units))
}
