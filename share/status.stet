// Where a term stands on a day, for the consortium as a whole.
import time { Date }
import ./ledger { Ledger }
import ./outlook
import ./periods { Period }

pub type Status =
  | in_force(Period)
  | scheduled(Date)
  | lapsed(Date)
  | gathering
  | needs_number
  | retracted

pub fn of(ledger: Ledger, is_retracted: Bool, day: Date) -> Status {
  claim (result is :in_force(_)) == (not is_retracted and ledger.is_in_force(day))

  if is_retracted { return :retracted }
  match periods.standing_on(outlook.in_force_periods(ledger), day) {
    :within(period) => :in_force(period)
    :ahead(starts) => :scheduled(starts)
    :ended(ended) => :lapsed(ended)
    :no_periods => if ledger.required.steps.is_empty() { :needs_number } else { :gathering }
  }
}

// The first day on which the term is in force by one ledger, and isn't by the other. Comparing a
// ledger with a changed copy, both ways round, shows what the change would do.
pub fn first_day_only_in(ledger: Ledger, other: Ledger) -> Date? {
  days = outlook.turning_days(ledger) + outlook.turning_days(other)
  days.filter(day => ledger.is_in_force(day) and not other.is_in_force(day)).min()
}
