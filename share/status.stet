// Where a term stands on a day, for the consortium as a whole.
import time { Date }
import ./ledger { Ledger }
import ./outlook
import ./periods { Period }

pub type Status =
  | in_force(Period)
  | scheduled(Date)
  | lapsed(Date)
  | gathering
  | needs_number
  | retracted

pub fn of(ledger: Ledger, is_retracted: Bool, day: Date) -> Status {
  claim (result is :in_force(_)) == (not is_retracted and ledger.is_in_force(day))

  if is_retracted { return :retracted }
  match periods.standing_on(outlook.in_force_periods(ledger), day) {
    :within(period) => :in_force(period)
    :ahead(starts) => :scheduled(starts)
    :ended(ended) => :lapsed(ended)
    :no_periods => if ledger.required.steps.is_empty() { :needs_number } else { :gathering }
  }
}
