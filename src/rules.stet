// Decides whether a section is open. It uses no database: standings.stet finds the facts.
import json { Json }
import ./balance { Balance }

pub type Refusal = out_of_season | no_quota | quota_spent
pub Refusal is Json

pub data Quota { id: Int, balance: Balance }

// What's known of a licensed section on one day.
pub data Standing { season_id: Int?, quota: Quota? }

// Returns why the section is closed, or none if it's open.
pub fn Standing.closure(self) -> Refusal? {
  if @season_id is none { return :out_of_season }
  quota = @quota else return :no_quota
  if quota.balance.remaining() <= 0 { :quota_spent } else { none }
}
