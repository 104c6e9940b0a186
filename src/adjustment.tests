import ./balance { Balance }
import ./weights { DryWeight }

// Quota 1 has a cap of 10 tonnes.
fn having_used(used_tonnes: Tonnes) -> Quota {
  Quota { id: 1, balance: Balance { cap_tonnes: 10, used_tonnes } }
}

fn on(quota_id: Int, dry_tonnes: DryWeight) -> Charge {
  Charge { quota_id, season_id: 1, dry_tonnes }
}

fn fits(used_tonnes: Tonnes) -> Adjustment { Adjustment { used_tonnes, overdraws: false } }
fn flagged(used_tonnes: Tonnes) -> Adjustment { Adjustment { used_tonnes, overdraws: true } }

expect adjust(having_used(9), on(1, 2), on(1, 3)) == fits(10)
expect adjust(having_used(9), on(1, 2), on(1, 3.000001)) == flagged(10.000001)
expect adjust(having_used(12), on(1, 2), on(1, 3)) == flagged(13)
expect adjust(having_used(12), on(1, 2), on(1, 1)) == fits(11)

// A landing that moves is taken off one quota, and put on the other in full.
expect adjust(having_used(9), on(1, 2), on(2, 5)) == fits(7)
expect adjust(having_used(9), on(2, 5), on(1, 2)) == flagged(11)

test "a move is flagged by the quota that it goes to, whichever is listed first" {
  (roomy, overdrawn) = (having_used(2), Quota { ..having_used(20), id: 2 })
  quotas = each([roomy, overdrawn], [overdrawn, roomy])
  expect settle(quotas, on(1, 2), on(2, 1)).overdraws
  expect not settle(quotas, on(2, 1), on(1, 8)).overdraws
}
