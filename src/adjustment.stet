// What a correction does to a quota. It's never refused for lack of room, since the seaweed has
// been taken whatever the record says.
import ./rules { Charge, Quota }
import ./weights { Tonnes }

pub data Adjustment {
  used_tonnes: Tonnes,
  overdraws: Bool,  // It took more, and left the quota over its cap.
}

// Returns what becomes of `quota` when a landing's charge changes from `before` to `after`.
pub fn adjust(quota: Quota, before: Charge, after: Charge) -> Adjustment {
  spec was = quota.balance.used_tonnes
  spec cap = quota.balance.cap_tonnes
  claim result.used_tonnes.units == was.units - grams_on(quota, before) + grams_on(quota, after)
  claim result.overdraws == (result.used_tonnes > cap and result.used_tonnes > was)

  // No quota goes over its cap unnoticed, and no correction is blamed for giving some back.
  claim if was <= cap < result.used_tonnes { result.overdraws }
  claim if before.quota_id == after.quota_id and after.dry_tonnes <= before.dry_tonnes {
    not result.overdraws
  }

  var balance = quota.balance
  if before.quota_id == quota.id { balance.used_tonnes -= before.dry_tonnes }
  if after.quota_id == quota.id { balance.used_tonnes += after.dry_tonnes }

  took_more = balance.used_tonnes > quota.balance.used_tonnes
  Adjustment { used_tonnes: balance.used_tonnes, overdraws: took_more and balance.is_overdrawn() }
}

spec fn grams_on(quota: Quota, charge: Charge) -> Int {
  if charge.quota_id == quota.id { charge.dry_tonnes.units } else { 0 }
}
