// What a correction does to quotas. It's never refused for lack of room, since the seaweed has
// been taken whatever the record says.
import ./balance { Balance }
import ./rules { Charge, Quota }
import ./weights { Tonnes }

// The quotas as a correction leaves them, and the flag that's saved on it.
pub data Settlement { quotas: List<Quota>, overdraws: Bool }

// Returns what becomes of `quotas` when a landing's charge changes from `before` to `after`.
pub fn settle(quotas: [Quota], before: Charge, after: Charge) -> Settlement {
  claim result.quotas.size == quotas.size
  claim every at, quota in quotas { is_settled(quota, result.quotas[at], before, after) }

  // Only the quota that the landing ends up on decides the flag, and never the one that it left.
  claim result.overdraws == any quota in quotas {
    quota.id == after.quota_id
      and after.dry_tonnes.units > grams_on(quota, before)
      and quota.balance.used_tonnes.units - grams_on(quota, before) + after.dry_tonnes.units
        > quota.balance.cap_tonnes.units
  }

  // No quota goes over its cap, or further over, unnoticed.
  claim result.overdraws or every at, quota in quotas {
    result.quotas[at].balance.used_tonnes.units
      <= max(quota.balance.cap_tonnes.units, quota.balance.used_tonnes.units)
  }

  var settlement = Settlement { quotas: [], overdraws: false }
  for quota in quotas {
    adjusted = adjust(quota, before, after)
    balance = Balance { ..quota.balance, used_tonnes: adjusted.used_tonnes }
    settlement.quotas.push(Quota { id: quota.id, balance })
    if adjusted.overdraws { settlement.overdraws = true }
  }

  settlement
}

spec fn is_settled(was: Quota, now: Quota, before: Charge, after: Charge) -> Bool {
  now.id == was.id
    and now.balance.cap_tonnes == was.balance.cap_tonnes
    and now.balance.used_tonnes.units
      == was.balance.used_tonnes.units - grams_on(was, before) + grams_on(was, after)
}

data Adjustment {
  used_tonnes: Tonnes,
  overdraws: Bool,  // It took more, and left the quota over its cap.
}

fn adjust(quota: Quota, before: Charge, after: Charge) -> Adjustment {
  spec was = quota.balance.used_tonnes
  spec cap = quota.balance.cap_tonnes
  claim result.used_tonnes.units == was.units - grams_on(quota, before) + grams_on(quota, after)
  claim result.overdraws == (result.used_tonnes > cap and result.used_tonnes > was)

  // No quota goes over its cap unnoticed, and no correction is blamed for giving some back.
  claim if was <= cap < result.used_tonnes { result.overdraws }
  claim if before.quota_id == after.quota_id and after.dry_tonnes <= before.dry_tonnes {
    not result.overdraws
  }

  var balance = quota.balance
  if before.quota_id == quota.id { balance.used_tonnes -= before.dry_tonnes }
  if after.quota_id == quota.id { balance.used_tonnes += after.dry_tonnes }

  took_more = balance.used_tonnes > quota.balance.used_tonnes
  Adjustment { used_tonnes: balance.used_tonnes, overdraws: took_more and balance.is_overdrawn() }
}

spec fn grams_on(quota: Quota, charge: Charge) -> Int {
  if charge.quota_id == quota.id { charge.dry_tonnes.units } else { 0 }
}
