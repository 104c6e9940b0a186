// How much of a quota has been used.
import sql { Row }
import ./weights { Cap, Tonnes }

pub data Balance is Row { cap_tonnes: Cap, used_tonnes: Tonnes }

// It's negative if the quota is overdrawn.
pub fn Balance.remaining(self) -> Tonnes { @cap_tonnes - @used_tonnes }

pub fn Balance.is_overdrawn(self) -> Bool { @used_tonnes > @cap_tonnes }
