// Writers take turns.
//
// A Declarant, an Inspector or a Manager is admitted only once it's their turn, and keeps it until
// the commit. So what their handler has read is still true when it saves, across all copies of the
// server. Serializable transactions would also be correct, but every landing writes its quota's
// row, so in a rush on a slow database they keep conflicting and some are turned away.
//
// If a body is too large, the server library still admits its caller, so that a 401 or a 403 comes
// before the 413. It does that in a read-only transaction. That can't save, so it needs no locks,
// and Postgres would refuse one on a row.
part of access

import error

fn wait_for_turn(edit tx: Tx, bearer: Bearer) {
  // The token may have ended since sign-in, so it's looked at again once the wait is over.
  claim if succeeds { hold_token(bearer: bearer) returned true }
  claim before hold_token(_, _, can_save) {
    any lock_out_writers(_) returned is_locked { is_locked == can_save }
  }

  can_save = lock_out_writers(edit tx)
  if not hold_token(edit tx, bearer, can_save) { fail error.new(401, code: "token_ended") }
}

// Returns false, without waiting, if the transaction is read-only. `(1, 1)` is only the lock's
// name, and any pair would have done. It mustn't change, since copies take turns only if they all
// use the same one, including an older build during an upgrade.
fn lock_out_writers(edit tx: Tx) -> Bool {
  tx.one<Text>("""
    select pg_advisory_xact_lock(1, 1)::text where current_setting('transaction_read_only') = 'off'
    """)
    is not none
}

// This only labels the fragment below. `stet test` tries a statement with every fragment of the
// type that it takes, so each place for one needs a type of its own.
type RowLock {}

// Returns false if the token has been revoked or replaced. Otherwise, if the transaction can save,
// that has to wait for the commit.
fn hold_token(edit tx: Tx, bearer: Bearer, can_save: Bool) -> Bool {
  lock: sql.Fragment<RowLock> = if can_save { "for share" } else { "" }
  tx.one<Int>("""
    select id from {Accounts.rows()}
    where id = {bearer.account_id} and token_hash = {bearer.token_hash} {lock}
    """)
    is not none
}
