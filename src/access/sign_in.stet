// Finds the account and the role that a request's token belongs to.
part of access

import json { Json }
import keys
import server/auth
import server/http

// These aren't ranks: no role can do all that another can. An account keeps its role for good.
pub type Role = harvester | inspector | manager | admin
pub Role is Json
pub Role is Row

// The first migration adds this account, whose token is the setting ADMIN_TOKEN.
const admin_id = 1

// An account, and the stored token that it signed in with. The admin's isn't stored.
pub type Bearer { account_id: Int, token_hash: List<u8>? }

fn Bearer.name(self) -> Text { "{@account_id}" }

data TokenOwner is Row { id: Int, role: Role }

pub fn sign_in(request: http.SignInRequest, admin_token: keys.Key) -> auth.SignIn<Bearer> {
  proof = auth.verify_key("ADMIN_TOKEN", request.bearer(), admin_token) catch e {
    return auth.key_unavailable(e)
  }

  if proof is not none {
    return auth.by_proof_lookup_with_id(
      proof,
      _ => :found(Bearer { account_id: admin_id, token_hash: none }, Int(Role.admin)),
      bearer => bearer.name(),
    )
  }

  auth.by_hash_with_id(
    request.bearer(),
    hash => {
      owner = Accounts.whole().find_by_token<TokenOwner>("token_hash", hash) else return :unknown
      :found(Bearer { account_id: owner.id, token_hash: copy hash[..] }, Int(owner.role))
    },
    bearer => bearer.name(),
  )
}
