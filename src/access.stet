// Who is calling. Each role has its own list of tokens, and no role includes another.
import error
import server/auth
import server/config
import server/http { SignedIn }
import server/saved_state { Tx }
import server/verbs

// `number` is what the server library carries as a caller's role. A job's is 0.
pub table Role | number: Int {
  register     | 1
  operations   | 2
  customs      | 3
}

pub fn Role.made(self, tx: Tx) -> Bool { tx.role == @number }

pub type Tokens { register: config.Tokens, operations: config.Tokens, customs: config.Tokens }

pub fn tokens_from_settings() -> Tokens {
  register = config.tokens_from_env("REGISTER_TOKENS")
  operations = config.tokens_from_env("OPERATIONS_TOKENS")
  customs = config.tokens_from_env("CUSTOMS_TOKENS")
  if are_shared(operations, register) {
    fail config.invalid("OPERATIONS_TOKENS", "shares a name or a token with another role")
  }

  if are_shared(customs, register) or are_shared(customs, operations) {
    fail config.invalid("CUSTOMS_TOKENS", "shares a name or a token with another role")
  }

  Tokens { register, operations, customs }
}

// The library treats one name as one caller, so a name can't be in two lists either.
fn are_shared(a: config.Tokens, b: config.Tokens) -> Bool {
  a.overlaps(b) or a.names().any(name => b.has(name))
}

pub fn Tokens.sign_in(self, request: http.SignInRequest) -> auth.SignIn<Text> {
  if auth.verify_token(request.bearer(), @register) is some(token) {
    return auth.by_proof(token, Role.register.number)
  }

  if auth.verify_token(request.bearer(), @operations) is some(token) {
    return auth.by_proof(token, Role.operations.number)
  }

  auth.by_proof(auth.verify_token(request.bearer(), @customs), Role.customs.number)
}

fn permit(caller: SignedIn<Text>, roles: [Role]) {
  if not roles.any(role => role.number == caller.role) { fail error.forbidden(code: "wrong_role") }
}

pub check Register { pub readonly caller: SignedIn<Text> }

pub Register is verbs.Caller<Text> {
  checks = ["register"]
  fn admit(take by: SignedIn<Text>, _given: (), edit _tx: verbs.NoDatabase) -> Register {
    permit(by, [:register])
    Register { caller: by }
  }
}

pub check Operations { pub readonly caller: SignedIn<Text> }

pub Operations is verbs.Caller<Text> {
  checks = ["operations"]
  fn admit(take by: SignedIn<Text>, _given: (), edit _tx: verbs.NoDatabase) -> Operations {
    permit(by, [:operations])
    Operations { caller: by }
  }
}

// Operations staff or the customs clerk.
pub check BackOffice {}

pub BackOffice is verbs.Caller<Text> {
  checks = ["not a register"]
  fn admit(take by: SignedIn<Text>, _given: (), edit _tx: verbs.NoDatabase) -> BackOffice {
    permit(by, [:operations, :customs])
    BackOffice {}
  }
}

pub check Clerk { pub readonly caller: SignedIn<Text> }

pub Clerk is verbs.Caller<Text> {
  checks = ["customs"]
  fn admit(take by: SignedIn<Text>, _given: (), edit _tx: verbs.NoDatabase) -> Clerk {
    permit(by, [:customs])
    Clerk { caller: by }
  }
}
