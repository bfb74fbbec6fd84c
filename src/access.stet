// Who is calling: a librarian with a token from the settings, or a machine with its own key.
import codec
import error
import server/auth
import server/config
import server/http
import server/rules
import server/saved_state { Tx }
import server/verbs
import ./state { database }

const machine_role = 1
pub const librarian_role = 2

// This keeps a machine's id apart from that of a librarian with the same name.
const machine_prefix = "machine:"

pub type Librarian = http.Staff<Text>

pub check AsMachine { pub readonly name: Text, caller: http.SignedIn<Text> }

pub AsMachine is verbs.Caller<Text> {
  checks = ["machine"]

  fn admit(take by: http.SignedIn<Text>, _given: (), edit _tx: verbs.NoDatabase) -> AsMachine {
    if by.role != machine_role { fail error.forbidden("Only a machine may do that.") }
    AsMachine { name: by.id.trim_prefix(machine_prefix), caller: by }
  }
}

// A machine acts on each reply, so it must never be given one that was stored for a repeat.
pub fn AsMachine.author(self) -> rules.Actor<Text> {
  rules.caller(@caller).ignore_idempotency_key()
}

// Whom a change is made for. Patrons don't sign in, so they're anonymous, as background jobs are.
pub type Actor = librarian | machine(Text) | anonymous

pub fn actor(tx: Tx) -> Actor {
  if tx.role == librarian_role { return :librarian }
  if tx.role == machine_role {
    :machine(tx.user_id.trim_prefix(machine_prefix))
  } else {
    :anonymous
  }
}

pub fn sign_in(librarians: config.Tokens, request: http.SignInRequest) -> auth.SignIn<Text> {
  if auth.verify_token(request.bearer(), librarians) is some(proof) {
    return auth.by_proof(proof, librarian_role)
  }

  auth.by_hash(request.bearer(), hash => {
    name = database.state().machine_with_key(codec.hex(hash)) else return :unknown
    :found("{machine_prefix}{name}", machine_role)
  })
}
