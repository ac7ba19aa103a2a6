// Who is calling. Facilities staff have tokens from a setting, and may manage every building. An
// agent has the token that its printer was given, and may only speak for that printer.
import codec
import error
import server/auth
import server/config
import server/http
import server/verbs
import ./state { database }

const agent_role = 0
pub const staff_role = 1

// Staff and agents share one set of callers' ids.
const agent_prefix = "printer:"

pub type Staff = http.Staff<Text>

pub check Agent { pub readonly caller: http.SignedIn<Text>, pub readonly printer_id: Text }

pub Agent is verbs.Caller<Text> {
  checks = ["agent"]

  fn admit(take by: http.SignedIn<Text>, _given: (), edit _tx: verbs.NoDatabase) -> Agent {
    if by.role != agent_role { fail error.forbidden() }
    printer_id: Text = by.id.strip_prefix(agent_prefix) else panic("sign_in names every agent so")
    Agent { caller: by, printer_id }
  }
}

pub fn sign_in(staff_tokens: config.Tokens, request: http.SignInRequest) -> auth.SignIn<Text> {
  if auth.verify_token(request.bearer(), staff_tokens) is some(proof) {
    return auth.by_proof(proof, staff_role)
  }

  auth.by_hash(request.bearer(), hash => {
    (id, _) = database.state().printers.find(it => it.token, codec.hex(hash)) else return :unknown
    :found(agent_prefix + id, agent_role)
  })
}
