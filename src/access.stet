// Who is calling. Facilities staff have tokens from a setting, and may manage every building.
import server/auth
import server/config
import server/http

pub const staff_role = 1

pub type Staff = http.Staff<Text>

pub fn sign_in(staff_tokens: config.Tokens, request: http.SignInRequest) -> auth.SignIn<Text> {
  auth.by_proof(auth.verify_token(request.bearer(), staff_tokens), staff_role)
}
