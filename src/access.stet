// Who may call. The exchange's operators share one token, and members never sign in.
import keys
import server/auth
import server/http

pub type Operator = http.SignedIn<Text>

pub fn sign_in(request: http.SignInRequest, operator_token: keys.Key) -> auth.SignIn<Text> {
  // Nobody is signed in unless what they sent was found to be the operators' token.
  claim if result is :known(_) { auth.verify_key(_, _, operator_token) returned some(_) }

  proof = auth.verify_key("OPERATOR_TOKEN", request.bearer(), operator_token) catch e {
    return auth.key_unavailable(e)
  }

  auth.by_proof_lookup(proof, _ => :found("operator", 0))
}
