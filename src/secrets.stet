// Keeps a secret that's pasted into a name or a note from being saved. Only those with a well-known
// shape can be recognized, which an ordinary password doesn't have.
import calls

const token_prefixes: List<Text> = [
  "AKIA", "ASIA", "AIza", "ghp_", "gho_", "ghs_", "github_pat_", "glpat-", "npm_", "sk_live_",
  "sk_test_", "rk_live_", "xoxb-", "xoxp-", "eyJ",
]

const token_bytes = ascii_set_where(c => c is 'a'..='z' | 'A'..='Z' | '0'..='9' | '_' | '-')
const shortest_token = 20

pub fn refuse_in(text: Str, field: Str) {
  if has_secret(text) {
    fail calls.invalid(
      "That looks like a secret, so it wasn't saved. Say what it opens instead.",
      field: field,
    )
  }
}

fn has_secret(text: Str) -> Bool {
  text.contains("PRIVATE KEY-----")
    or has_token(text)
    or text.words().list().any(word => is_link_with_password(word))
}

fn has_token(text: [u8]) -> Bool {
  var start = 0
  while start < text.size {
    end = text.skip(start, token_bytes)
    if is_token(text[start..end]) { return true }
    start = end + 1
  }

  false
}

// A name such as npm_publishing_token_for_ci starts as a token does, but has no capitals.
fn is_token(word: [u8]) -> Bool {
  word.size >= shortest_token
    and token_prefixes.any(prefix => word.starts_with(prefix))
    and word.any(c => c is 'A'..='Z')
    and word.any(c => c.is_digit())
}

fn is_link_with_password(word: [u8]) -> Bool {
  rest = word.cut_bytes("://").1 else return false
  (login, host) = rest.cut('/').0.cut_last('@')
  host is not none and login.has(':')
}

expect has_secret(
  each(
    "-----BEGIN OPENSSH PRIVATE KEY-----",
    "-----BEGIN PGP PRIVATE KEY BLOCK-----",
    "AKIAIOSFODNN7EXAMPLE",
    "AKIAIOSFODNNQEXAMPLE",
    "use key=\"AKIAIOSFODNN7EXAMPLE\" for backups",
    "postgres://app:hunter2@db.example/orders",
  )
)

expect not has_secret(
  each(
    "",
    "Stripe key (starts with sk_live_)",
    "npm_publishing_token_for_ci",
    "npm_Publish_token_2024",
    "ASIA-PACIFIC-VPN-GATEWAY",
    "ASIA-PACIFIC-VPN-GATEWAY-2",
    "xoxb-deploy-bot-token",
    "github_pat_for_deploys",
    "https://db.example:5432/users/ann@example.com",
    "ssh://deploy@bastion.example:22",
    "Clé privée du café",
  )
)
