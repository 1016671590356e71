// Keeps a secret that's pasted into a name or a note from being saved. Only those with a well-known
// shape can be recognized, which an ordinary password doesn't have.
import calls

type Alphabet = capitals_and_digits | letters_and_digits | digits_and_dashes | url_safe

fn Alphabet.has(self, c: u8) -> Bool {
  match self {
    :capitals_and_digits => c is 'A'..='Z' | '0'..='9'
    :letters_and_digits => c is 'a'..='z' | 'A'..='Z' | '0'..='9'
    :digits_and_dashes => c is '0'..='9' | '-'
    :url_safe => c is 'a'..='z' | 'A'..='Z' | '0'..='9' | '_' | '-'
  }
}

// A token is a prefix, and then at least this many characters of its alphabet. A name such as
// npm_publishing_token starts as one does, but doesn't go on like one.
data TokenKind { prefixes: List<Text>, size: Size, alphabet: Alphabet }

const token_kinds: List<TokenKind> = [
  TokenKind { prefixes: ["AKIA", "ASIA"], size: 16, alphabet: :capitals_and_digits },
  TokenKind {
    prefixes: [
      "ghp_", "gho_", "ghu_", "ghs_", "ghr_", "github_pat_", "npm_", "sk_live_", "sk_test_",
      "rk_live_",
    ],
    size: 20,
    alphabet: :letters_and_digits,
  },
  TokenKind { prefixes: ["xoxb-", "xoxp-"], size: 10, alphabet: :digits_and_dashes },
  TokenKind { prefixes: ["AIza", "glpat-"], size: 20, alphabet: :url_safe },
  TokenKind { prefixes: ["eyJ"], size: 17, alphabet: :url_safe },
]

pub fn refuse_in(text: Str, field: Str) {
  if has_secret(text) {
    fail calls.invalid(
      "That looks like a secret, so it wasn't saved. Say what it opens instead.",
      field: field,
    )
  }
}

fn has_secret(text: Str) -> Bool {
  text.contains("PRIVATE KEY-----")
    or text.contains("PRIVATE KEY BLOCK-----")
    or has_token(text)
    or text.words().list().any(word => has_link_with_password(word))
}

// A token can start anywhere but in the middle of a word, as ASIA does in EURASIA.
fn has_token(text: [u8]) -> Bool {
  for start in 0..text.size {
    if start > 0 and Alphabet.letters_and_digits.has(text[start - 1]) { continue }
    if token_kinds.any(kind => kind.begins(text[start..])) { return true }
  }

  false
}

fn TokenKind.begins(self, text: [u8]) -> Bool {
  @prefixes.any(prefix => {
    text.strip_prefix(prefix) is some(rest)
      and rest.size >= @size
      and rest[..@size].all(c => @alphabet.has(c))
  })
}

// One link can be inside another, or straight after it.
fn has_link_with_password(word: [u8]) -> Bool {
  var rest = word
  while rest.cut_bytes("://").1 is some(address) {
    (login, host) = address.cut('/').0.cut_last('@')
    if host is not none and login.has(':') { return true }
    rest = address
  }

  false
}

expect has_secret(
  each(
    "-----BEGIN OPENSSH PRIVATE KEY-----",
    "-----BEGIN PGP PRIVATE KEY BLOCK-----",
    "AKIAIOSFODNN7EXAMPLE",
    "AKIAIOSFODNNQEXAMPLE",
    "use key=\"AKIAIOSFODNN7EXAMPLE\" for backups",
    "postgres://app:hunter2@db.example/orders",
    "https://wiki.example/connect?to=postgres://app:hunter2@db.example",
  )
)

expect not has_secret(
  each(
    "",
    "Stripe key (starts with sk_live_)",
    "npm_publishing_token_for_ci",
    "npm_Publish_token_2024",
    "ASIA-PACIFIC-VPN-GATEWAY",
    "ASIA-PACIFIC-VPN-GATEWAY-2",
    "xoxb-deploy-bot-token",
    "github_pat_for_deploys",
    "https://db.example:5432/users/ann@example.com",
    "ssh://deploy@bastion.example:22",
    "Clé privée du café",
  )
)
