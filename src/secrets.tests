import calls { Edit }
import random
import server/scenarios { count_writes_containing }
import ./credentials { Details }
import ./main { play }
import ./people
import ./requests
import ./rows { Name, Note }
import ./testing/readouts { ledger_of }
import ./testing/steps { ask }
import ./testing/teams { SmallTeam, VaultTeam, small_team, vault_team }

const digits = "0123456789"
const base32 = "ABCDEFGHIJKLMNOPQRSTUVWXYZ234567"
const base62 = "ABCDEFGHIJKLMNOPQRSTUVWXYZabcdefghijklmnopqrstuvwxyz0123456789"

fn drawn(edit rng: random.Rng, count: Int, alphabet: Str) -> Text {
  var text = ""
  for _ in 0..count { text.push_char(Char(alphabet[rng.below(alphabet.size)])) }

  text
}

// One of each well-known kind.
fn drawn_secrets(edit rng: random.Rng) -> List<Text> {
  [
    "AKIA{drawn(edit rng, 16, base32)}",
    "ASIA{drawn(edit rng, 16, base32)}",
    "AIza{drawn(edit rng, 35, "{base62}-_")}",
    "gh{drawn(edit rng, 1, "pousr")}_{drawn(edit rng, 36, base62)}",
    "github_pat_{drawn(edit rng, 22, base62)}_{drawn(edit rng, 59, base62)}",
    "glpat-{drawn(edit rng, 20, "{base62}-_")}",
    "npm_{drawn(edit rng, 36, base62)}",
    "{drawn(edit rng, 1, "rs")}k_live_{drawn(edit rng, 24, base62)}",
    "sk_test_{drawn(edit rng, 24, base62)}",
    "xoxb-{drawn(edit rng, 12, digits)}-{drawn(edit rng, 24, base62)}",
    "xoxp-{drawn(edit rng, 10, digits)}-{drawn(edit rng, 32, "{digits}abcdef")}",
    "eyJhbGciOiJIUzI1NiJ9.{drawn(edit rng, 40, base62)}.{drawn(edit rng, 43, base62)}",
    "postgres://app:{drawn(edit rng, 12, base62)}@db.example/orders",
    "-----BEGIN OPENSSH PRIVATE KEY-----",
  ]
}

test "every token of a well-known kind is recognized, wherever it is in the text" (seed: u64) {
  var rng = random.new(seed)
  for token in drawn_secrets(edit rng) {
    expect has_secret(token) and has_secret("Clé: key=\"{token}\", for backups")
  }
}

// Random text seldom has these, which could be taken for the start of another secret.
const false_starts: List<Text> = ["", "backup", "ghp", "xoxb-1", "eyJ", "https://wiki.example/db"]

test "no text around a secret hides it, unless it directly follows a letter or a digit" (
  seed: u64,
  before: Text,
  after: Text,
) {
  var rng = random.new(seed)
  for secret in drawn_secrets(edit rng) {
    start = false_starts[rng.below(false_starts.size)]
    gap = drawn(edit rng, 1, " \t\n!\"#$%&'()*+,-./:;<=>?@[\\]^_`\{|}~")
    expect has_secret("{before}{start}{gap}{secret}{after}")
  }
}

test "no name or note saves a secret" with scenarios {
  play(() => {
    SmallTeam { lead, kim, ann, bo, vpn } = small_team()
    ask(ann, vpn)
    secret: Name = "AKIAIOSFODNN7EXAMPLE"
    (named, described) = (Details { name: secret }, Details { name: "AWS", purpose: secret })
    for reply in [
      lead.client.post_call(Server.credentials.add(named, kim.id)),
      lead.client.post_call(Server.credentials.add(described, kim.id)),
      lead.client.post_call(
        Server.credentials.describe(vpn, Edit.of(Details { name: "VPN" }, named))
      ),
      lead.client.post_call(
        Server.credentials.describe(vpn, Edit.of(Details { name: "VPN" }, described))
      ),
      lead.client.post_call(Server.people.invite(secret, "cy@example.com", :engineer)),
      lead.client.post_call(Server.people.rename(ann.id, Edit.of("Ann", secret))),
      bo.client.post_call(Server.requests.make(vpn, secret)),
      kim.client.post_call(Server.requests.decline(vpn, ledger_of(kim, vpn).requests[0], secret)),
    ] {
      expect reply.status() == 400 and reply.contains("looks like a secret")
    }

    expect count_writes_containing(secret) == 0
  })
}

test "a token is refused after a dash or an underscore, and a name that starts like one is saved"
    with scenarios {
  play(() => {
    VaultTeam { lee, omar, bo, orders, .. } = vault_team()
    tail = "a1B2c3D4e5F6g7H8i9J0k1L2m3N4o5P6q7R8"
    refused: List<Note> = [
      "mine is ghu_{tail}",
      "ghr_{tail}",
      "token-ghp_{tail}",
      "GITHUB_TOKEN_ghp_{tail}",
      "-ghp_{tail}",
      "backup_AKIAIOSFODNN7EXAMPLE",
      "key-AKIAIOSFODNN7EXAMPLE",
    ]

    for text in refused {
      expect bo.send(Server.requests.make(orders, text)) fails e
        and e.message.contains("looks like a secret")
      expect lee.send(
        Server.credentials.add(Details { name: "Key", purpose: text }, omar.id)
      ) fails e and e.message.contains("looks like a secret")
    }

    saved: List<Note> = [
      "backup_ghu_token",
      "npm_publishing_token_for_ci",
      "ASIA-PACIFIC-VPN-GATEWAY",
      "EURASIAPACIFICGATEWAY001",
    ]

    for i, purpose in saved {
      id = lee.send(Server.credentials.add(Details { name: "Key {i}", purpose }, omar.id))
      expect lee.send(Server.credentials.one(id)).details.purpose == purpose
    }
  })
}
