// Which words are outcomes.
import ../pattern { Kind }
import ../scan { from_pieces, letters, opposites, outcomes, pattern_of, spellings, template }
import ../vocabulary

expect outcomes("INFO backup 7 succeeded") == "INFO succeeded"
expect outcomes("backup did not finish, and can't") == "not can't"
expect outcomes("BackupFailed: java.io.IOException") == "BackupFailed java.io.IOException"
expect outcomes("job-42-done /jobs/42/FAILED job42succeeded") == "___done ___failed ___succeed"
expect outcomes(`{"job_status": "wedged", "job": "nightly"}`) == "wedged"
expect outcomes("备份7失败 ✗") == "备份 失败 ✗"
expect outcomes("a8Ok3x debug-node-1 550e8400-dead-41d4 /user/login") == ""

test "success and failure never line up, whatever is around them" (
  before: List<u8>,
  after: List<u8>,
) {
  // An unfinished color code would take the word's first letter as its own last.
  (start, end) = (from_pieces(before).replace("\x1b", ""), from_pieces(after))
  succeeded = pattern_of("{start}succeeded{end}")
  failed = pattern_of("{start}failed{end}")
  expect not pattern.lines_up(succeeded.tokens, failed.tokens)
}

test "each of two opposite words is an outcome, even where a name could be" {
  form = each("the nightly backup is *", "job *", "user=*", "backup 7 *; see the log", "[*] backup")
  for pair in opposites {
    for word in pair.words() { expect outcomes(form.replace("*", word)) == word }
  }
}

// ---- "ok" and "up" ----

type Part = ok | up | oK | uP | okay | setup | myT | x | failed | done | down
type Parts = List<(Part, Bool)> where 1 <= it.size <= 5

fn joined(parts: Parts, joiner: Str) -> Text {
  parts
    .map(((part, is_upper)) => if is_upper { part.name.upper_ascii() } else { "{part}" })
    .join(joiner)
}

// Each is an ID or an address, whatever is put in place of the star.
const id_forms: List<Text> = [
  "V1StGXR8_*",
  "*-7",
  "a1-*_b2",
  "/*",
  "/api/*/list",
  "https://shop.example/cart?step=*",
  "*.example.com",
  "*@example.org",
  "*.internal:8080",
  `\\files\*\`,
  "/v1/things:*/list",
  "/v1/things:x-*",
  "src/*.py",
]

test "inside an ID or an address, only the longer outcome words set a line apart" (parts: Parts) {
  (form, joiner) = (each(id_forms), each("-", "_"))
  longer = parts.map(((part, _)) => part).filter(part => part is :failed | :done | :down)
  expect template("upload {form.replace("*", joined(parts, joiner))} stored")
    == "upload ___{longer.map(part => "{part}").join("-")} stored"
}

test "a name that has no digit is an outcome if its last part is \"ok\" or \"up\"" (parts: Parts) {
  (label, joiner) = each(("user ann-", "-"), ("session=x_", "_"), ("connected to api-", "-"))
  has_longer = parts.any(((part, _)) => part is :failed | :done | :down)
  ends_well = parts[parts.size - 1].0 is :ok | :up | :oK | :uP
  name = "{label}{joined(parts, joiner)}"
  is_id = vocabulary.is_jumbled(name.split_in(ascii_set(" =")).last() else panic("there's a name"))
  is_outcome = has_longer or (ends_well and not is_id)
  expect pattern_of(name).tokens.last()?.kind == some(if is_outcome { Kind.outcome } else { :name })
}

test "a name's last \"ok\" or \"up\" doesn't count after a digit, a dot, a slash or strewn capitals" {
  label = each("user ", "job=", "sent to ")
  start = each("sync2", "nightly.sync", "nightly/db-sync", "UZbMDPhVPe-WCDkTdlF")
  for ending in ["-ok", "_OK", "-up", "_Up"] {
    expect pattern_of("{label}{start}{ending}").tokens.last()?.kind is some(:name | :value)
    expect pattern_of("{label}sync{ending}").tokens.last()?.kind is some(:outcome)
  }
}

test "\"ok\" and \"up\" are outcomes anywhere but inside an ID or an address" {
  word = each("ok", "OK", "Ok", "up", "UP", "uP")
  line = each(
    "*",
    "link 7 *",
    "backup_*",
    "*-again",
    "Backup.*",
    "db:*",
    "/health *",
    "node *",
    "job -*-",
    "user=*",
    "status=all-*",
    "sent to *",
    "NightlyDatabaseBackup_*",
    "NightlyDbBackupJob_*",
    "NIGHTLY_DATABASE_BACKUP_*",
    "MongoDBReplicaSet-*",
    "isMyDbUp_*",
    "eth0:*",
    "status=200_*",
    "10.0.0.1:*",
    `{\"health\":\"*\"}`,
    `body={\"health\":\"*\"}`,
    `msg="backup *\r\n"`,
  ).replace("*", word)
  expect outcomes(line).lower_ascii().contains(word.lower_ascii())
}

// ---- Words that start with "un" ----

const places_for_a_state: List<Text> = [
  "*",
  "node *",
  "lag is *.",
  "user=*",
  `{"db":"*"}`,
  "[*] db",
  "db:*",
  "web-1:*",
  "05:36:30:*:x7",
  "/db,*",
  "/db(*)",
  "/db=*",
  "/db[0]:*",
  "/a?b=c,db=*",
]

const places_inside_a_value: List<Text> = [
  "/*", "/a/*/b", "/a?b=*", "/a?b=c,*", "job-42-*", "user ann-*", "*.example.com", "*@a.io", "*7",
]

test "a long word that starts with \"un\" is an outcome just where \"offline\" is" (
  first: [u8; 6],
  more: List<u8>,
) {
  for word in spellings("un{letters(first)}{letters(more)}") + spellings("offline") {
    for place in places_for_a_state { expect outcomes(place.replace("*", word)) == word }
    for place in places_inside_a_value { expect outcomes(place.replace("*", word)) == "" }
  }
}

test "an \"un\" word that's short, or has odd capitals or more than letters, is no outcome" {
  word = each("una", "unicorn", "UNIFORM", "uNbounded", "UNbounded", "unXkPqRsTv", "under_way")
  for place in places_for_a_state { expect outcomes(place.replace("*", word)) == "" }
}
