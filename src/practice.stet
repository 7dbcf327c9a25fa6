// The made-up log of an online shop, where something goes wrong every minute or so.
import random { Rng }
import time
import ./follow { Batch }

const step = 100ms

// The log has this much ordinary history when it's opened, as a real one would.
const backlog_length = 10m
const first_incident = 35s
const incident_length = 20s
const min_calm = 25s

// Each $placeholder is filled in afresh for each line.
data Message { per_minute: Int, text: Str }

const routine = [
  Message { per_minute: 3000, text: "INFO GET $path 200 in $ms from $ip" },
  Message { per_minute: 1800, text: "DEBUG cache hit for key $id" },
  Message { per_minute: 1500, text: "DEBUG heartbeat from node-$n" },
  Message { per_minute: 420, text: "DEBUG cache miss for key $id" },
  Message { per_minute: 300, text: "INFO POST $path 201 in $ms from $ip" },
  Message { per_minute: 240, text: "INFO user $user signed in from $ip" },
  Message { per_minute: 180, text: "INFO order $id paid in $ms" },
  Message { per_minute: 150, text: "INFO receipt sent to $user@example.com" },
  Message { per_minute: 90, text: "INFO GET $path 404 in $ms from $ip" },
  Message { per_minute: 60, text: "INFO restocked $n units in the $aisle aisle" },
  Message { per_minute: 24, text: "WARN slow query took $ms" },
  Message { per_minute: 12, text: "WARN wrong password for $user" },
  Message { per_minute: 8, text: "INFO backup $id succeeded" },
]

const database_outage = [
  Message { per_minute: 900, text: "ERROR connection to $ip:5432 refused" },
  Message { per_minute: 600, text: "ERROR GET $path 503 in $ms from $ip" },
  Message { per_minute: 120, text: "WARN pool exhausted, $n requests waiting" },
]

const full_disk = [
  Message { per_minute: 60, text: "WARN disk on node-$n is full" },
  Message { per_minute: 30, text: "INFO backup $id failed" },
]

// Nothing here is unfamiliar at first. It shows as a jump in a rate.
const password_guessing = [
  Message { per_minute: 4800, text: "WARN wrong password for $user" },
  Message { per_minute: 30, text: "WARN account $user locked after $n attempts" },
]

const payment_trouble = [
  Message { per_minute: 240, text: "ERROR order $id timed out after $ms" },
  Message { per_minute: 20, text: "ERROR payment circuit breaker open" },
]

table Incident | next: Incident {
  disk         | :database
  database     | :passwords
  passwords    | :payments
  payments     | :disk
}

table messages_of(incident: Incident) -> [Message] {
  :disk      => full_disk
  :database  => database_outage
  :passwords => password_guessing
  :payments  => payment_trouble
}

const users = ["ann", "bashir", "chen", "dolores", "emeka", "freya", "goran", "hana"]
const aisles = ["garden", "kitchen", "toys", "books", "music", "sports"]
const pages = ["/cart", "/products", "/orders", "/reviews"]

// The times are measured from `start`, when the watch began.
pub type Practice {
  rng: Rng,
  start: Moment,
  written_until: Duration = 0s - backlog_length,
  incident: Incident = :disk,
  incident_start: Duration = first_incident,
}

pub fn Practice.new(seed: Int, start: Moment) -> Practice {
  Practice { rng: random.new(seed), start }
}

// The next moment's lines, or none if it hasn't come yet.
pub fn Practice.next(edit self, elapsed: Duration) -> Batch? {
  now = @written_until
  if now > elapsed { return none }
  @written_until += step

  if now >= @incident_start + incident_length {
    @incident = @incident.next
    @incident_start = now + min_calm + 1s * @rng.below(30)
  }

  var lines = @lines_of(routine, now)
  if now >= @incident_start { lines.append(@lines_of(messages_of(@incident), now)) }
  @rng.shuffle(edit lines)
  Batch { lines: lines.join("").into_bytes(), is_backlog: now < 0s }
}

fn Practice.lines_of(edit self, messages: [Message], now: Duration) -> List<Text> {
  stamp = time.format(@start + now)

  // Traffic comes in slow waves.
  load = 1.0 + 0.4 * (now.float_seconds() / 9.0).sin()
  var lines = List<Text>()
  for message in messages {
    var due = F64(message.per_minute) * load * step.float_seconds() / 60.0
    while @rng.float() < due {
      lines.push("{stamp} {@filled_in(message.text)}\n")
      due -= 1.0
    }
  }

  lines
}

fn Practice.filled_in(edit self, text: Str) -> Text {
  text
    .replace("$id", "{@rng.between(1, 9)}{@rng.below(0x100000).hex(5)}")
    .replace("$ip", "10.0.{@rng.below(8)}.{@rng.between(2, 254)}")
    .replace(
      "$ms",
      if @rng.chance(0.9) { "{@rng.between(2, 400)}ms" } else { "1.{@rng.below(10)} s" },
    )
    .replace("$n", "{@rng.between(2, 40)}")
    .replace("$path", "{pages[@rng.below(pages.size)]}/{@rng.below(9000)}")
    .replace("$user", users[@rng.below(users.size)])
    .replace("$aisle", aisles[@rng.below(aisles.size)])
}
