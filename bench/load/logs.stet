// Makes up logs: web access lines and JSON events of 80 to 400 bytes, a 100 KB record now and then,
// and a few records of noise.

import random { Rng }

const methods: List<Text> = ["GET", "GET", "GET", "GET", "POST", "POST", "PUT", "DELETE"]
const statuses: List<Text> = ["200", "200", "200", "200", "200", "304", "301", "404", "403", "500"]
const levels: List<Text> = ["info", "info", "info", "debug", "warn", "error"]
const services: List<Text> = ["checkout", "search", "auth", "catalog", "mailer", "billing", "edge"]
const folders: List<Text> = ["/api/v1/", "/api/v2/", "/static/img/", "/blog/", "/shop/", "/"]

const words: List<Text> = [
  "users", "orders", "cart", "session", "payment", "invoice", "request", "cache", "timeout",
  "retry", "created", "updated", "failed", "accepted", "queue", "worker", "token", "expired",
  "connection", "upstream", "product", "review", "shipping", "address",
]

const agents: List<Text> = [
  "Mozilla/5.0 (Windows NT 10.0; Win64; x64) AppleWebKit/537.36 Chrome/120.0.0.0 Safari/537.36",
  "Mozilla/5.0 (Macintosh; Intel Mac OS X 10_15_7) AppleWebKit/605.1.15 Version/17.1 Safari/605.1",
  "Mozilla/5.0 (X11; Linux x86_64; rv:121.0) Gecko/20100101 Firefox/121.0",
  "Mozilla/5.0 (iPhone; CPU iPhone OS 17_2 like Mac OS X) AppleWebKit/605.1.15 Mobile/15E148",
  "Mozilla/5.0 (Linux; Android 14; Pixel 8) AppleWebKit/537.36 Chrome/119.0.6045.163 Mobile",
  "curl/8.4.0",
  "python-requests/2.31.0",
]

// Returns the record with this number. Time passes as the numbers grow.
pub fn record(number: Int, edit rng: Rng) -> List<u8> {
  ms = number * 7 + rng.below(7)
  match rng.below(20_000) {
    0 => stack_trace(edit rng).into_bytes()
    1..=4 => rng.bytes(rng.between(80, 4000))
    5..=10_001 => access_line(ms, edit rng).into_bytes()
    else => event(ms, edit rng).into_bytes()
  }
}

fn pick(choices: [Text], edit rng: Rng) -> Text { choices[rng.below(choices.size)] }

fn time_of_day(ms: Int) -> Text {
  [ms / 3_600_000 % 24, ms / 60_000 % 60, ms / 1000 % 60].map(n => n.zero_pad(2)).join(":")
}

fn access_line(ms: Int, edit rng: Rng) -> Text {
  var line = "10.{rng.below(16)}.{rng.below(256)}.{rng.below(256)} - - "
  line.add("[06/Jan/2027:{time_of_day(ms)} +0000] \"{pick(methods, edit rng)} ")
  line.add("{pick(folders, edit rng)}{pick(words, edit rng)}/{rng.below(100_000)}")
  if rng.chance(0.3) { line.add("?q={pick(words, edit rng)}&page={rng.below(20)}") }
  line.add(" HTTP/1.1\" {pick(statuses, edit rng)} {rng.below(50_000)} ")
  referrer = if rng.chance(0.5) { "-" } else { "https://shop.example/{pick(words, edit rng)}" }
  line.add("\"{referrer}\" \"{pick(agents, edit rng)}\"\n")
  line
}

fn event(ms: Int, edit rng: Rng) -> Text {
  var line = "\{\"time\":\"2027-01-06T{time_of_day(ms)}.{(ms % 1000).zero_pad(3)}Z\","
  line.add("\"level\":\"{pick(levels, edit rng)}\",\"service\":\"{pick(services, edit rng)}\",")
  line.add("\"trace_id\":\"{rng.next().hex(16)}\",\"user_id\":{rng.below(1_000_000)},")
  line.add("\"duration_ms\":{rng.below(2000)},\"message\":\"{pick(words, edit rng)}")
  for _ in 0..rng.below(if rng.chance(0.2) { 20 } else { 6 }) {
    line.add(" {pick(words, edit rng)}")
  }

  line.add("\"}\n")
  line
}

fn stack_trace(edit rng: Rng) -> Text {
  var trace = "unhandled exception"
  while trace.size < 100_000 {
    trace.add("\tat shop.{pick(services, edit rng)}.{pick(words, edit rng)}")
    trace.add("({pick(words, edit rng)}.java:{rng.below(900)})")
  }

  trace + "\n"
}
