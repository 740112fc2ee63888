// Runs the built server at its limits: a full queue of the longest orders, the longest amendments,
// riders who work through it at the same time, the largest payout into a full cash book, a kill
// before the shifts are settled, and the largest corrections afterward.
//
// It starts in an empty folder, with the program's path in PROGRAM and its address in URL.
import error
import exec
import json { Json }
import settings
import tasks
import web

const max_waiting = 10_000
const max_entries = 10_000
const riders = 8
const jobs_each = 25
const small_repayments = 1_000
const billion = 1_000_000_000
const password = "a long password"

data Login is Json { id: Text, token: Text }
data Row is Json { id: Text }
data Answer is Json { offer: Row }
data Settlement is Json { fronted: Int, lost: Int, difference: Int, owed_at_closing: Int }
data Repayment is Json { id: Text, amount: Int, first_amount: Int }
data RepaymentList is Json { repayments: List<Repayment> }
data FromOffice is Json { repaid: Int, fees_paid: Int, owed_at_closing: Int }

// Starts the server, and waits until it says that it's ready.
fn start() -> exec.Child {
  program = settings.program("PROGRAM") else panic("PROGRAM isn't set")
  options = exec.Start {
    output: :pipe,
    settings: [
      exec.EnvVar { name: "ADMIN_NAME", value: "admin" },
      exec.EnvVar { name: "ADMIN_PASSWORD", value: password },
    ],
    overrides: exec.any_environment(),
  }

  :started(server) = exec.start(program, options) else panic("the server didn't start")
  if Exec.stream(server, :output)?.next() is none { panic("the server didn't start") }
  server
}

// Returns the member's id, and a client that's signed in as them.
fn enter(name: Str, is_new: Bool) -> (Text, web.Client) {
  url = settings.url("URL") else panic("URL isn't set")
  var client = web.Client { site: web.site(url) }
  body = json.object().put("name", name).put("password", password).finish()
  login = client.post_json<Login>(if is_new { "/join" } else { "/login" }, body)
  client.auth = web.bearer_from_secret(copy login.token, url)
  (login.id, client)
}

fn hire(admin: web.Client, name: Str) -> web.Client {
  (id, rider) = enter(name, is_new: true)
  _ = admin.request("/members/{id}/role", web.Request {
    method: "PUT",
    body: :json(`{"role":"rider"}`),
  })

  _ = rider.post_json<Row>("/shift", json.object().put("starting_cash", billion).finish())
  rider
}

// Posts `body` as often as there's room for, and then expects it to be refused.
fn fill(client: web.Client, path: Url, body: Str, room: Int) {
  _ = tasks.map_index(
    16,
    worker => for _ in worker..room by 16 { _ = client.post_json<Row>(path, body) },
  )
  _ = client.post_json<Row>(path, body) catch error.Error { code: "409", .. } { return }
  panic("a limit wasn't kept")
}

// Gives these orders a fee of 2,000, and the largest value for each of their other fields.
fn amend(admin: web.Client, orders: [Row]) {
  longest = json.object()
    .put("fee", 2_000)
    .put("budget", billion)
    .put("payment", "cash")
    .put("pickup", "🏪".repeat(300))
    .put("dropoff", "🏢".repeat(300))
    .put("details", "🍛".repeat(1_000))
    .finish()
  for order in orders {
    _ = admin.post_json<Row>("/orders/{order.id}/amend", longest)
  }
}

// Corrects each bill by as much as it can be. Delivers every purchase but the last, which is
// refused.
fn work(rider: web.Client) {
  for count in 1..=jobs_each {
    id = rider.post_json<Answer>("/shift/ask", "\{}").offer.id
    _ = rider.post_json<Row>("/jobs/{id}/accept", "\{}")
    _ = rider.post_json<Row>("/jobs/{id}/buy", `{"paid":0}`)
    _ = rider.post_json<Row>("/jobs/{id}/correct-bill", json.object().put("paid", billion).finish())
    ending = if count < jobs_each { "deliver" } else { "refuse" }
    _ = rider.post_json<Row>("/jobs/{id}/{ending}", "\{}")
  }
}

// Enters this order in an empty queue, and has the rider accept it. Returns its id.
fn take_order(admin: web.Client, rider: web.Client, take order: json.Writer) -> Text {
  _ = admin.post_json<Row>("/orders", order.put("pickup", "a").put("dropoff", "b").finish())
  id = rider.post_json<Answer>("/shift/ask", "\{}").offer.id
  rider.post_json<Row>("/jobs/{id}/accept", "\{}").id
}

// Leaves a billion in fees payable to the rider, along with many repayments of Rp 1.
fn run_up_balance(admin: web.Client, rider: web.Client) {
  parcel = json.object().put("kind", "parcel").put("payment", "prepaid").put("fee", billion)
  _ = rider.post_json<Row>("/jobs/{take_order(admin, rider, parcel)}/deliver", "\{}")
  _ = rider.post_json<Row>("/shift/close", `{"counted_cash":0}`)
  _ = rider.post_json<Row>("/shift", json.object().put("starting_cash", small_repayments).finish())
  for _ in 0..small_repayments {
    id = take_order(
      admin,
      rider,
      json.object().put("kind", "purchase").put("budget", 1).put("fee", 0),
    )
    _ = rider.post_json<Row>("/jobs/{id}/buy", `{"paid":1}`)
    _ = rider.post_json<Row>("/jobs/{id}/refuse", "\{}")
    _ = admin.post_json<Row>("/repayments/{id}/approve", "\{}")
  }
}

// Corrects the one repayment of a rider who has settled, down to 0 and back.
fn correct_late(rider: web.Client) {
  id = rider.get_json<RepaymentList>("/me/repayments").repayments[0].id
  for amount in [0, billion] {
    _ = rider.post_json<Row>("/jobs/{id}/correct-bill", json.object().put("paid", amount).finish())
    if rider.get_json<RepaymentList>("/me/repayments").repayments
        != [Repayment { id, amount, first_amount: billion }] {
      panic("a late correction is wrong")
    }
  }
}

fn main() {
  var server = start()
  (_, admin) = enter("admin", is_new: false)
  crew = List.filled_by(riders, i => hire(admin, "rider{i}"))
  saver = hire(admin, "saver")
  run_up_balance(admin, saver)
  longest = json.object()
    .put("kind", "purchase")
    .put("budget", billion)
    .put("fee", 1_000)
    .put("pickup", "🛵".repeat(300))
    .put("dropoff", "🏠".repeat(300))
    .put("details", "🍜".repeat(1_000))
    .finish()
  oldest = List.filled_by(riders * jobs_each, _ => admin.post_json<Row>("/orders", longest))
  fill(admin, "/orders", longest, max_waiting - oldest.size)
  amend(admin, oldest)

  began = Clock.monotonic()
  _ = tasks.map_index(riders, i => work(crew[i]))
  Log.line("{riders * jobs_each} jobs from a full queue took {Clock.monotonic() - began}")

  top_up = json.object().put("amount", billion).put("note", "💰".repeat(200)).finish()
  fill(saver, "/shift/add-cash", top_up, max_entries - 1 - small_repayments)
  payout =
    json.object().put("rider_id", saver.get_json<Row>("/me").id).put("amount", billion).finish()
  _ = saver.post_json<Row>("/payouts/{admin.post_json<Row>("/payouts", payout).id}/receive", "\{}")
  _ = admin.get("/orders?limit=200")

  _ = exec.stop(server, :kill, 0s)
  server = start()
  count = json.object().put("counted_cash", (jobs_each - 1) * 2_000).finish()
  expected = Settlement {
    fronted: jobs_each * billion,
    lost: billion,
    difference: 0,
    owed_at_closing: billion,
  }

  for rider in crew {
    if rider.post_json<Settlement>("/shift/close", count) != expected {
      panic("a settlement is wrong")
    }

    correct_late(rider)
  }

  paid = FromOffice {
    repaid: small_repayments,
    fees_paid: billion - small_repayments,
    owed_at_closing: 0,
  }

  if saver.post_json<FromOffice>("/shift/close", count) != paid { panic("a payout is wrong") }

  if exec.stop(server, :term, 10s) is not :exited(0) { panic("the server didn't stop cleanly") }
}
