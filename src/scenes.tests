// Steps that the tests share. They run the real server on a simulated network, disk and clock.
import json
import server/scenarios { Reply, TestClient, anonymous, as_user, kill, move_clock, start }
import ./main

pub fn with_server(scene: fn()) {
  scenarios.run(main.main, settings: ["ADMIN_NAME=admin", "ADMIN_PASSWORD=admin password"], scene)
}

// Kills the server and starts it again. The clock may be moved while it's down.
pub fn restart(clock_moves: Duration = 0s) {
  kill()
  if clock_moves != 0s { move_clock(clock_moves) }
  start([])
}

pub fn sign_up(name: Str) -> TestClient {
  as_user(name).with_login(anonymous().post("/join", "name={name}&password={name}+password", :form))
}

pub fn new_session(name: Str) -> TestClient {
  as_user(name)
    .with_login(anonymous().post("/login", "name={name}&password={name}+password", :form))
}

pub fn appoint(member: TestClient, role: Str) {
  id = member.get("/me").text_at("id")
  expect new_session("admin").put("/members/{id}/role", "\{\"role\":\"{role}\"}").status() == 200
}

pub fn hire(name: Str, role: Str) -> TestClient {
  member = sign_up(name)
  appoint(member, role)
  member
}

pub fn open_shift(rider: TestClient, cash: Int) -> Reply {
  rider.post("/shift", "\{\"starting_cash\":{cash}}")
}

pub fn close_shift(rider: TestClient, counted: Int) -> Reply {
  rider.post("/shift/close", json.object().put("counted_cash", counted).finish())
}

// A refusal's status and code, as in "409 shift_open".
pub fn refusal(reply: Reply) -> Text { "{reply.status()} {reply.text_at("error")}" }

// Each line's movement and amount, as in "spent -20000".
pub fn cash_book(reader: TestClient, shift_id: Str) -> List<Text> {
  book = reader.get("/shifts/{shift_id}/cash-book")
  List.filled_by(book.int_at("entries.size"), i => {
    "{book.text_at("entries.{i}.movement")} {book.int_at("entries.{i}.amount")}"
  })
}

fn new_order(kind: Str, fee: Int) -> json.Writer {
  json.object().put("kind", kind).put("fee", fee).put("pickup", "Braga 1").put("dropoff", "Dago 2")
}

// Each of these enters an order, and returns its id.
pub fn fare(clerk: TestClient, fee: Int, payment: Str = "cash") -> Text {
  clerk.post("/orders", new_order("fare", fee).put("payment", payment).finish()).text_at("id")
}

pub fn parcel(clerk: TestClient, fee: Int, payment: Str = "cash") -> Text {
  order = new_order("parcel", fee).put("payment", payment).put("details", "fragile")
  clerk.post("/orders", order.finish()).text_at("id")
}

pub fn purchase(clerk: TestClient, budget: Int, fee: Int = 10_000) -> Text {
  clerk.post("/orders", new_order("purchase", fee).put("budget", budget).finish()).text_at("id")
}

pub fn amend(clerk: TestClient, id: Str, fields: Str) -> Reply {
  clerk.post("/orders/{id}/amend", fields)
}

pub fn cancel(clerk: TestClient, id: Str) -> Reply { clerk.post("/orders/{id}/cancel", "") }

pub fn on_shift(name: Str, cash: Int) -> TestClient {
  rider = hire(name, "rider")
  expect open_shift(rider, cash).status() == 201
  rider
}

// Asks for work, and returns the order's id or "nothing".
pub fn offered(rider: TestClient) -> Text {
  answer = rider.post("/shift/ask", "")
  if answer.json_at("offer") == "null" { "nothing" } else { answer.text_at("offer.id") }
}

pub fn step(rider: TestClient, id: Str, name: Str) -> Reply { rider.post("/jobs/{id}/{name}", "") }

pub fn take_job(rider: TestClient, id: Str) {
  expect offered(rider) == id
  expect step(rider, id, "accept").status() == 200
}

pub fn give_back_unbought(rider: TestClient, id: Str) -> Reply {
  rider.post("/jobs/{id}/give-back", `{"nothing_bought":true}`)
}

pub fn pay_shop(rider: TestClient, id: Str, paid: Int) -> Reply {
  rider.post("/jobs/{id}/buy", json.object().put("paid", paid).finish())
}

pub fn correct_bill(rider: TestClient, id: Str, paid: Int) -> Reply {
  rider.post("/jobs/{id}/correct-bill", json.object().put("paid", paid).finish())
}

// Sends a bill to "buy" or "correct-bill", with the flag that lets it be over the budget.
pub fn over_budget(rider: TestClient, id: Str, route: Str, paid: Int) -> Reply {
  rider.post(
    "/jobs/{id}/{route}",
    json.object().put("paid", paid).put("over_budget", true).finish(),
  )
}

pub fn owed(rider: TestClient) -> Int { rider.get("/me/repayments").int_at("owed") }

fn confirmation(in_starting_cash: Bool?) -> Text {
  in_starting_cash.map(answer => json.object().put("in_starting_cash", answer).finish()) else ""
}

pub fn receive(rider: TestClient, id: Str, in_starting_cash: Bool? = none) -> Reply {
  rider.post("/repayments/{id}/receive", confirmation(in_starting_cash))
}

pub fn receive_payout(rider: TestClient, id: Str, in_starting_cash: Bool? = none) -> Reply {
  rider.post("/payouts/{id}/receive", confirmation(in_starting_cash))
}

// Enters a purchase with a fee of 9,000, and has the rider accept it. Returns its id.
pub fn accepted_purchase(clerk: TestClient, rider: TestClient, budget: Int = 70_000) -> Text {
  id = purchase(clerk, budget, fee: 9_000)
  take_job(rider, id)
  id
}

// The same, but the rider then pays this bill and is refused. The budget is the bill, unless it's
// given.
pub fn refused_purchase(
  clerk: TestClient,
  rider: TestClient,
  bill: Int,
  budget: Int? = none,
) -> Text {
  id = accepted_purchase(clerk, rider, budget else bill)
  _ = pay_shop(rider, id, bill)
  expect step(rider, id, "refuse").status() == 200
  id
}

pub fn id_of(member: TestClient) -> Text { member.get("/me").text_at("id") }

pub fn deliver(rider: TestClient, id: Str) {
  take_job(rider, id)
  expect step(rider, id, "deliver").status() == 200
}

// `amount` is what the cashier saw, if they send that.
pub fn approve(cashier: TestClient, id: Str, amount: Int? = none) -> Reply {
  body = amount.map(seen => json.object().put("amount", seen).finish()) else ""
  cashier.post("/repayments/{id}/approve", body)
}

// The member's own balance.
pub fn balance(member: TestClient) -> Reply { member.get("/balances/{id_of(member)}") }

pub fn pay(cashier: TestClient, rider_id: Str, amount: Int) -> Reply {
  cashier.post("/payouts", json.object().put("rider_id", rider_id).put("amount", amount).finish())
}

pub fn void_payout(cashier: TestClient, id: Str) -> Reply { cashier.post("/payouts/{id}/void", "") }

// The numbers in these fields of a reply, whose names have spaces between them.
pub fn amounts(reply: Reply, fields: Str) -> List<Int> {
  fields.words().map(field => reply.int_at(field))
}

// Asep has closed his shift with 55,000. He has earned 30,000 in prepaid fees, and Citra has
// approved the 45,000 that he lost on `lunch`. Dewi is a cashier too.
pub data Payday {
  citra: TestClient,
  dewi: TestClient,
  asep: TestClient,
  lunch: Text,
  settlement: Reply,
}

pub fn payday() -> Payday {
  (citra, dewi) = (hire("citra", "cashier"), hire("dewi", "cashier"))
  asep = on_shift("asep", 100_000)
  deliver(asep, parcel(citra, 12_000, "prepaid"))
  deliver(asep, fare(citra, 18_000, "prepaid"))
  lunch = refused_purchase(citra, asep, 45_000, budget: 50_000)

  expect balance(asep).int_at("payable") == 0
  settlement = close_shift(asep, 55_000)
  expect balance(asep).int_at("payable") == 30_000
  expect approve(citra, lunch).status() == 200
  Payday { citra, dewi, asep, lunch, settlement }
}
