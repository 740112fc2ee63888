// Dispatches motorcycle errands, and follows the cash in each rider's pocket. NOTES.md lists the
// rules that must always hold, and `State.rules` enforces them on every change.

import cores
import settings
import system
import server/auth
import server/config
import server/http
import server/members
import server/saved_state
import ./access { Role }
import ./accounts
import ./balances
import ./deliveries
import ./inputs
import ./offers
import ./orders
import ./payouts
import ./privacy
import ./repayments
import ./settlements
import ./shifts
import ./state { database, State }

// Cash can't change without a line in the cash book, and only these routes write one. In each, the
// rider says that money has changed hands.
claim never uses State.record except [
  shifts.open,
  shifts.add_cash,
  shifts.spend_cash,
  deliveries.buy,
  deliveries.correct_bill,
  deliveries.deliver,
  repayments.receive,
  payouts.receive,
]

// No route succeeds without checking for input that it doesn't take, apart from these four.
claim before http.route_answers(_, _, answer) inside http.run_route {
  answer is not :passed(_)
    or inputs.refuse_others returned _
    or accounts.join called
    or accounts.log_in called
    or accounts.log_out called
    or accounts.change_password called
}

fn add_routes(edit router: http.Router<Text>) {
  accounts.add_routes(edit router)
  shifts.add_routes(edit router)
  orders.add_routes(edit router)
  offers.add_routes(edit router)
  deliveries.add_routes(edit router)
  repayments.add_routes(edit router)
  settlements.add_routes(edit router)
  balances.add_routes(edit router)
  payouts.add_routes(edit router)
  router.health("/healthz", () => true)
}

fn sign_in(request: http.SignInRequest) -> auth.SignIn<Text> {
  members.identify_caller(request, database.members())
}

fn main() {
  system.private_file_modes()  // so that this machine's other users can't read what it saves
  host = settings.host("HOST") else "127.0.0.1"
  port = settings.port("PORT") else 8080
  http_config = http.Config { max_body: 65_536, logged_params: ["id"], staff_role: Role.admin.rank }

  // Check the settings first, since opening the data may upgrade it, and that can't be undone.
  http_config.validate(host)
  with saved_state.Store = database.open() {
    members.add_admin_from_env("ADMIN_NAME", "ADMIN_PASSWORD", database, role: Role.admin.rank)
    cores.each(config.core_count(port), _ => {
      http.serve(
        host,
        port,
        http_config,
        sign_in,
        http.coded_errors,
        add_routes,
        store: database.upkeep(),
      )
    })
  }
}
