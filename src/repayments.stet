// What the office owes riders for purchases that were abandoned.
import json { Json }
import server/http { Request }
import server/verbs { Verbs }
import ./access { Member }
import ./order { Cause }
import ./paging { Paging }
import ./state { database, Repayment }

pub fn add_routes(edit router: http.Router<Text>) { router.read("GET /me/repayments", list_own) }

// Its id is its order's.
data RepaymentView is Json {
  id: Text,
  rider_id: Text,
  amount: Int,
  cause: Cause,
  owed_since: Moment,
}

fn view(id: Str, repayment: Repayment) -> RepaymentView {
  Repayment { rider_id, amount, cause, owed_since } = repayment
  RepaymentView { id, rider_id, amount, cause, owed_since }
}

data OwnRepayments { owed: Int, repayments: List<RepaymentView>, next: Text? }
OwnRepayments is Json { writes_null = true }

// The newest order's comes first.
fn list_own(caller: Member, request: Request, wanted: Paging) -> OwnRepayments {
  database.read(request, state => {
    rows = state.repayments.all_with_key(it => it.rider, caller.id).reversed()
    page = rows.page(wanted.from, wanted.limit, (id, repayment) => view(id, repayment))
    OwnRepayments { owed: state.owed_to(caller.id), repayments: page.items, next: page.next }
  })
}
