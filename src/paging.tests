import server/scenarios
import ./scenes { hire, new_session, on_shift, refused_purchase, with_server }

with scenarios

test "a page has 50 rows unless it's asked for more, and a bad `from` gets the first" {
  set_time_limit(5m)
  with_server(() => {
    (citra, budi) = (hire("citra", "cashier"), on_shift("budi", 100_000))
    ids = List.filled_by(51, _ => refused_purchase(citra, budi, 1))
    for (reader, path, rows, first, last) in [
      (citra, "/repayments?", "repayments", 0, 50),
      (budi, "/me/repayments?", "repayments", 50, 0),
      (citra, "/orders?status=abandoned&", "orders", 50, 0),
    ] {
      page = reader.get(path)
      expect page.int_at("{rows}.size") == 50 and page.text_at("{rows}.0.id") == ids[first]
      rest = reader.get("{path}from={page.text_at("next")}")
      expect rest.int_at("{rows}.size") == 1 and rest.text_at("{rows}.0.id") == ids[last]
      expect rest.json_at("next") == "null"

      expect reader.get("{path}from=zzz").body == page.body
      expect reader.get("{path}limit=200").int_at("{rows}.size") == 51
    }
  })
}

test "every list takes a limit from 1 to 200" {
  with_server(() => {
    admin = new_session("admin")
    shift_id = on_shift("budi", 100_000).get("/shift").text_at("id")
    lists = "/members /shifts /shifts/{shift_id}/cash-book /orders /repayments /me/repayments"
      + " /settlements /balances /payouts /me/payouts"
    for path in lists.words() {
      for (limit, status) in [(0, 400), (1, 200), (200, 200), (201, 400)] {
        expect admin.get("{path}?limit={limit}").status() == status
      }
    }
  })
}
