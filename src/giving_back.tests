// A rider gives back an offer or a job, which may have been canceled meanwhile.
import server/scenarios { wait }
import ./scenes {
  accepted_purchase, cancel, close_shift, fare, give_back_unbought, hire, offered, on_shift, owed,
  pay_shop, purchase, restart, step, with_server,
}

with scenarios

test "a job that's given back goes to another rider, and not to the same one for ten minutes" {
  with_server(() => {
    dewi = hire("dewi", "clerk")
    (asep, budi) = (on_shift("asep", 100_000), on_shift("budi", 100_000))
    lunch = purchase(dewi, 70_000)
    expect step(asep, offered(asep), "give-back").text_at("status") == "waiting"
    expect asep.get("/shift").int_at("committed") == 0
    expect offered(asep) == "nothing"

    expect step(budi, offered(budi), "accept").text_at("id") == lunch
    expect step(asep, lunch, "give-back").status() == 404
    expect step(budi, lunch, "give-back").text_at("status") == "waiting"
    wait(595s)
    expect offered(asep) == "nothing"
    wait(5s)
    expect offered(asep) == lunch
  })
}

test "a recalled purchase that wasn't bought ends when the rider gives it back" {
  with_server(() => {
    (dewi, asep) = (hire("dewi", "clerk"), on_shift("asep", 100_000))
    lunch = accepted_purchase(dewi, asep)
    _ = cancel(dewi, lunch)
    expect give_back_unbought(asep, lunch).text_at("status") == "canceled"
    expect owed(asep) == 0 and asep.get("/shift").int_at("free_cash") == 100_000
    expect offered(on_shift("budi", 100_000)) == "nothing"
  })
}

test "giving back a recalled purchase by mistake doesn't lose its bill" {
  with_server(() => {
    (citra, budi) = (hire("citra", "cashier"), on_shift("budi", 100_000))
    lunch = accepted_purchase(citra, budi)
    _ = cancel(citra, lunch)
    for body in ["", `{}`] {
      reply = budi.post("/jobs/{lunch}/give-back", body)
      expect reply.status() == 409 and reply.text_at("error") == "ambiguous_give_back"
      expect reply.text_at("message").contains("buy")
    }

    for body in [`{"nothing_bought":false}`, `{"nothing_bought":null}`] {
      expect budi.post("/jobs/{lunch}/give-back", body).status() == 400
    }

    shift = budi.get("/shift")
    expect shift.text_at("jobs.0.status") == "recalled" and shift.int_at("committed") == 70_000
    expect pay_shop(budi, lunch, 62_500).status() == 200 and owed(budi) == 62_500

    _ = budi.post("/shift/add-cash", `{"amount":62500}`)
    dinner = accepted_purchase(citra, budi)
    _ = cancel(citra, dinner)
    expect give_back_unbought(budi, dinner).text_at("status") == "canceled"
    expect budi.get("/shift").int_at("committed") == 0 and owed(budi) == 62_500
    expect step(budi, accepted_purchase(citra, budi), "give-back").text_at("status") == "waiting"
  })
}

test "any give-back may say that nothing was bought, but none may deny it" {
  with_server(() => {
    (dewi, asep) = (hire("dewi", "clerk"), on_shift("asep", 100_000))
    id = if each("fare", "purchase") == "fare" { fare(dewi, 9_000) } else { purchase(dewi, 70_000) }
    expect offered(asep) == id
    if each(false, true) { _ = step(asep, id, "accept") }
    for body in [`{"nothing_bought":false}`, `{"nothing_bought":null}`] {
      expect asep.post("/jobs/{id}/give-back", body).status() == 400
    }

    expect give_back_unbought(asep, id).text_at("status") == "waiting"
  })
}

// Anything that may come between a cancellation and its rider's report, but their word that they
// paid nothing.
data Detour { tap: Tap, words: Words, interlude: Interlude }
type Interlude = nothing | cancels_again | tries_to_settle | hour_passes | restart

table Tap   | route: Str {
  accept    | "accept"
  give_back | "give-back"
  deliver   | "deliver"
  refuse    | "refuse"
}

table Words | body: Str {
  no_body   | ""
  no_fields | `{}`
  denial    | `{"nothing_bought":false}`
  null      | `{"nothing_bought":null}`
  a_bill    | `{"paid":62500}`
}

test "a canceled purchase can be claimed until its rider says that they paid nothing" (
  detours: [Detour; 6],
) {
  set_time_limit(5m)
  with_server(() => {
    (dewi, asep) = (hire("dewi", "clerk"), on_shift("asep", 100_000))
    lunch = accepted_purchase(dewi, asep)
    _ = cancel(dewi, lunch)
    for detour in detours {
      _ = asep.post("/jobs/{lunch}/{detour.tap.route}", detour.words.body)
      match detour.interlude {
        :nothing => {}
        :cancels_again => _ = cancel(dewi, lunch)
        :tries_to_settle => _ = close_shift(asep, 37_500)
        :hour_passes => wait(1h)
        :restart => restart()
      }
    }

    expect pay_shop(asep, lunch, 62_500).status() == 200 and owed(asep) == 62_500
  })
}
