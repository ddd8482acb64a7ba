// Who may do what: accounts, their tokens and their roles.
import json
import keys { KeyChecks }
import sim
import tasks
import server/access_test
import server/request_search
import server/scenarios { Reply, anonymous, start, wait }
import server/two_worlds
import /src/access { Role }
import /src/main { with_server }
import ./helpers {
  admin, admin_token, ask, audit, correction, enter, fake_keys, grant, hire, letter, list,
  reclassifying, replacing, sent, with_token, with_wording, withdrawal, wording,
}

with scenarios
with Keys, KeyChecks = fake_keys()

// ## Accounts and tokens

test "only admins manage accounts" {
  with_server(() => {
    clerk = hire(:clerk)
    expect admin().get("/accounts").json_at("items.1") == `{"id":2,"name":"clerk","role":"clerk"}`
    expect anonymous().get("/accounts").status() == 401
    expect clerk.get("/accounts").status() == 403
    expect clerk.post("/accounts", `{"name":"me","role":"admin"}`).status() == 403
    expect clerk.post("/accounts/1/token", "").status() == 403
    expect clerk.delete("/accounts/1/token").status() == 403
  })
}

test "a token stops working once it's replaced or revoked" {
  with_server(() => {
    first = hire(:admin)
    second = with_token("second", first.post("/accounts/2/token", "").text_at("token"))
    expect first.get("/accounts").status() == 401
    expect second.get("/accounts").status() == 200
    expect admin().delete("/accounts/2/token").status() == 204
    expect second.get("/accounts").status() == 401
    expect admin().delete("/accounts/3/token").status() == 404
  })
}

// Sends the second request while the first is still under way.
fn overlap(first: fn() -> Reply, second: fn() -> Reply) -> (Reply, Reply) {
  tasks.all(
    () => first(),
    () => {
      wait(1s)
      second()
    },
  )
}

test "a revoked admin can't get a new token by a request that was already under way" {
  with_server(() => {
    deputy = hire(:admin)
    (replaced, revoked) = overlap(
      () => deputy.with_slow_body(2s).post("/accounts/2/token", `{}`),
      () => admin().delete("/accounts/2/token"),
    )
    expect revoked.status() == 204 and replaced.status() == 401
  })
}

test "of two admins who revoke each other at once, exactly one is left" {
  with_server(() => {
    (second, third) = (hire(:admin), hire(:admin))
    replies = tasks.map_index(2, index => {
      if index == 0 {
        second.delete("/accounts/3/token")
      } else {
        third.delete("/accounts/2/token")
      }
    })

    statuses = replies.map(reply => reply.status())
    expect statuses.sorted() == [204, 401]
    expect [second, third].map(client => client.get("/accounts").status() == 200)
      == statuses.map(status => status == 204)
  })
}

test "the first admin's token can only be changed by its setting, and the routes say so" {
  with_server(() => {
    expect admin().delete("/accounts/1/token").status() == 409
    expect admin().post("/accounts/1/token", "").status() == 409
    expect admin().get("/accounts").status() == 200
  })
}

type AccountId = Int where 1 <= it <= 3
type TokenChange = replace(AccountId) | revoke(AccountId) | new_setting
type TokenChanges = List<TokenChange> where it.size <= 6

test "only an account's latest token works, going by what the server said it did" (
  changes: TokenChanges,
) {
  set_time_limit(5m)
  with_server(() => {
    for _ in 2..=3 {
      _ = admin().post("/accounts", `{"name":"clerk","role":"clerk"}`)
    }

    operator = hire(:admin)
    var issued: List<Text> = [admin_token], latest = Map.of_pairs([(1, copy admin_token)])
    for index, change in changes {
      match change {
        :replace(id) => {
          reply = operator.post("/accounts/{id}/token", "")
          expect reply.status() == 201 or id == 1
          if reply.status() == 201 { latest[id] = reply.text_at("token") }
        }
        :revoke(id) => {
          reply = operator.delete("/accounts/{id}/token")
          expect reply.status() == 204 or id == 1
          if reply.status() == 204 { _ = latest.swap_remove(id) }
        }
        :new_setting => {
          latest[1] = "{admin_token}, number {index}"
          Keys.put("ADMIN_TOKEN", "{admin_token}, number {index}".bytes)
          start([])
        }
      }

      for _, token in latest { issued.push_unique(token) }
      for token in issued {
        status = with_token("holder", token).get("/wordings").status()
        expect status == if latest.values().has(token) { 200 } else { 401 }
      }
    }
  })
}

test "an idempotency key belongs to an account, and outlasts its token" {
  with_wording(() => {
    (clerk, other) = (hire(:clerk), hire(:clerk))
    body = grant("ann", on: "now")
    first = clerk.with_header("idempotency-key", "k").post("/grants", body)
    renewed = with_token("renewed", admin().post("/accounts/2/token", "").text_at("token"))
    expect clerk.with_header("idempotency-key", "k").post("/grants", body).status() == 401
    expect renewed.with_header("idempotency-key", "k").post("/grants", body).body == first.body
    expect other.with_header("idempotency-key", "k").post("/grants", body).int_at("id") == 2
  })
}

test "no route serves a request whose token ends while it's under way" {
  set_time_limit(2m)
  (ending, status) = each(("DELETE", 204), ("POST", 201))
  requests: List<(Text, Text, Text)> = [
    ("GET", "/accounts", `{}`),
    ("POST", "/accounts", `{"name":"spare","role":"admin"}`),
    ("POST", "/accounts/2/token", `{}`),
    ("DELETE", "/accounts/2/token", `{}`),
    ("POST", "/wordings", wording("02-01")),
    ("GET", "/wordings", `{}`),
    ("GET", "/wordings/1", `{}`),
    ("POST", "/grants", grant("ann", on: "01-10")),
    ("GET", "/grants?customer=ann", `{}`),
    ("GET", "/grants/1", `{}`),
    ("POST", "/withdrawals", withdrawal("ann", on: "01-20")),
    ("GET", "/withdrawals?customer=ann", `{}`),
    ("GET", "/withdrawals/1", `{}`),
    ("POST", "/messages", sent(["ann"], on: "02-01")),
    ("POST", "/corrections", correction("grant", [1])),
    ("GET", "/corrections", `{}`),
    ("GET", "/corrections/1", `{}`),
    ("POST", "/decisions", `{"customer":"ann","purpose":"news","channel":"sms"}`),
    ("POST", "/recipient-lists", `{"purpose":"news","channel":"sms","at":"now"}`),
    ("POST", "/audits", `{}`),
  ]

  with_wording(() => {
    _ = hire(:clerk)
    id = admin().post("/accounts", `{"name":"deputy","role":"admin"}`).int_at("id")
    for (method, path, body) in requests {
      deputy = with_token("deputy", admin().post("/accounts/{id}/token", "").text_at("token"))
        .with_slow_body(2s)

      // Being slow is no reason to refuse it.
      expect deputy.call(method, path, body).status() is 200 | 201 | 204

      (late, ended) = overlap(
        () => deputy.call(method, path, body),
        () => admin().call(ending, "/accounts/{id}/token", ""),
      )
      expect ended.status() == status and late.status() == 401
    }
  })
}

// ## Roles

test "each role may do its own work, and nobody else's" {
  with_wording(() => {
    work: List<(Text, Text, List<Role>)> = [
      ("/wordings", wording("02-01"), [:admin]),
      ("/grants", grant("ann", on: "01-10"), [:admin, :clerk]),
      ("/withdrawals", withdrawal("ann", on: "01-20"), [:admin, :clerk]),
      ("/messages", sent(["ann"], on: "02-01"), [:admin, :marketer]),
      ("/corrections", correction("withdrawal", [1]), [:admin]),
      ("/corrections", correction("message", [1]), [:admin]),
      ("/corrections", reclassifying(1, is_substantial: true), [:admin]),
      ("/audits", `{}`, [:admin, :auditor]),
      ("/decisions", `{"customer":"ann","purpose":"news","channel":"sms"}`, copy Role.all),
      ("/recipient-lists", `{"purpose":"news","channel":"sms","at":"now"}`, copy Role.all),
    ]

    for role in Role.all {
      client = hire(role)
      for (path, body, allowed) in work {
        status = client.post(path, body).status()
        if allowed.has(role) { expect status is 200 | 201 } else { expect status == 403 }
      }
    }

    for (path, body, _) in work { expect anonymous().post(path, body).status() == 401 }
  })
}

// The library's searches take a function of just the scene.
fn with_office(scene: fn()) { with_wording(scene) }

// Hires one of each role, and shows each route a request that works. A role is refused every route
// that isn't listed for it here, including any that's added later.
fn set_up_office(name: Str) -> access_test.Customer {
  (clerk, marketer, auditor) = (hire(:clerk), hire(:marketer), hire(:auditor))
  published = admin().post("/wordings", wording("now")).int_at("id")
  _ = enter("/grants", grant(name, on: "01-10"))
  misdated = admin().post("/withdrawals", withdrawal(name, on: "01-20")).int_at("id")
  _ = enter("/withdrawals", letter(name, on: "2027-01-20"))
  _ = enter("/messages", sent([name, name], on: "02-01"))
  mistake = admin().post("/grants", grant(name, on: "01-11")).int_at("id")
  _ = enter("/corrections", replacing("grant", mistake, grant(name, on: "01-12")))
  _ = enter("/corrections", replacing("withdrawal", misdated, letter(name, on: "2027-01-21")))
  _ = enter("/corrections", reclassifying(published, is_substantial: true))
  report = audit(json.object().put("customer", name).finish())
  _ = enter(
    "/corrections",
    correction("message", [0, 1].map(n => report.int_at("forbidden.{n}.message.id"))),
  )
  for path in ["/grants", "/withdrawals"] { _ = admin().get("{path}?customer={name}") }
  _ = (ask(name), list("now"), audit())

  writes = "POST PUT PATCH DELETE /* except /decisions /recipient-lists"
  reads = "GET /* except /wordings/* /grants/* /withdrawals/* /corrections/* /healthz"
  access_test.Customer {
    people: [admin(), clerk, marketer, auditor],
    refused: [
      (clerk, "{writes} /grants /withdrawals /corrections"),
      (marketer, "{writes} /messages"),
      (auditor, "{writes} /audits"),
      (clerk, reads),
      (marketer, reads),
      (auditor, reads),
    ],
  }
}

test "every route refuses the roles that it isn't listed for" {
  set_time_limit(10m)
  access_test.run(with_office, set_up_office, [:shared("/*")])
}

test "no generated request panics or gets a 500" (seed: sim.Seed) {
  set_time_limit(10m)
  request_search.run(with_office, seed, set_up_office)
}

// ## What stays hidden

test "nobody without a working token can tell that a customer has withdrawn" {
  set_time_limit(5m)
  two_worlds.run(with_office, worlds => {
    former = hire(:clerk)
    expect admin().delete("/accounts/2/token").status() == 204
    _ = enter("/grants", grant("ann", on: "01-10"))
    _ = worlds.secretly(
      owner: admin(),
      outsiders: [former, anonymous()],
      () => admin().post("/withdrawals", withdrawal("ann", on: "01-20")),
    )
    worlds.also_get(["/withdrawals?customer=ann"])
  })
}

test "no reply to other staff depends on an account's token" {
  set_time_limit(5m)
  two_worlds.run(with_office, worlds => {
    others = [hire(:clerk), hire(:marketer), hire(:auditor)]
    id = admin().post("/accounts", `{"name":"deputy","role":"admin"}`).int_at("id")
    issued = worlds.secretly(
      owner: admin(),
      outsiders: others + [anonymous()],
      () => admin().post("/accounts/{id}/token", ""),
    )

    // Only whoever holds the token can tell that it exists.
    _ = with_token("admin", issued.text_at("token")).get("/accounts")
  })
}
