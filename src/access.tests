import server/access_test { Customer }
import server/scenarios { anonymous }
import server/two_worlds
import ./account { joined }
import ./main { play }
import ./purchases { bought }

// This finds each export by itself, and fails if a stranger can use it to see or change anything.
test "each route keeps strangers apart" with scenarios {
  set_time_limit(5m)
  access_test.run(play, set_up_users, [:shared("/_calls/account/join"), :shared("/_calls/reset/*")])
}

// This plays a scene with the purchase and without it, and fails if any route then sends an
// outsider something different.
test "nobody else can tell that a private purchase exists" with scenarios {
  set_time_limit(5m)
  two_worlds.run(play, worlds => {
    (ann, bo) = (joined("Ann"), joined("Bo"))
    _ = worlds.secretly(owner: ann, outsiders: [bo, anonymous()], () => {
      ann.post_call(Server.purchases.add(bought("Ring", 900.00)))
    })
  })
}

// This is called twice, on one server.
fn set_up_users(name: Str) -> Customer {
  (user, signed_out) = (joined(name), joined("old-{name}"))
  expect signed_out.post("/_calls/sign_out", "").status() == 204
  _ = user.send(Server.purchases.add(bought("Milk for {name}", 2.50)))
  Customer { people: [user], refused: [(signed_out, "/_calls/account/my_name")] }
}
