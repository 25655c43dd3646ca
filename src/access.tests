import calls { Seen }
import server/access_test { Customer }
import server/scenarios { TestClient, anonymous, checkpoint }
import server/two_worlds
import ../share/bank { Choices, Column }
import ./account { joined, mailed_code }
import ./agenda { waiting_for }
import ./imports { import_all, spent, usual_choices }
import ./main { play }
import ./months { couple_with_history, march_balance }
import ./negotiation { agree_to, latest, offer, take_it_back }
import ./pairing { accept_and_confirm, first_invitation, send_invitation }
import ./purchases { bought }
import ./repayments { first_repayment, repaying }
import ./reset
import ./several { as_shown }
import ./standing_rules { agree_on_groceries, bos_terms, rules_of, sign_sixty_forty_with_debt }

// This finds each export by itself, and fails if a stranger can use it to see or change anything.
test "each route keeps strangers apart" with scenarios {
  set_time_limit(5m)
  access_test.run(play, set_up_users, [:shared("/_calls/account/join"), :shared("/_calls/reset/*")])
}

// This plays a scene with the purchase and without it, and fails if any route then sends an
// outsider something different.
test "nobody else can tell that a private purchase exists" with scenarios {
  set_time_limit(5m)
  two_worlds.run(play, worlds => {
    (ann, bo) = couple_with_history()
    agree_on_groceries(ann, bo)
    (mal, visitor, _) = (joined("Mal"), anonymous(), joined("cy"))
    _ = worlds.secretly(owner: ann, outsiders: [bo, mal, visitor], () => {
      ann.post_call(Server.purchases.add(bought("Ring", 900.00)))
    })

    // These calls only work with the right arguments, which the test wouldn't guess.
    bo.send(Server.standing_rules.sign(bos_terms))
    bo.send(Server.standing_rules.set_aside(Seen.of(rules_of(bo).waiting_for_partner[0])))
    bo.send(repaying(1.00, march_balance(bo)))
    ann.send(Server.repayments.report_missing(first_repayment(ann).id))
    bo.send(Server.repayments.remove(Seen.of(first_repayment(bo))))
    negotiate(ann, bo, "Ann")
    import_and_share(bo, ann, "Bo")
    send_invitation(mal, "Ann")
    mal.send(Server.pairing.withdraw())
    since = checkpoint()
    visitor.send(Server.reset.send_link("cy@example.com"))
    visitor.send(Server.reset.set_password(mailed_code("cy", since), "another-password"))
  })
}

// This is called twice, on one server.
fn set_up_users(name: Str) -> Customer {
  (user, partner, signed_out) = (joined(name), joined("partner-{name}"), joined("old-{name}"))
  expect signed_out.post("/_calls/sign_out", "").status() == 204
  pair_at_the_third_try(user, partner, "partner-{name}")
  _ = user.send(Server.purchases.add(bought("Milk for {name}", 2.50)))
  import_and_share(user, partner, name)
  negotiate(user, partner, name)
  sign_sixty_forty_with_debt(user, partner)
  _ = offer(partner, bought("Bread for {name}", 5.00), :percent(40))
  _ = offer(partner, bought("Cream for {name}", 2.50))  // This marks the milk.
  _ = offer(user, bought("Rolls for {name}", 2.50))     // This marks the offer of cream.
  wine = offer(user, bought("Wine for {name}", 9.00), :percent(60))
  take_it_back(user, wine)
  partner.send(repaying(1.00, march_balance(partner)))
  user.send(Server.repayments.report_missing(first_repayment(user).id))
  partner.send(Server.repayments.remove(Seen.of(first_repayment(partner))))
  user.send(repaying(3.00, march_balance(user)))
  partner.send(repaying(2.00, march_balance(partner)))
  Customer { people: [user, partner], refused: [(signed_out, "/_calls/pairing/progress")] }
}

// The test can only try a route that it has seen work.
fn pair_at_the_third_try(user: TestClient, partner: TestClient, partner_name: Str) {
  send_invitation(user, partner_name)
  user.send(Server.pairing.withdraw())
  send_invitation(user, partner_name)
  partner.send(Server.pairing.decline(first_invitation(partner).value.sender_id))
  send_invitation(user, partner_name)
  accept_and_confirm(user, partner)
}

fn negotiate(user: TestClient, partner: TestClient, name: Str) {
  id = offer(user, bought("Sofa for {name}", 800.00))
  agree_to(partner, id)
  user.send(Server.negotiation.counter(latest(user, id), :percent(40), "From {name}"))
  partner.send(Server.negotiation.keep_as_agreed(latest(partner, id)))
  _ = offer(partner, bought("Lamp for {name}", 30.00), :amount(10.00))
}

fn import_and_share(user: TestClient, partner: TestClient, name: Str) {
  amount = Column { heading: "Spent by {name}", position: 2 }
  user.send(Server.imports.remember(Choices { ..usual_choices, amount }))
  import_all(user, ["Jam", "Tea", "Gum"].map(title => spent("{title} for {name}", 3.00)))
  imported = user.send(Server.purchases.list())
  user.send(Server.several.delete(imported[..1]))
  user.send(Server.several.put_forward(as_shown(user, imported[1..2]), 50))
  partner.send(Server.several.accept(waiting_for(partner)))
}
