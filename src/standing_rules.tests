import calls { Seen }
import tasks
import server/scenarios { TestClient }
import ./main { play }
import ./negotiation { agree_to, agreed_shares, latest, offer }
import ./pairing { couple }
import ./purchases { bought }

// Groceries are 60% Ann's and 40% Bo's.
pub const anns_terms = MyTerms { category: :groceries, my_percent: 60 }
pub const bos_terms = MyTerms { category: :groceries, my_percent: 40 }

pub fn agree_on_groceries(ann: TestClient, bo: TestClient, times: Int = 3) {
  for _ in 0..times {
    agree_to(bo, offer(ann, bought("Market", 10.00), :percent(60)))
  }
}

pub fn sign_grocery_rule(ann: TestClient, bo: TestClient) {
  agree_on_groceries(ann, bo)
  ann.send(Server.standing_rules.sign(anns_terms))
  bo.send(Server.standing_rules.sign(bos_terms))
}

pub fn rules_of(person: TestClient) -> Rulebook { person.send(Server.standing_rules.list()) }

test "only a suggested split can be signed, and the third agreement suggests it" with scenarios {
  play(() => {
    (ann, bo) = couple()
    agree_on_groceries(ann, bo, times: 2)
    expect rules_of(bo) == Rulebook { forming: [Forming { terms: bos_terms, missing: 1 }] }
    expect ann.send(Server.standing_rules.sign(anns_terms)) fails e and e.kind is :invalid

    agree_to(ann, offer(bo, bought("Bakery", 5.00), :amount(2.00)))
    expect rules_of(ann).to_sign.map(rule => rule.terms) == [anns_terms]
    ann.send(Server.standing_rules.sign(anns_terms))
    expect bo.send(Server.standing_rules.sign(anns_terms)) fails e and e.kind is :invalid
  })
}

test "partners who sign at the same moment sign the same rule" with scenarios {
  play(() => {
    simulate(only: [], () => {
      (ann, bo) = couple()
      agree_on_groceries(ann, bo)
      signers = [(copy ann, anns_terms), (bo, bos_terms)]
      _ = tasks.map_index(2, i => signers[i].0.post_call(Server.standing_rules.sign(signers[i].1)))
      expect rules_of(ann).in_force.map(rule => rule.terms) == [anns_terms]
    })
  })
}

test "once a suggestion is declined, it can't be signed until three more agreements"
    with scenarios {
  play(() => {
    (ann, bo) = couple()
    agree_on_groceries(ann, bo)
    bo.send(Server.standing_rules.set_aside(Seen.of(rules_of(bo).to_sign[0])))
    agree_on_groceries(ann, bo, times: 2)
    expect ann.send(Server.standing_rules.sign(anns_terms)) fails e
      and e.message == "That rule has been set aside, or is no longer suggested."
    agree_on_groceries(ann, bo, times: 1)
    ann.send(Server.standing_rules.sign(anns_terms))
  })
}

test "a rule settles what's put forward after the second signature, until it's ended"
    with scenarios {
  play(() => {
    (ann, bo) = couple()
    bread = bought("Bread", 5.00)
    agree_on_groceries(ann, bo)
    for _ in 0..2 { ann.send(Server.standing_rules.sign(anns_terms)) }
    too_early = offer(ann, bread, :percent(60))
    bo.send(Server.standing_rules.sign(bos_terms))
    covered = [offer(ann, bread, :percent(60)), offer(bo, bread, :percent(40))]
    other_split = offer(bo, bread, :percent(60))
    other_category = offer(ann, bought("Vet", 90.00, :pets), :percent(60))
    bo.send(Server.standing_rules.set_aside(Seen.of(rules_of(bo).in_force[0])))
    too_late = offer(ann, bread, :percent(60))

    for id in covered { expect agreed_shares(ann, id) == "3.00 and 2.00" }
    for id in [too_early, other_split, other_category, too_late] {
      expect agreed_shares(ann, id) is none
    }
  })
}

test "a purchase that a rule settled stops counting if it's questioned" with scenarios {
  play(() => {
    (ann, bo) = couple()
    sign_grocery_rule(ann, bo)
    id = offer(ann, bought("Television", 900.00), :percent(60))
    bo.send(Server.negotiation.counter(latest(bo, id), :percent(0), "That isn't food"))
    expect agreed_shares(bo, id) is none
  })
}
