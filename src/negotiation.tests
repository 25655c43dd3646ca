import tasks
import server/scenarios { TestClient }
import ../share/purchase { Purchase }
import ./main { play }
import ./pairing { couple }
import ./purchases { bought }

// Enters a purchase and puts it forward. Returns its id.
pub fn offer(
  buyer: TestClient,
  purchase: Purchase,
  my_part: Split = :percent(50),
  note: Note = "",
) -> Text {
  own = buyer.send(Server.purchases.add(purchase))
  buyer.send(Server.negotiation.put_forward(Seen.of(own), my_part, note))
}

pub fn latest(person: TestClient, id: Str) -> Seen<Version> {
  Seen.of(person.send(Server.shared.one(id)).version)
}

pub fn agree_to(person: TestClient, id: Str) {
  person.send(Server.negotiation.accept(latest(person, id)))
}

// The person's own share, and then their partner's.
pub fn agreed_shares(person: TestClient, id: Str) -> Text? {
  person.send(Server.shared.one(id)).agreed.map(it => "{it.mine} and {it.theirs}")
}

test "each partner names their own part, and sees their own share first" with scenarios {
  play(() => {
    (ann, bo) = couple()
    id = offer(ann, bought("Market", 48.31))
    bo.send(Server.negotiation.counter(latest(bo, id), :amount(12.00), "The wine is yours"))
    expect agreed_shares(ann, id) is none
    agree_to(ann, id)
    expect agreed_shares(ann, id) == "36.31 and 12.00"
    expect agreed_shares(bo, id) == "12.00 and 36.31"
  })
}

test "a share can't be more than the price, and a refused purchase stays private" with scenarios {
  play(() => {
    (ann, bo) = couple()
    expect offer(ann, bought("Milk", 2.50), :amount(2.51)) fails e
      and e.message == "Your share can't be more than the price."
    id = offer(ann, bought("Tea", 4.00))
    expect bo.send(Server.negotiation.counter(latest(bo, id), :amount(4.01), "")) fails e
      and e.kind is :invalid
    expect ann.send(Server.purchases.list()).map(own => own.purchase) == [bought("Milk", 2.50)]
  })
}

test "an old screen can't accept an offer that has been replaced" with scenarios {
  play(() => {
    (ann, bo) = couple()
    id = offer(ann, bought("Sofa", 800.00))
    stale = latest(bo, id)
    bo.send(Server.negotiation.counter(stale, :percent(20), ""))
    ann.send(Server.negotiation.counter(latest(ann, id), :percent(0), ""))
    expect bo.send(Server.negotiation.accept(stale)) fails e and e.code == "changed_elsewhere"
  })
}

test "only the buyer can take a purchase back, and then it's private again" with scenarios {
  play(() => {
    (ann, bo) = couple()
    id = offer(ann, bought("Ring", 900.00))
    expect bo.send(Server.negotiation.take_back(latest(bo, id))) fails e and e.kind is :forbidden
    ann.send(Server.negotiation.take_back(latest(ann, id)))
    expect latest(bo, id) fails e and e.kind is :not_found
    [ring] = ann.send(Server.purchases.list()) else panic("it should be listed once")
    expect bo.send(Server.negotiation.put_forward(Seen.of(ring), :percent(0), "")) fails e
      and e.kind is :not_found
  })
}

test "if one accepts as the other takes back, just one of them succeeds" with scenarios {
  play(() => {
    simulate(only: [], () => {
      (ann, bo) = couple()
      seen = latest(bo, offer(ann, bought("Sofa", 800.00)))
      moves = [(ann, Server.negotiation.take_back(seen)), (bo, Server.negotiation.accept(seen))]
      replies = tasks.map_index(2, i => moves[i].0.post_call(moves[i].1))
      expect replies.count(reply => reply.status() == 200) == 1
    })
  })
}

test "a purchase isn't lost or doubled by a crash as it's put forward" with scenarios {
  play(() => {
    (ann, bo) = couple()
    sofa = ann.send(Server.purchases.add(bought("Sofa", 800.00)))
    call = Server.negotiation.put_forward(Seen.of(sofa), :percent(50), "")
    retrying = ann.with_header("idempotency-key", "sofa")
    _ = simulate(() => retrying.post_call(call))
    expect bo.send(Server.shared.one(retrying.send(call))).purchase == sofa.purchase
    expect ann.send(Server.purchases.list()).is_empty()
  })
}
