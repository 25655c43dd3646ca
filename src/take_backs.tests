import tasks
import server/scenarios { TestClient, wait }
import ./main { play }
import ./months { march, march_balance }
import ./negotiation { agree_to, latest, offer }
import ./purchases { bought }
import ./standing_rules { couple_with_rule }

// Each has the person's own share, and then their partner's.
pub fn march_records(person: TestClient) -> List<Text> {
  person.send(Server.take_backs.list(march)).map(it => "{it.mine} and {it.theirs}")
}

test "a record is left just if the purchase counted, and has the shares that did" with scenarios {
  play(() => {
    (ann, bo) = couple_with_rule()
    (stage, is_countered) = (each("offered", "accepted", "by rule", "bound"), each(false, true))
    anns_percent = if stage is "offered" | "accepted" { 75 } else { 50 }
    id = offer(ann, bought("Market", 10.01), :percent(anns_percent))
    if stage == "accepted" { agree_to(bo, id) }
    if stage == "bound" { wait(168h) }
    if is_countered {
      bo.send(Server.negotiation.counter(latest(bo, id), :percent(0), ""))
    }

    ann.send(Server.negotiation.take_back(latest(ann, id)))

    expect (march_records(ann) + march_records(bo)).join(", ") == match (stage, is_countered) {
      ("offered", _) | ("by rule", true) => ""
      ("accepted", _) => "7.51 and 2.50, 2.50 and 7.51"
      else => "5.01 and 5.00, 5.00 and 5.01"
    }

    expect march_balance(bo) == 0 and bo.send(Server.months.unsettled()).is_empty()
    expect latest(bo, id) fails e and e.kind is :not_found
  })
}

test "if one questions as the other takes back, there's a record just if it was taken back"
    with scenarios {
  play(() => {
    (ann, bo) = couple_with_rule()
    seen = latest(bo, offer(ann, bought("Television", 800.00)))
    moves = [
      (copy ann, Server.negotiation.take_back(seen)),
      (bo, Server.negotiation.counter(seen, :percent(0), "")),
    ]

    simulate(only: [], () => {
      worked = tasks.map_index(2, i => moves[i].0.post_call(moves[i].1).status() == 200)
      expect worked[0] != worked[1]
      expect march_records(ann).size == if worked[0] { 1 } else { 0 }
    })
  })
}

test "a record isn't lost or doubled by a crash" with scenarios {
  play(() => {
    (ann, bo) = couple_with_rule()
    call = Server.negotiation.take_back(latest(ann, offer(ann, bought("Television", 800.00))))
    retrying = ann.with_header("idempotency-key", "television")
    _ = simulate(() => retrying.post_call(call))
    retrying.send(call)
    expect march_records(bo) == ["400.00 and 400.00"]
  })
}
