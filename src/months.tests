import server/scenarios { TestClient }
import ./main { play }
import ./negotiation { agree_to, latest, offer }
import ./pairing { couple }
import ./purchases { bought }

pub const march = YearMonth { year: 2027, month: 3 }

// For March, Bo owes 400.00 for rent and 5.00 for the market, and Ann owes 22.50 for cheese, which
// leaves Bo owing 382.50. For February, Ann owes 30.00.
pub fn couple_with_history() -> (TestClient, TestClient) {
  (ann, bo) = couple()
  agree_to(bo, offer(ann, bought("Market", 10.01)))
  agree_to(ann, offer(bo, bought("Cheese", 30.00), :percent(25)))
  agree_to(bo, offer(ann, bought("Rent", 1000.00, :housing), :percent(60)))
  agree_to(ann, offer(bo, bought("Gas", 60.00, :bills, on: "2027-02-28")))
  _ = offer(bo, bought("Unanswered", 77.00))
  _ = ann.send(Server.purchases.add(bought("Secret", 55.00)))
  (ann, bo)
}

pub fn march_balance(person: TestClient) -> Money {
  person.send(Server.months.statement(march)).balance
}

test "the figure follows an agreement, and not a request to change it" with scenarios {
  play(() => {
    (ann, bo) = couple()
    id = offer(ann, bought("Sofa", 800.00))
    expect march_balance(ann) == 0
    agree_to(bo, id)
    bo.send(Server.negotiation.counter(latest(bo, id), :percent(25), ""))
    expect (march_balance(ann), march_balance(bo)) == (400.00, -400.00)
    agree_to(ann, id)
    expect (march_balance(ann), march_balance(bo)) == (200.00, -200.00)
    ann.send(Server.negotiation.take_back(latest(ann, id)))
    expect march_balance(bo) == 0
  })
}

test "a purchase counts in the month of its date, and a month that's even isn't listed"
    with scenarios {
  play(() => {
    (ann, bo) = couple_with_history()
    agree_to(bo, offer(ann, bought("Old bill", 8.00, on: "2026-03-31")))
    agree_to(bo, offer(ann, bought("Hat", 8.00, on: "2027-01-01"), :percent(100)))
    expect bo.send(Server.months.unsettled()).map(it => "{it.month}: {it.balance}")
      == ["2027-03: -382.50", "2027-02: 30.00", "2026-03: -4.00"]
  })
}
