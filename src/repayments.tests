import calls { ExportCall }
import tasks
import server/scenarios { TestClient }
import ../share/money { Money }
import ./main { play }
import ./months { couple_with_history, march, march_balance }
import ./negotiation { agree_to, latest, offer }
import ./pairing { couple }
import ./purchases { bought }

// The call to record a repayment for March, from a screen that shows `balance`.
pub fn repaying(amount: Sum, balance: Money) -> ExportCall<()> {
  Server.repayments.record(Seen.of(MonthBalance { month: march, balance }), amount)
}

pub fn first_repayment(person: TestClient) -> ShownRepayment {
  person.send(Server.months.statement(march)).repayments[0]
}

test "a repayment counts once its receiver confirms it, who then can't remove it" with scenarios {
  play(() => {
    (ann, bo) = couple_with_history()
    bo.send(repaying(300.00, -382.50))
    unconfirmed = first_repayment(bo)
    expect bo.send(Server.repayments.confirm(unconfirmed.id)) fails e and e.kind is :forbidden
    expect march_balance(ann) == 382.50
    ann.send(Server.repayments.confirm(unconfirmed.id))
    expect bo.send(Server.months.unsettled()).map(it => it.balance) == [-82.50, 30.00]

    expect ann.send(Server.repayments.remove(Seen.of(first_repayment(ann)))) fails e
      and e.kind is :forbidden
    expect bo.send(Server.repayments.remove(Seen.of(unconfirmed))) fails e
      and e.code == "changed_elsewhere"
    bo.send(Server.repayments.remove(Seen.of(first_repayment(bo))))
    expect march_balance(ann) == 382.50
  })
}

test "a repayment that both partners record at once is saved once" with scenarios {
  play(() => {
    simulate(only: [], () => {
      (ann, bo) = couple_with_history()
      both = [(copy ann, repaying(100.00, 382.50)), (bo, repaying(100.00, -382.50))]
      _ = tasks.map_index(2, i => both[i].0.post_call(both[i].1))
      expect ann.send(Server.months.statement(march)).repayments.size == 1
    })
  })
}

test "if a purchase is taken back after it was repaid, the money is owed back" with scenarios {
  play(() => {
    (ann, bo) = couple()
    id = offer(ann, bought("Sofa", 800.00))
    agree_to(bo, id)
    ann.send(repaying(400.00, 400.00))
    expect ann.send(repaying(0.01, 0)) fails e and e.message == "That's more than is owed."
    ann.send(Server.negotiation.take_back(latest(ann, id)))
    expect bo.send(Server.months.unsettled()) == [MonthBalance { month: march, balance: 400.00 }]
  })
}
