// A server that refused everything would keep every rule in `State.rules`. So this plays random
// moves on both the server and a plain model of NOTES.md, which have to allow the same ones.
import calls { Seen }
import random
import server/scenarios { Reply, TestClient, wait }
import ../share/money { Money }
import ../share/split { Percent }
import ./account { signed_in }
import ./main { play }
import ./months { march, march_balance }
import ./negotiation { latest, offer }
import ./pairing { couple }
import ./purchases { bought }
import ./repayments { repaying }
import ./standing_rules { sign_sixty_forty_with_debt }
import ./take_backs { march_records }

type Who = ann | bo

table Terms | anns_percent: Percent {
  halves    | 50
  by_rule   | 60
  all_bos   | 0
}

fn Terms.percent_of(self, who: Who) -> Percent {
  if who is :ann { @anns_percent } else { 100 - @anns_percent }
}

// Each is about the latest purchase or repayment.
type Action =
  | buy
  | accept
  | counter
  | keep
  | take_back
  | offer_again
  | repay
  | confirm
  | report_missing
  | remove

data Turn { who: Who, action: Action, terms: Terms }

// One of these passes before each turn.
const pauses = [0s, 0s, 0s, 0s, 0s, 8m, 8m, 100h, 168h]

// ## The model

const price_cents = 1001
const repaid_cents = 400

data Item {
  buyer: Who,
  offer: (Who, Terms)?,
  agreed: Terms?,
  is_by_rule: Bool = false,
  age: Duration = 0s,
}

data Payment {
  sender: Who,
  is_confirmed: Bool,
  recorder: Who,
  is_missing: Bool = false,
  age: Duration = 0s,
}

data Model {
  items: List<Item> = [],
  payments: List<Payment> = [],
  private: List<Who> = [],
  record_count: Int = 0,
}

fn Model.owed_to_ann(self) -> Int {
  var cents = 1200  // for the three purchases that led to the rule
  for item in @items {
    terms = item.agreed else continue
    if item.buyer is :ann {
      cents += price_cents * terms.percent_of(:bo) / 100
    } else {
      cents -= price_cents * terms.percent_of(:ann) / 100
    }
  }

  for payment in @payments.filter(it => it.is_confirmed) {
    cents += if payment.sender is :ann { repaid_cents } else { -repaid_cents }
  }

  cents
}

fn Model.wait(edit self, time: Duration) {
  for edit item in @items { item.age += time }
  for edit payment in @payments { payment.age += time }
}

// Returns whether the turn is allowed.
fn Model.play(edit self, turn: Turn) -> Bool {
  Turn { who, action, terms } = turn
  match action {
    :buy if terms is :by_rule =>
      @items.push(Item { buyer: who, offer: none, agreed: terms, is_by_rule: true })
    :buy => @items.push(Item { buyer: who, offer: (who, terms), agreed: none })
    :accept | :counter | :keep => return @items[@items.size - 1].answer(turn)
    :take_back => {
      if @items.last()?.buyer != who { return false }
      if @items.pop()?.agreed is not none { @record_count += 1 }
      @private.push(who)
    }
    :offer_again => {
      at = @private.find(who) else return false
      _ = @private.remove(at)
      @items.push(Item { buyer: who, offer: (who, terms), agreed: none })
    }
    :repay => {
      owed = @owed_to_ann()
      if owed.abs() < repaid_cents
          or @payments.any(it => not it.is_confirmed and not it.is_missing) {
        return false
      }

      sender: Who = if owed > 0 { :bo } else { :ann }
      @payments.push(Payment { sender, is_confirmed: sender != who, recorder: who })
    }
    :confirm => {
      edit last = @payments[@payments.size - 1]
      if last.sender == who or last.is_missing { return false }
      last.is_confirmed = true
    }
    :report_missing => {
      edit last = @payments[@payments.size - 1]
      if last.sender == who or last.is_confirmed { return false }
      last.is_missing = true
    }
    :remove => {
      if @payments.last() is some(last) and last.sender != who {
        if last.recorder != who or last.age >= 15m { return false }
      }

      _ = @payments.pop()
    }
  }

  true
}

fn Item.answer(edit self, turn: Turn) -> Bool {
  Turn { who, action, terms } = turn
  match (action, copy @offer) {
    (:accept, some((by, offered))) if by != who => {
      @agreed = offered
      @is_by_rule = false
      @offer = none
    }
    (:keep, some(_)) if @agreed is not none => @offer = none
    (:counter, open) if open?.0 != who and open?.1 != terms and @agreed != terms => {
      if @is_by_rule and who != @buyer and @age < 168h {
        @agreed = none
        @is_by_rule = false
      }

      @offer = (who, terms)
    }
    else => return false
  }

  true
}

// ## The server

// `ids` has the purchases that are put forward. Returns none if there's nothing to act on.
fn is_served(person: TestClient, turn: Turn, edit ids: List<Text>) -> Bool? {
  percent = turn.terms.percent_of(turn.who)
  repayment = copy person.send(Server.months.statement(march)).repayments.last()
  seen = ids.last().map(id => latest(person, id))
  reply: Reply = match turn.action {
    :buy => {
      ids.push(offer(person, bought("Market", Money.units(price_cents)), :percent(percent)))
      return true
    }
    :accept => person.post_call(Server.negotiation.accept(try seen))
    :counter => person.post_call(Server.negotiation.counter(try seen, :percent(percent), ""))
    :keep => person.post_call(Server.negotiation.keep_as_agreed(try seen))
    :take_back => person.post_call(Server.negotiation.take_back(try seen))
    :offer_again => {
      own = try copy person.send(Server.purchases.list()).first()
      ids.push(person.send(Server.negotiation.put_forward(Seen.of(own), :percent(percent), "")))
      return true
    }
    :repay => person.post_call(repaying(Money.units(repaid_cents), march_balance(person)))
    :confirm => person.post_call(Server.repayments.confirm((try repayment).id))
    :report_missing => person.post_call(Server.repayments.report_missing((try repayment).id))
    :remove => person.post_call(Server.repayments.remove(Seen.of(try repayment)))
  }

  expect reply.status() < 500
  if turn.action is :take_back and reply.status() == 200 { _ = ids.pop() }
  reply.status() == 200
}

test "the server allows what the notes allow, and gives the same figure" (seed: u32)
    with scenarios {
  set_time_limit(5m)
  play(() => {
    (ann, bo) = couple()
    sign_sixty_forty_with_debt(ann, bo)
    var people = [ann, bo]
    var model = Model {}, ids = List<Text>(), dice = random.new(seed)
    for _ in 0..40 {
      pause = pauses[dice.below(pauses.size)]
      wait(pause, jumps: 1)
      model.wait(pause)
      if pause > 24h { people = [signed_in("Ann"), signed_in("Bo")] }  // A session would run out.
      turn = Turn {
        who: Who.all[dice.below(2)],
        action: Action.all[dice.below(Action.all.size)],
        terms: Terms.all[dice.below(Terms.all.size)],
      }

      is_allowed = is_served(people[Int(turn.who)], turn, edit ids) else continue
      expect is_allowed == model.play(turn)
      owed = model.owed_to_ann()
      expect people.map(person => march_balance(person).units) == [owed, -owed]
      for i, person in people {
        listed = person.send(Server.months.statement(march)).repayments
        expect listed.map(it => it.arrival is :missing) == model.payments.map(it => it.is_missing)
        todo = person.send(Server.agenda.current())
        missing = model.payments.count(it => it.is_missing and Int(it.sender) == i)
        waiting = model.payments.filter(it => not it.is_confirmed and not it.is_missing)
        expect todo.repayments_for_me.count(it => it.arrival is :missing) == missing
        expect todo.repayments_for_me.size == missing + waiting.count(it => Int(it.sender) != i)
        expect todo.repayments_for_partner.size == waiting.count(it => Int(it.sender) == i)
      }

      expect march_records(people[1]).size == model.record_count
    }

    for who in Who.all {
      expect people[Int(who)].send(Server.purchases.list()).size
        == model.private.count(it => it == who)
    }
  })
}
