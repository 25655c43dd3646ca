// Acting on several purchases at once. Each mutation here makes the single move for each in turn,
// within one change, so if any is refused then none is saved.
import calls { CallError, Seen }
import server/backend { Tx, User }
import ../share/purchase { Title }
import ../share/split { Percent, Split }
import ../share/ticked { Ticked }
import ./access { Viewer }
import ./ids { Place }
import ./negotiation
import ./purchases { OwnPurchase }
import ./several_spec {
  accepts_one, agrees_just, has_terms, is_as_listed, is_fair_at, is_waiting, makes_fair_moves,
  moves_one, only_accepts, only_moves_forward, removes_just, removes_one, shares_just,
}
import ./shared { Version }
import ./standing_rules { Rule }
import ./state { State }

// allow(mass-assignment): `listed` is only compared.
export mutation delete(user: User, edit db: State, listed: Ticked<OwnPurchase>) {
  for place, own in listed {
    invariant identical(db, State { ..old db, purchases: db.purchases })
    invariant removes_just(old db, db, user, listed[..place])

    delete_one(user, edit db, own) catch _ { fail stale_purchase("deleted", own) }
  }
}

fn delete_one(user: User, edit db: State, own: OwnPurchase) {
  claim succeeds == is_as_listed(old db, user, own)
  claim if fails { identical(db, old db) } else { removes_one(old db, db, (user.id, own.id)) }

  _ = purchases.take_out(user, edit db, Seen.of(own))
}

// A purchase as its buyer was shown it, with the rule that they were told would settle it.
pub data Listed { own: OwnPurchase, rule: Rule? }

// `my_percent` is for those that no rule settles.
// allow(mass-assignment): `listed` is only compared.
export mutation put_forward(
  user: User,
  edit db: State,
  edit tx: Tx,
  listed: Ticked<Listed>,
  my_percent: Percent,
) {
  viewer = access.viewer(db, user)
  for place, item in listed {
    invariant tx.now == old tx.now and tx.user_id == old tx.user_id
    invariant only_moves_forward(old db, db, user)
    invariant removes_just(old db, db, user, listed[..place].map(it => it.own))
    invariant shares_just(old db, db, listed[..place], my_percent)
    invariant state.keeps_counts(old db, db)
    invariant makes_fair_moves(old db, db, viewer, tx.now)

    if item.rule != settling_rule(db, viewer, item.own) { fail stale_rule(item.own) }
    _ = put_one_forward(user, viewer, edit db, edit tx, item, my_percent, place) catch _ {
      fail stale_purchase("put forward", item.own)
    }
  }
}

fn put_one_forward(
  user: User,
  viewer: Viewer,
  edit db: State,
  edit tx: Tx,
  item: Listed,
  my_percent: Percent,
  place: Place,
) -> Text {
  proved require item.rule == settling_rule(db, viewer, item.own)
  claim tx.now == old tx.now and tx.user_id == old tx.user_id
  claim succeeds == is_as_listed(old db, user, item.own)
  claim if fails {
    identical(db, old db)
  } else {
    moves_one(old db, db, user, viewer.key(result), item)
      and has_terms(db, viewer.key(result), item, my_percent)
      and is_fair_at(old db, db, viewer, tx.now, viewer.key(result))
  }

  part = Split.percent(item.rule?.terms.my_percent else my_percent)
  negotiation.move_forward(user, viewer, edit db, edit tx, Seen.of(item.own), part, "", place)
}

fn settling_rule(db: State, viewer: Viewer, own: OwnPurchase) -> Rule? {
  if own.was_taken_back { return none }
  standing_rules.rule_in_force(db, viewer, own.purchase.category)
}

pub data ListedOffer { version: Version, title: Title }

export mutation accept(user: User, edit db: State, edit tx: Tx, listed: Ticked<ListedOffer>) {
  // They're all agreed at one moment, so a suggestion goes by their ids to tell which came last.
  order = listed.map(offer => copy offer.version.id)
  if order != order.sorted() {
    fail calls.invalid("List offers in the order that they were put forward.")
  }

  viewer = access.viewer(db, user)
  for place, offer in listed {
    invariant agrees_just(old db, db, viewer, listed[..place])
    invariant only_accepts(old db, db)
    invariant makes_fair_moves(old db, db, viewer, tx.now)

    accept_one(viewer, edit db, tx.now, offer) catch _ { fail stale_offer(offer) }
  }
}

fn accept_one(viewer: Viewer, edit db: State, now: Moment, offer: ListedOffer) {
  spec key = viewer.key(offer.version.id)
  claim succeeds == is_waiting(old db, viewer, offer)
  claim if fails {
    identical(db, old db)
  } else {
    accepts_one(old db, db, key, offer) and is_fair_at(old db, db, viewer, now, key)
  }

  negotiation.accept_as(viewer, edit db, now, Seen.of(offer.version))
}

// ## Refusals
// Each repeats what the caller sent, so it tells them nothing of what a purchase has become.

fn stale_purchase(deed: Str, own: OwnPurchase) -> CallError {
  stale(deed, "“{own.purchase.title}” has been edited, deleted or put forward")
}

fn stale_rule(own: OwnPurchase) -> CallError {
  stale("put forward", "the rule for {own.purchase.category.label} has been signed or ended")
}

fn stale_offer(offer: ListedOffer) -> CallError {
  stale("accepted", "“{offer.title}” has been changed, answered or taken back")
}

fn stale(deed: Str, change: Str) -> CallError {
  calls.invalid("Nothing was {deed}, because {change} in the meantime.")
}
