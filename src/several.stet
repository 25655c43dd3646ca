// Acting on several purchases at once. Each mutation here makes the single move for each in turn,
// within one change, so if any is refused then none is saved.
import calls { CallError, Seen }
import server/backend { Tx, User }
import ../share/purchase { Title }
import ../share/split { Percent }
import ../share/ticked { Ticked }
import ./access { Viewer }
import ./ids { Place }
import ./negotiation
import ./purchases { OwnPurchase }
import ./several_spec
import ./shared { Version }
import ./standing_rules { Rule }
import ./state { State }

// allow(mass-assignment): `listed` is only compared.
export mutation delete(user: User, edit db: State, listed: Ticked<OwnPurchase>) {
  for own in listed {
    purchases.delete(user, edit db, Seen.of(own)) catch _ {
      fail stale("Nothing was deleted", "“{own.purchase.title}”", "edited, deleted or put forward")
    }
  }
}

// A purchase as its buyer was shown it, with the rule that they were told would settle it.
pub data Listed { own: OwnPurchase, rule: Rule? }

// `my_percent` is for those that no rule settles.
// allow(mass-assignment): `listed` is only compared.
export mutation put_forward(
  user: User,
  edit db: State,
  edit tx: Tx,
  listed: Ticked<Listed>,
  my_percent: Percent,
) {
  viewer = access.viewer(db, user)
  for place, item in listed {
    invariant tx.now == old tx.now and tx.user_id == old tx.user_id
    invariant several_spec.only_moves_forward(old db, db, user)
    invariant state.keeps_counts(old db, db)
    invariant several_spec.makes_fair_moves(old db, db, viewer, tx.now)

    _ = put_one_forward(user, viewer, edit db, edit tx, item, my_percent, place)
  }
}

fn put_one_forward(
  user: User,
  viewer: Viewer,
  edit db: State,
  edit tx: Tx,
  item: Listed,
  my_percent: Percent,
  place: Place,
) -> Text {
  claim tx.now == old tx.now and tx.user_id == old tx.user_id
  claim if succeeds {
    several_spec.moves_one(old db, db, user, viewer.key(result), item)
  }

  claim if succeeds {
    several_spec.is_fair_at(old db, db, viewer, tx.now, viewer.key(result))
  }

  Listed { own, rule } = item
  in_force = standing_rules.rule_in_force(db, viewer, own.purchase.category)
  if rule != (if own.was_taken_back { none } else { in_force }) {
    fail stale(
      "Nothing was put forward",
      "the rule for {own.purchase.category.label}",
      "signed or ended",
    )
  }

  percent = rule?.terms.my_percent else my_percent
  negotiation.move_forward(
    user,
    viewer,
    edit db,
    edit tx,
    Seen.of(own),
    :percent(percent),
    "",
    place,
  ) catch _ {
    fail stale(
      "Nothing was put forward",
      "“{own.purchase.title}”",
      "edited, deleted or put forward",
    )
  }
}

pub data ListedOffer { version: Version, title: Title }

export mutation accept(user: User, edit db: State, edit tx: Tx, listed: Ticked<ListedOffer>) {
  // They're all agreed at one moment, so a suggestion goes by their ids to tell which came last.
  order = listed.map(offer => copy offer.version.id)
  if order != order.sorted() {
    fail calls.invalid("List offers in the order that they were put forward.")
  }

  viewer = access.viewer(db, user)
  for offer in listed {
    invariant several_spec.only_accepts(old db, db)
    invariant several_spec.makes_fair_moves(old db, db, viewer, tx.now)

    accept_one(viewer, edit db, tx.now, offer)
  }
}

fn accept_one(viewer: Viewer, edit db: State, now: Moment, offer: ListedOffer) {
  claim if succeeds {
    several_spec.accepts_one(old db, db, viewer.key(offer.version.id))
  }

  claim if succeeds {
    several_spec.is_fair_at(old db, db, viewer, now, viewer.key(offer.version.id))
  }

  negotiation.accept_as(viewer, edit db, now, Seen.of(offer.version)) catch _ {
    fail stale("Nothing was accepted", "“{offer.title}”", "changed, answered or taken back")
  }
}

// `subject` comes from what the caller sent, so this tells them nothing of what it has become.
fn stale(outcome: Str, subject: Str, changes: Str) -> CallError {
  calls.invalid("{outcome}, because {subject} has been {changes} in the meantime.")
}
