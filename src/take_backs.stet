// The records of purchases that were taken back while they counted, as one partner sees them.
import time { YearMonth }
import server/backend { User }
import ../share/purchase { Purchase }
import ../share/split { Share }
import ./access { Viewer }
import ./model/household { Side }
import ./model/take_back { TakeBack }
import ./state { State }

pub data ShownTakeBack {
  key id: Text,
  purchase: Purchase,
  is_mine: Bool,
  mine: Share,
  theirs: Share,
  at: Moment,
}

fn ShownTakeBack.new(id: Str, saved: TakeBack, side: Side) -> ShownTakeBack {
  TakeBack { purchase, buyer, shares, at } = saved
  is_mine = buyer == side
  (mine, theirs) = if is_mine {
    (shares.buyer, shares.partner)
  } else {
    (shares.partner, shares.buyer)
  }

  ShownTakeBack { id, purchase, is_mine, mine, theirs, at }
}

// A record belongs to its purchase's month. The last to be taken back comes first.
export query list(user: User, db: State, month: YearMonth) -> List<ShownTakeBack> {
  claim if succeeds { has_the_records(result, db, access.viewer(db, user), month) }

  viewer = access.viewer(db, user)
  listed = access.take_backs(db, viewer)
    .filter(((_, saved)) => saved.purchase.date.year_month() == month)
    .map(((id, saved)) => ShownTakeBack(id, saved, viewer.side))
  prove has_the_records(listed, db, viewer, month)
  listed.sorted_by(it => it.at).reversed()
}

// Each of the household's records for the month is listed as it was saved, and nothing else is.
spec fn has_the_records(
  listed: [ShownTakeBack],
  db: State,
  viewer: Viewer,
  month: YearMonth,
) -> Bool {
  every shown in listed {
    access.saved_take_back(db, viewer, shown.id) is some(saved)
      and saved.purchase.date.year_month() == month
      and is_shown_for(shown, saved, viewer.side)
  }
    and every id: Text {
      if access.saved_take_back(db, viewer, id)?.purchase.date.year_month() == month {
        any shown in listed { shown.id == id }
      }
    }
}

spec fn is_shown_for(shown: ShownTakeBack, saved: TakeBack, side: Side) -> Bool {
  shown.purchase == saved.purchase
    and shown.at == saved.at
    and shown.is_mine == (saved.buyer == side)
    and shown.mine == (if shown.is_mine { saved.shares.buyer } else { saved.shares.partner })
    and shown.theirs == (if shown.is_mine { saved.shares.partner } else { saved.shares.buyer })
}
