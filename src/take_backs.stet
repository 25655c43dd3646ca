// The records of purchases that were taken back while they counted, as one partner sees them.
import time { YearMonth }
import server/backend { User }
import ../share/purchase { Purchase }
import ../share/split { Share }
import ./access
import ./model/household { Side }
import ./model/take_back { TakeBack }
import ./state { State }

pub data ShownTakeBack {
  key id: Text,
  purchase: Purchase,
  is_mine: Bool,
  mine: Share,
  theirs: Share,
  at: Moment,
}

fn ShownTakeBack.new(id: Str, saved: TakeBack, side: Side) -> ShownTakeBack {
  TakeBack { purchase, buyer, shares, at } = saved
  is_mine = buyer == side
  (mine, theirs) = if is_mine {
    (shares.buyer, shares.partner)
  } else {
    (shares.partner, shares.buyer)
  }

  ShownTakeBack { id, purchase, is_mine, mine, theirs, at }
}

// A record belongs to its purchase's month. The last to be taken back comes first.
export query list(user: User, db: State, month: YearMonth) -> List<ShownTakeBack> {
  viewer = access.viewer(db, user)
  access.take_backs(db, viewer)
    .filter(((_, saved)) => saved.purchase.date.year_month() == month)
    .map(((id, saved)) => ShownTakeBack(id, saved, viewer.side))
    .sorted_by(it => it.at)
    .reversed()
}
