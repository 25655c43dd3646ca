import test_tabs
import server/scenarios { Reply, TestClient, wait }
import server/two_worlds
import ./agenda { waiting_for }
import ./imports { all_new, import_all, spent, usual_choices }
import ./main { play }
import ./negotiation { agree_to, latest, offer, taking_back }
import ./pairing { couple }
import ./purchases { bought }
import ./repeats
import ./several { as_shown }
import ./standing_rules { sign_sixty_forty_with_debt }

const proofs: [u8] = embed "secrecy.stet"

// Whether secrecy.stet's code calls the export that's served at this path.
fn is_in_proofs(path: Str) -> Bool {
  name = path.strip_prefix("/_calls/") else return false
  call = " {name.replace("/", ".")}("
  proofs.utf8_lossy().lines().any(line => line.cut_text("//").0.contains(call))
}

// If this fails for a new query or mutation, add that to secrecy.stet, and not to this list.
test "every route is in the proofs of privacy, apart from these" with scenarios {
  play(() => {
    paths = scenarios.served_routes().map(((_, path)) => path)
    expect paths.filter(path => not is_in_proofs(path)).sorted() == [
      "/*",
      "/_calls/account/change_password",
      "/_calls/account/join",
      "/_calls/account/sign_in",
      "/_calls/live",
      "/_calls/purchases/list",  // This shows private purchases, and access.purchases says whose.
      "/_calls/reset/send_link",
      "/_calls/reset/set_password",
      "/_calls/session",
      "/_calls/sign_out",
      "/assets/*",
      "/healthz",
    ]
  })
}

// ## Through the real server
// The proofs don't see ids, headers or the routes above, and these tests do.

type Secret =
  | added
  | edited
  | deleted
  | edited_once_taken_back
  | deleted_once_taken_back
  | offered_and_taken_back
  | imported

// `ring` was never put forward. `wine` was settled by a rule, and then taken back, which left a
// record.
data Scene { ann: TestClient, bo: TestClient, ring: OwnPurchase, wine: OwnPurchase }

// A rule is in force, which would cover every purchase here.
fn set_scene() -> Scene {
  (ann, bo) = couple()
  sign_sixty_forty_with_debt(ann, bo)
  id = offer(ann, bought("Wine", 40.00), :percent(60))
  ann.send(Server.negotiation.take_back(latest(bo, id)))
  wine = copy ann.send(Server.purchases.list())[0]
  ring = ann.send(Server.purchases.add(bought("Ring", 900.00)))
  Scene { ann, bo, ring, wine }
}

const caviar_row = spent("Caviar", 75.00, on: "2027-02-14")

fn Scene.make(self, secret: Secret) -> Reply {
  caviar = bought("Caviar", 75.00, on: "2027-02-14")
  match secret {
    :added => @ann.post_call(Server.purchases.add(caviar))
    :edited => @ann.post_call(Server.purchases.update(@ring.id, Edit.of(@ring.purchase, caviar)))
    :deleted => @ann.post_call(Server.purchases.delete(Seen.of(@ring)))
    :edited_once_taken_back =>
      @ann.post_call(Server.purchases.update(@wine.id, Edit.of(@wine.purchase, caviar)))
    :deleted_once_taken_back => @ann.post_call(Server.purchases.delete(Seen.of(@wine)))
    :offered_and_taken_back => {
      id = offer(@ann, caviar, :percent(50))  // At the rule's split, it would leave a record.
      @ann.post_call(taking_back(@ann, id))
    }
    :imported => {
      @ann.send(Server.imports.remember(usual_choices))
      @ann.post_call(Server.imports.confirm(all_new(@ann, [caviar_row])))
    }
  }
}

test "a partner can't tell what's done to a private purchase, even one that a rule would cover"
    with scenarios {
  set_time_limit(10m)
  secret = each(Secret.all)
  two_worlds.run(play, worlds => {
    scene = set_scene()
    _ = worlds.secretly(owner: scene.ann, outsiders: [scene.bo], () => scene.make(secret))

    // Bo tries to find the ring by its id, and by buying the same.
    Scene { ann, bo, ring, .. } = scene
    _ = bo.post_call(Server.purchases.update(ring.id, Edit.of(ring.purchase, ring.purchase)))
    _ = bo.post_call(Server.negotiation.put_forward(Seen.of(ring), :percent(40), ""))
    _ = bo.post_call(Server.purchases.delete(Seen.of(ring)))
    _ = bo.post_call(Server.several.delete([ring]))
    _ = bo.post_call(Server.several.put_forward(as_shown(bo, [ring]), 40))
    id = offer(bo, ring.purchase, :percent(40))

    // He also imports the row that she may have, and looks for a mark on it.
    import_all(bo, [caviar_row, caviar_row])
    _ = bo.send(Server.repeats.marks())

    // The test can only try a write that it has seen work.
    ann.send(Server.negotiation.counter(latest(ann, id), :percent(50), ""))
    agree_to(bo, id)
    bo.send(Server.negotiation.counter(latest(bo, id), :percent(40), ""))
    bo.send(Server.negotiation.keep_as_agreed(latest(bo, id)))
    imported = bo.send(Server.purchases.list())
    bo.send(Server.several.delete(imported[..1]))
    bo.send(Server.several.put_forward(as_shown(bo, imported[1..]), 50))
    ann.send(Server.several.accept(waiting_for(ann)))
  })
}

test "a partner's open page is sent nothing when a private purchase changes"
    with scenarios, test_tabs {
  play(() => {
    scene = set_scene()
    tab = scene.bo.open_tab("/")
    wait(2s)
    before = tab.received_text()
    expect scene.make(each(:added, :edited, :deleted, :imported)).status() == 200
    wait(2s)
    expect tab.received_text() == before

    _ = offer(scene.ann, bought("Bread", 5.00))
    wait(2s)
    expect tab.received_text().contains("Bread")
  })
}

// ## Ids

// The 14 digits that an id starts with aren't random.
fn serial(id: Str) -> Int {
  id.first_bytes(14).parse_digits(16) else panic("an id is in hex")
}

test "a partner can't count private purchases by the gap between two ids of their own"
    with scenarios {
  play(() => {
    (ann, bo) = couple()

    // The store's time now stands still, as it does for requests that share a millisecond.
    scenarios.move_clock(-30s)
    milk = Server.purchases.add(bought("Milk", 2.50))
    (first, second) = (bo.send(milk).id, bo.send(milk).id)
    _ = ann.send(Server.purchases.add(bought("Ring", 900.00)))
    third = bo.send(milk).id
    expect serial(third) - serial(second) == serial(second) - serial(first)
  })
}
