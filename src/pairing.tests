import tasks
import test_tabs { css, open_tab }
import server/scenarios { TestClient, anonymous, becomes_true, checkpoint, wait }
import ./account { join_by_form, joined, mailed_code, sign_in_by_form }
import ./main { play }
import ./purchases { add_by_form, bought }

// Two people who have joined, and set up a household in dollars.
pub fn couple(first: Str = "Ann", second: Str = "Bo") -> (TestClient, TestClient) {
  (inviter, invited) = (joined(first), joined(second))
  send_invitation(inviter, second)
  invited.send(Server.pairing.accept(first_invitation(invited)))
  (inviter, invited)
}

pub fn send_invitation(sender: TestClient, name: Str, currency: Currency = :usd) {
  sender.send(Server.pairing.invite("{name}@example.com", currency))
}

pub fn first_invitation(person: TestClient) -> Seen<ReceivedInvitation> {
  Seen.of(person.send(Server.pairing.progress()).received[0])
}

test "an invitation waits for its address to join, however that's capitalized" with scenarios {
  play(() => {
    ann = joined("Ann")
    send_invitation(ann, "bO", :eur)
    expect ann.send(Server.pairing.home()) fails e and e.code == "unpaired"
    bo = joined("Bo")
    bo.send(Server.pairing.accept(first_invitation(bo)))
    expect ann.send(Server.pairing.home())
      == Home { my_name: "Ann", partner_name: "Bo", currency: :eur }
    expect bo.send(Server.pairing.home())
      == Home { my_name: "Bo", partner_name: "Ann", currency: :eur }
  })
}

test "only the person who was invited can see or answer an invitation" with scenarios {
  play(() => {
    (ann, bo, mal) = (joined("Ann"), joined("Bo"), joined("Mal"))
    send_invitation(ann, "Bo")
    seen = first_invitation(bo)
    for other in [ann, mal] {
      expect other.send(Server.pairing.progress()).received.is_empty()
      expect other.send(Server.pairing.accept(seen)) fails e and e.kind is :not_found
      expect other.send(Server.pairing.decline(seen.value.sender_id)) fails e
        and e.kind is :not_found
    }
  })
}

test "an invitation that was changed, withdrawn or declined can't be accepted" with scenarios {
  play(() => {
    (ann, bo) = (joined("Ann"), joined("Bo"))
    send_invitation(ann, "Bo")
    seen = first_invitation(bo)
    match each(1, 2, 3) {
      1 => send_invitation(ann, "Bo", :gbp)
      2 => ann.send(Server.pairing.withdraw())
      else => bo.send(Server.pairing.decline(seen.value.sender_id))
    }

    expect bo.send(Server.pairing.accept(seen)) fails _
    expect not bo.send(Server.pairing.progress()).is_paired
  })
}

test "a stranger who accepts a mistyped invitation doesn't become a partner" with scenarios {
  play(() => {
    (ann, bob) = (joined("Ann"), joined("Bob"))
    send_invitation(ann, "Bob")
    bob.send(Server.pairing.accept(first_invitation(bob)))
    for person in [copy ann, bob] {
      expect person.send(Server.purchases.add(bought("Milk", 2.50))) fails e
        and e.code == "unpaired"
    }

    send_invitation(ann, "Bo")
  })
}

test "nobody pairs with themselves, or invites a second partner" with scenarios {
  play(() => {
    expect send_invitation(joined("Cy"), "CY") fails e and e.message.contains("your own address")
    expect send_invitation(couple().0, "Cy") fails e and e.message == "You already have a partner."
  })
}

test "of three acceptances at once that all involve Bo, just one succeeds" with scenarios {
  play(() => {
    (ann, bo, cy, di) = (joined("Ann"), joined("Bo"), joined("Cy"), joined("Di"))
    send_invitation(ann, "Bo")
    send_invitation(cy, "Bo")
    send_invitation(bo, "Di")
    to_bo = bo.send(Server.pairing.progress()).received
    answers = [
      (copy bo, Seen.of(to_bo[0])),
      (bo, Seen.of(to_bo[1])),
      (copy di, first_invitation(di)),
    ]
    simulate(only: [], () => {
      replies = tasks.map_index(3, i => answers[i].0.post_call(Server.pairing.accept(answers[i].1)))
      expect replies.count(reply => reply.status() == 200) == 1
    })
  })
}

test "two newcomers pair up through the page, and both move in" with scenarios, test_tabs {
  play(() => {
    (ann, bo) = (open_tab("/"), joined("Bo").open_tab("/"))
    join_by_form(ann, "Ann")
    ann.type("Their email", "bob@example.com")
    ann.click("Invite")
    expect ann.has_text(css("article"), "as bob@example.com")
    ann.click("Withdraw the invitation")
    ann.type("Their email", "bo@example.com")
    ann.type("Your currency", "eur")
    ann.click("Invite")

    wait(2s)
    expect bo.is_visible("Ann has invited you")
    bo.click("Accept")
    bo.click("Move in")
    expect becomes_true(5s, () => ann.address() == "/private" and bo.address() == "/private")
    add_by_form(bo, "Milk", "2")
    expect bo.is_visible("1 purchase, €2.00")
    ann.click("Your menu")
    ann.click("Sign out")
    expect ann.is_visible("Sign in") and ann.has_text(css("main"), "Yours, Mine or Ours")
  })
}

// ## Addresses

test "two people whose addresses have accents pair up" with scenarios, test_tabs {
  play(() => {
    (emile, zoe) = (joined("émile").open_tab("/"), joined("zoë").open_tab("/"))
    emile.type("Their email", "zoë@example.com")
    emile.click("Invite")
    expect emile.is_visible("Now tell your partner")

    wait(2s)
    zoe.click("Accept")
    zoe.click("Move in")
    expect becomes_true(5s, () => emile.address() == "/private" and zoe.address() == "/private")
  })
}

// Whether `person` is shown an invitation to this address. If so, they accept it.
fn is_reached(person: TestClient, address: Str) -> Bool {
  joined("Ann").send(Server.pairing.invite(address, :usd))
  if person.send(Server.pairing.progress()).received.is_empty() { return false }
  person.send(Server.pairing.accept(first_invitation(person)))
  true
}

// Each row has spellings that might be taken for each other.
const spellings: List<List<Text>> = [
  ["émile", "ÉMILE", "e\u{301}mile", "emile"],
  ["οδος", "ΟΔΟΣ"],
  ["straße", "strasse"],
  ["ipek", "İpek"],
  ["kim", "\u{212a}im"],
  ["josé", "joſé", "JOſÉ"],
  ["\u{1f0}o", "J\u{30c}o"],
  ["李"],
  ["o'hara+home"],
  ["a/b?"],
  ["a..b"],
]

test "an invitation reaches an account just if that address signs in to it" with scenarios {
  set_time_limit(2m)
  play(() => {
    alike = each(spellings)
    (person, typed) = (joined(each(alike)), "{each(alike)}@example.com")
    signs_in = anonymous().post_call(Server.account.sign_in(typed, "a-password")).status() == 200
    expect is_reached(person, typed) == signs_in
  })
}

test "a domain is reached in either of the forms that browsers send" with scenarios {
  play(() => {
    forms = ["müller.de", "xn--mller-kva.de"]
    expect is_reached(joined("bo", each(forms)), "bo@{each(forms)}")
  })
}

test "what can't join can't be invited" with scenarios {
  play(() => {
    ann = joined("Ann")
    for address in ["", "bo", "bo@example", "b o@example.com", "{"b".repeat(65)}@example.com"] {
      expect anonymous().send(Server.account.join("Bo", address, "a-password", none)) fails _
      expect ann.send(Server.pairing.invite(address, :usd)) fails e
        and e.message.contains("must be an email address")
    }
  })
}

test "every form takes an address that the server does" with scenarios, test_tabs {
  set_time_limit(2m)
  play(() => {
    (name, tab) = (each("émile", "李", "a/b?"), open_tab("/"))
    join_by_form(tab, name)
    tab.type("Their email", "{name}2@example.com")
    tab.click("Invite")
    expect tab.is_visible("Now tell your partner")

    tab.click("Sign out")
    sign_in_by_form(tab, name, "a-password")
    expect tab.is_visible("Now tell your partner")

    tab.visit("/forgot-password")
    tab.type("Email", "{name}@example.com")
    since = checkpoint()
    tab.click("Send a link")
    expect not mailed_code(name, since).is_empty()
  })
}
