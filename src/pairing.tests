import random
import tasks
import test_tabs { css, open_tab }
import server/scenarios { TestClient, anonymous, becomes_true, checkpoint, kill, start, wait }
import ./account { join_by_form, joined, mailed_code, sign_in_by_form }
import ./main { play }
import ./purchases { add_by_form, bought }

// Two people who have joined, and set up a household in dollars.
pub fn couple(first: Str = "Ann", second: Str = "Bo") -> (TestClient, TestClient) {
  (inviter, invited) = (joined(first), joined(second))
  send_invitation(inviter, second)
  accept_and_confirm(inviter, invited)
  (inviter, invited)
}

pub fn send_invitation(sender: TestClient, name: Str, currency: Currency = :usd) {
  sender.send(Server.pairing.invite("{name}@example.com", currency))
}

pub fn first_invitation(person: TestClient) -> Seen<ReceivedInvitation> {
  Seen.of(person.send(Server.pairing.progress()).received[0])
}

fn accept_first(person: TestClient) { person.send(Server.pairing.accept(first_invitation(person))) }

fn shown_acceptance(sender: TestClient) -> Seen<Acceptance> {
  Seen.of(sender.send(Server.pairing.progress()).acceptance else panic("nobody has accepted"))
}

pub fn accept_and_confirm(inviter: TestClient, invited: TestClient) {
  accept_first(invited)
  inviter.send(Server.pairing.confirm(shown_acceptance(inviter)))
}

fn is_paired(person: TestClient) -> Bool { person.send(Server.pairing.progress()).is_paired }

test "an invitation waits for its address to join, however that's capitalized" with scenarios {
  play(() => {
    ann = joined("Ann")
    send_invitation(ann, "bO", :eur)
    expect ann.send(Server.pairing.home()) fails e and e.code == "unpaired"
    bo = joined("Bo")
    accept_and_confirm(ann, bo)
    expect ann.send(Server.pairing.home())
      == Home { my_name: "Ann", partner_name: "Bo", currency: :eur }
    expect bo.send(Server.pairing.home())
      == Home { my_name: "Bo", partner_name: "Ann", currency: :eur }
  })
}

test "only the person who was invited can see or answer an invitation" with scenarios {
  play(() => {
    (ann, bo, mal) = (joined("Ann"), joined("Bo"), joined("Mal"))
    send_invitation(ann, "Bo")
    seen = first_invitation(bo)
    for other in [ann, mal] {
      expect other.send(Server.pairing.progress()).received.is_empty()
      expect other.send(Server.pairing.accept(seen)) fails e and e.kind is :not_found
      expect other.send(Server.pairing.decline(seen.value.sender_id)) fails e
        and e.kind is :not_found
    }
  })
}

test "an invitation that was changed, withdrawn or declined can't be accepted" with scenarios {
  play(() => {
    (ann, bo) = (joined("Ann"), joined("Bo"))
    send_invitation(ann, "Bo")
    seen = first_invitation(bo)
    match each(1, 2, 3) {
      1 => send_invitation(ann, "Bo", :gbp)
      2 => ann.send(Server.pairing.withdraw())
      else => bo.send(Server.pairing.decline(seen.value.sender_id))
    }

    expect bo.send(Server.pairing.accept(seen)) fails _
    expect not is_paired(bo) and ann.send(Server.pairing.progress()).acceptance is none
  })
}

test "a stranger who accepts a mistyped invitation doesn't become a partner" with scenarios {
  play(() => {
    (ann, bob) = (joined("Ann"), joined("Bob"))
    send_invitation(ann, "Bob")
    accept_first(bob)
    for person in [copy ann, bob] {
      expect person.send(Server.purchases.add(bought("Milk", 2.50))) fails e
        and e.code == "unpaired"
    }

    send_invitation(ann, "Bo")
  })
}

test "nobody pairs with themselves, or invites a second partner" with scenarios {
  play(() => {
    expect send_invitation(joined("Cy"), "CY") fails e and e.message.contains("your own address")
    expect send_invitation(couple().0, "Cy") fails e and e.message == "You already have a partner."
  })
}

test "of three confirmations at once that all involve Bo, just one succeeds" with scenarios {
  play(() => {
    (ann, bo, cy, di) = (joined("Ann"), joined("Bo"), joined("Cy"), joined("Di"))
    send_invitation(ann, "Bo")
    send_invitation(cy, "Bo")
    send_invitation(bo, "Di")
    accept_first(di)
    for invitation in bo.send(Server.pairing.progress()).received {
      bo.send(Server.pairing.accept(Seen.of(invitation)))
    }

    answers = [ann, bo, cy].map(sender => (copy sender, shown_acceptance(sender)))
    simulate(only: [], () => {
      replies =
        tasks.map_index(3, i => answers[i].0.post_call(Server.pairing.confirm(answers[i].1)))
      expect replies.count(reply => reply.status() == 200) == 1
    })
  })
}

test "if Bo declines as Ann confirms, just one of them succeeds" with scenarios {
  play(() => {
    (ann, bo) = (joined("Ann"), joined("Bo"))
    send_invitation(ann, "Bo")
    accept_first(bo)
    answers = [
      (copy ann, Server.pairing.confirm(shown_acceptance(ann))),
      (copy bo, Server.pairing.decline(first_invitation(bo).value.sender_id)),
    ]
    simulate(only: [], () => {
      worked = tasks.map_index(2, i => answers[i].0.post_call(answers[i].1).status() == 200)
      expect worked[0] != worked[1] and is_paired(bo) == worked[0]
    })
  })
}

test "an acceptance outlasts a restart, and Bo can't confirm it himself" with scenarios {
  play(() => {
    (ann, bo) = (joined("Ann"), joined("Bo"))
    send_invitation(ann, "Bo")
    accept_first(bo)
    kill()
    start([])
    seen = shown_acceptance(ann)
    for forged in [
      copy seen.value,
      Acceptance { ..seen.value, name: "Ann", email: "ann@example.com" },
    ] {
      expect bo.send(Server.pairing.confirm(Seen.of(forged))) fails e and e.kind is :not_found
    }

    expect not is_paired(bo)
    ann.send(Server.pairing.confirm(seen))
    expect is_paired(bo)
  })
}

// What can happen after Bo has accepted Ann's invitation in dollars.
type Upset = declined | replaced | accepted_in_pounds | accepted_by_cy | bo_chose_cy

test "Ann's yes holds only for the person and currency that she was shown"
    with scenarios, test_tabs {
  play(() => {
    (ann, bo, cy) = (joined("Ann"), joined("Bo"), joined("Cy"))
    send_invitation(ann, "Bo")
    accept_first(bo)
    (seen, tab) = (shown_acceptance(ann), ann.open_tab("/welcome"))
    tab.click("Confirm")
    expect tab.has_text(css("dialog"), "Share a household with bo@example.com?")

    upset = each(Upset.all)
    match upset {
      :declined => bo.send(Server.pairing.decline(first_invitation(bo).value.sender_id))
      :replaced => send_invitation(ann, "Bo", :gbp)
      :accepted_in_pounds => {
        send_invitation(ann, "Bo", :gbp)
        accept_first(bo)
      }
      :accepted_by_cy => {
        send_invitation(ann, "Cy")
        accept_first(cy)
      }
      :bo_chose_cy => {
        send_invitation(cy, "Bo")
        from_cy = bo.send(Server.pairing.progress()).received.filter(it => it.name == "Cy")
        bo.send(Server.pairing.accept(Seen.of(from_cy[0])))
        cy.send(Server.pairing.confirm(shown_acceptance(cy)))
      }
    }

    // She answers before her page has heard, or after. A question goes when its card does.
    if each(true, false) { wait(2s) }
    if tab.is_visible("Move in") { tab.click("Move in") }
    expect ann.send(Server.pairing.confirm(seen)) fails _
    wait(2s)
    expect not is_paired(ann) and is_paired(bo) == (upset is :bo_chose_cy)
    expect tab.is_visible("It's your turn") == (upset is :accepted_in_pounds | :accepted_by_cy)
  })
}

test "two newcomers pair up through the page, after a stranger has accepted"
    with scenarios, test_tabs {
  play(() => {
    (anns_tab, bos_tab, bobs_tab) =
      (open_tab("/"), joined("Bo").open_tab("/"), joined("Bob").open_tab("/"))
    join_by_form(anns_tab, "Ann")
    anns_tab.type("Their email", "bob@example.com")
    anns_tab.click("Invite")
    expect anns_tab.has_text(css("article"), "as bob@example.com")
    wait(2s)
    bobs_tab.click("Accept")
    bobs_tab.click("Move in")
    wait(2s)
    expect bobs_tab.is_visible("It's Ann's turn") and bobs_tab.is_visible("Decline")
    expect anns_tab.is_visible("It's your turn")
    expect anns_tab.has_text(
      css("article"),
      "Bob has accepted your invitation, as bob@example.com.",
    )

    anns_tab.click("Withdraw the invitation")
    anns_tab.type("Their email", "bo@example.com")
    anns_tab.type("Your currency", "eur")
    anns_tab.click("Invite")
    wait(2s)
    expect bobs_tab.count(css("article")) == 0 and bos_tab.is_visible("Ann has invited you")
    bos_tab.click("Accept")
    expect bos_tab.has_text(css("dialog"), "ann@example.com")
      and bos_tab.has_text(css("dialog"), Currency.eur.label)
    bos_tab.click("Move in")
    wait(2s)
    anns_tab.click("Confirm")
    anns_tab.click("Move in")
    expect becomes_true(
      5s,
      () => anns_tab.address() == "/private" and bos_tab.address() == "/private",
    )
    add_by_form(bos_tab, "Milk", "2")
    expect bos_tab.is_visible("1 purchase, €2.00") and bobs_tab.address() == "/welcome"
    anns_tab.click("Your menu")
    anns_tab.click("Sign out")
    expect anns_tab.is_visible("Sign in") and anns_tab.has_text(css("main"), "Yours, Mine or Ours")
  })
}

test "if Bo accepts two invitations and Cy confirms, Ann goes back to waiting and isn't told why"
    with scenarios, test_tabs {
  play(() => {
    (ann, bo, cy) = (joined("Ann"), joined("Bo"), joined("Cy"))
    send_invitation(ann, "Bo", :usd)
    send_invitation(cy, "Bo", :gbp)
    (anns_tab, bos_tab, cys_tab) = (ann.open_tab("/"), bo.open_tab("/"), cy.open_tab("/"))
    for invitation in bo.send(Server.pairing.progress()).received {
      bo.send(Server.pairing.accept(Seen.of(invitation)))
    }

    wait(2s)
    expect anns_tab.is_visible("It's your turn")
    cys_tab.click("Confirm")
    cys_tab.click("Move in")
    wait(2s)
    add_by_form(bos_tab, "Milk", "2")
    expect bos_tab.is_visible("1 purchase, £2.00")
    expect anns_tab.texts(css("article h2")) == ["Now tell your partner"]
    expect not anns_tab.screen().contains("Cy") and not anns_tab.screen().contains("cy@")
  })
}

// ## Against a plain model of NOTES.md

const names: List<Text> = ["Ann", "Bo", "Cy", "Di"]

type Move = invite | withdraw | accept | decline | confirm

// People go by their places in `names`.
data Asked { to: Int, currency: Currency, is_accepted: Bool = false }
data Model { sent: Map<Int, Asked> = Map(), homes: Map<Int, (Int, Currency)> = Map() }

// Returns whether the move is allowed. A yes is to `other` and `currency`, whatever is on offer.
fn Model.play(edit self, who: Int, move: Move, other: Int, currency: Currency) -> Bool {
  if @homes.has(who) and move is not :decline { return false }
  match move {
    :invite => @sent[who] = Asked { to: other, currency }
    :withdraw => _ = @sent.swap_remove(who)
    :accept if @sent.get(other) == Asked { to: who, currency } => @sent[other].is_accepted = true
    :decline if @sent.get(other)?.to == who => _ = @sent.swap_remove(other)
    :confirm if @sent.get(who) == Asked { to: other, currency, is_accepted: true } => {
      for (one, partner) in [(who, other), (other, who)] {
        @homes[one] = (partner, currency)
        _ = @sent.swap_remove(one)
        for sender in @sent.keys() {
          if @sent[sender].to == one { @sent[sender].is_accepted = false }
        }
      }
    }
    else => return false
  }

  true
}

fn address_of(who: Int) -> Text { "{names[who].lower_ascii()}@example.com" }

test "four people pair up just as the notes allow, whatever their screens showed" (seed: u32)
    with scenarios {
  set_time_limit(2m)
  play(() => {
    people = names.map(name => joined(name))
    var model = Model {}, dice = random.new(seed), ids = List.filled(4, Text("nobody"))
    for _ in 0..80 {
      who = dice.below(4)
      (move, currency) = (Move.all[dice.below(5)], Currency.all[dice.below(8) / 7])

      // Most answers are to an invitation that's there.
      likely = if move is :confirm {
        model.sent.get(who)?.to
      } else {
        model.sent.keys().first_where(it => model.sent[it].to == who)
      }

      anyone = (who + 1 + dice.below(3)) % 4
      other = if dice.below(4) > 0 { likely else anyone } else { anyone }
      (sender_id, name, email) = (copy ids[other], copy names[other], address_of(other))
      reply = people[who].post_call(match move {
        :invite => Server.pairing.invite(email, currency)
        :withdraw => Server.pairing.withdraw()
        :accept => Server.pairing.accept(Seen.of(ReceivedInvitation {
          sender_id,
          name,
          email,
          currency,
          is_accepted: false,
        }))
        :decline => Server.pairing.decline(sender_id)
        :confirm => Server.pairing.confirm(Seen.of(Acceptance { name, email, currency }))
      })

      expect reply.status() < 500
      expect (reply.status() == 200) == model.play(who, move, other, currency)
      for i, person in people {
        shown = person.send(Server.pairing.progress())
        for it in shown.received {
          ids[names.find(it.name) else panic("it's one of them")] = it.sender_id
        }

        sent = model.sent.get(i)
        expect shown.is_paired == model.homes.has(i)
        expect shown.invited == sent.map(it => address_of(it.to))
        expect shown.acceptance?.email
          == if sent?.is_accepted == true { shown.invited } else { none }
      }
    }

    for who, (partner, currency) in model.homes {
      expect people[who].send(Server.pairing.home())
        == Home { my_name: names[who], partner_name: names[partner], currency }
    }
  })
}

// ## Addresses

test "two people whose addresses have accents pair up" with scenarios, test_tabs {
  play(() => {
    (emiles_tab, zoes_tab) = (joined("émile").open_tab("/"), joined("zoë").open_tab("/"))
    emiles_tab.type("Their email", "zoë@example.com")
    emiles_tab.click("Invite")
    expect emiles_tab.is_visible("Now tell your partner")

    wait(2s)
    zoes_tab.click("Accept")
    zoes_tab.click("Move in")
    wait(2s)
    emiles_tab.click("Confirm")
    emiles_tab.click("Move in")
    expect becomes_true(
      5s,
      () => emiles_tab.address() == "/private" and zoes_tab.address() == "/private",
    )
  })
}

// Whether `person` is shown an invitation to this address. If so, they accept it.
fn is_reached(person: TestClient, address: Str) -> Bool {
  joined("Ann").send(Server.pairing.invite(address, :usd))
  if person.send(Server.pairing.progress()).received.is_empty() { return false }
  accept_first(person)
  true
}

// Each row has spellings that might be taken for each other.
const spellings: List<List<Text>> = [
  ["émile", "ÉMILE", "e\u{301}mile", "emile"],
  ["οδος", "ΟΔΟΣ"],
  ["straße", "strasse"],
  ["ipek", "İpek"],
  ["kim", "\u{212a}im"],
  ["josé", "joſé", "JOſÉ"],
  ["\u{1f0}o", "J\u{30c}o"],
  ["李"],
  ["o'hara+home"],
  ["a/b?"],
  ["a..b"],
]

test "an invitation reaches an account just if that address signs in to it" with scenarios {
  set_time_limit(2m)
  play(() => {
    alike = each(spellings)
    (person, typed) = (joined(each(alike)), "{each(alike)}@example.com")
    signs_in = anonymous().post_call(Server.account.sign_in(typed, "a-password")).status() == 200
    expect is_reached(person, typed) == signs_in
  })
}

test "a domain is reached in either of the forms that browsers send" with scenarios {
  play(() => {
    forms = ["müller.de", "xn--mller-kva.de"]
    expect is_reached(joined("bo", each(forms)), "bo@{each(forms)}")
  })
}

test "what can't join can't be invited" with scenarios {
  play(() => {
    ann = joined("Ann")
    for address in ["", "bo", "bo@example", "b o@example.com", "{"b".repeat(65)}@example.com"] {
      expect anonymous().send(Server.account.join("Bo", address, "a-password", none)) fails _
      expect ann.send(Server.pairing.invite(address, :usd)) fails e
        and e.message.contains("must be an email address")
    }
  })
}

test "every form takes an address that the server does" with scenarios, test_tabs {
  set_time_limit(2m)
  play(() => {
    (name, tab) = (each("émile", "李", "a/b?"), open_tab("/"))
    join_by_form(tab, name)
    tab.type("Their email", "{name}2@example.com")
    tab.click("Invite")
    expect tab.is_visible("Now tell your partner")

    tab.click("Sign out")
    sign_in_by_form(tab, name, "a-password")
    expect tab.is_visible("Now tell your partner")

    tab.visit("/forgot-password")
    tab.type("Email", "{name}@example.com")
    since = checkpoint()
    tab.click("Send a link")
    expect not mailed_code(name, since).is_empty()
  })
}
