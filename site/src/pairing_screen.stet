// Where someone with no partner yet invites one, or answers an invitation.
import calls { Seen }
import router
import widgets/dialog
import ../../share/money { Currency }
import ../../src/pairing { Acceptance, ReceivedInvitation }
import ./layout { Doorstep, Field }

view PairingScreen() at "/welcome" in Doorstep {
  live progress = await Server.pairing.progress()

  task live { await Server.follow_changes() }

  task move_in {
    run while @progress.is_paired

    router.replace("/private")
  }

  <title>"Find your partner"</title>
  <hgroup>
    <h1>"It takes two"</h1>
    <p>
      "One of you invites, the other accepts, and the first confirms. Then you can both start entering purchases."
    </p>
  </hgroup>
  for invitation in @progress.received {
    if invitation.is_accepted {
      <AcceptedCard invitation={invitation}/>
    } else {
      <InvitationCard invitation={invitation}/>
    }
  }
  if @progress.acceptance is some(acceptance) {
    <ConfirmCard acceptance={acceptance}/>
  } else if @progress.invited is some(address) {
    <Waiting address={address}/>
  } else {
    <InviteForm/>
  }
  <p class="muted">
    "You're signed in as {@progress.my_email}. "
    <button class="link" on.click={Server.sign_out("/")}>"Sign out"</button>
  </p>
}

view InvitationCard(invitation: ReceivedInvitation) {
  live decision = calls.deciding_on(invitation)

  action accept() {
    skip if running

    question = "Share a household with {invitation.email}?"
    detail = "Currency: {invitation.currency.label}. They'll see your name and address. Once they confirm, this can't be undone."
    if await dialog.confirm(question, detail: detail, accept: "Move in") {
      await Server.pairing.accept(@decision.seen)
    }
  }

  <article class="card stack">
    <h2>"{invitation.name} has invited you"</h2>
    <p>
      "{invitation.email} would like to share expenses with you. Currency: {invitation.currency.label}."
    </p>
    <div class="row">
      <button class="primary" on.click={accept()}>"Accept"</button>
      <button on.click={await Server.pairing.decline(invitation.sender_id)}>"Decline"</button>
    </div>
  </article>
}

view AcceptedCard(invitation: ReceivedInvitation) {
  <article class="card stack">
    <h2>"It's {invitation.name}'s turn"</h2>
    <p>
      "You've accepted. Your household begins when {invitation.email} confirms that it's you. Currency: {invitation.currency.label}."
    </p>
    <div>
      <button on.click={await Server.pairing.decline(invitation.sender_id)}>"Decline"</button>
    </div>
  </article>
}

view ConfirmCard(acceptance: Acceptance) {
  fn confirm() {
    asked = copy acceptance
    question = "Share a household with {asked.email}?"
    detail = "They joined as {asked.name}. Currency: {asked.currency.label}. This can't be undone."
    if await dialog.confirm(question, detail: detail, accept: "Move in") {
      // allow(unchecked-edit): this is what the question showed, whatever the card has become.
      await Server.pairing.confirm(Seen.of(asked))
    }
  }

  <article class="card stack">
    <h2>"It's your turn"</h2>
    <p>
      "{acceptance.name} has accepted your invitation, as "
      <strong>{acceptance.email}</strong>
      ". If that's your partner, confirm it and your household begins. Currency: {acceptance.currency.label}."
    </p>
    <div class="row">
      <button class="primary" on.click={await confirm()}>"Confirm"</button>
      <button on.click={await Server.pairing.withdraw()}>"Withdraw the invitation"</button>
    </div>
  </article>
}

view InviteForm() {
  <form class="card" novalidate on.submit={await Server.pairing.invite(form)}>
    <h2>"Invite your partner"</h2>
    <Field label="Their email" name="address" type="email" required autocomplete="off"/>
    <label>
      "Your currency"
      <select name="currency">
        for currency in Currency.all { <option value={currency.name}>{currency.label}</option> }
      </select>
    </label>
    <button class="primary">"Invite"</button>
  </form>
}

view Waiting(address: Str) {
  <article class="card stack">
    <h2>"Now tell your partner"</h2>
    <p>
      "We haven't emailed them. Ask them to create an account on this site as "
      <strong>{address}</strong>
      ", and your invitation will be waiting."
    </p>
    <div><button on.click={await Server.pairing.withdraw()}>"Withdraw the invitation"</button></div>
  </article>
}
