// One purchase that has been put forward, and all that was said about it.
import avatar { Avatar }
import widgets/relative_time { RelativeTime }
import ../../src/model/expense { Move }
import ../../src/pairing { Home }
import ../../src/repeats
import ../../src/shared { Turn }
import ./purchase_card { PurchaseCard }
import ./shell { Shell }
import ./words { cash, who }

view SharedScreen(id: Text) at "/shared/{id}" in Shell {
  live home = await Server.pairing.home()
  live item = await Server.shared.one(id)
  live offer_marks = await Server.repeats.offer_marks()
  live is_open_to_question = await Server.shared.is_open_to_question(id)

  <title>{@item.purchase.title}</title>
  <h1>
    match @item.offer?.is_mine {
      none => "Agreed"
      some(true) => "Waiting for {@home.partner_name}"
      some(false) => "Your turn"
    }
  </h1>
  <div class="columns">
    <div>
      <PurchaseCard
        home={@home}
        item={@item}
        lookalike={@offer_marks.get(id)}
        is_open_to_question={@is_open_to_question}
      />
    </div>
    <div class="stack">
      <h2>"How you got here"</h2>
      <ol class="conversation">
        for i, turn in @item.conversation key i { <TurnRow home={@home} turn={turn}/> }
      </ol>
    </div>
  </div>
}

view TurnRow(home: Home, turn: Turn) {
  <li>
    if turn.is_mine {
      <Avatar name={home.my_name} class="mine"/>
    } else {
      <Avatar name={home.partner_name} class="theirs"/>
    }
    <div>
      (mine, theirs) = (cash(home, turn.division.mine), cash(home, turn.division.theirs))
      <p>
        <strong>"{who(home, turn.is_mine)} {verb(turn.move)}"</strong>
        " {mine} for you and {theirs} for {home.partner_name}"
      </p>
      if not turn.note.is_blank() { <p class="note">"“{turn.note}”"</p> }
      <small class="muted"><RelativeTime at={turn.at} is_past={true}/></small>
    </div>
  </li>
}

table verb(move: Move) -> Str {
  :offered   => "offered"
  :accepted  => "accepted"
  :dropped   => "kept it at"
  :used_rule => "used your standing rule:"
}
