// A save can't be called back, so no Cancel may seem to do that. Add any new one to `Sender`.
import test_tabs { BrowserTab, css }
import server/scenarios { TestClient, wait }
import ./agenda
import ./imports { open_preview, tea_file }
import ./main { play }
import ./months { couple_with_history, march }
import ./pairing { couple }
import ./purchases { private_titles }

table Sender  | button: Str {
  importing   | "Add privately"
  editing     | "Save"
  one_forward | "Send to Bo"
  all_forward | "Send to Bo"
  countering  | "Send to Bo"
  repaying    | "Record it"
}

// Takes Ann as far as the button that sends.
fn Sender.open(self, ann: TestClient) -> BrowserTab {
  if self is :importing { return open_preview(ann, tea_file) }
  (address, presses): (Str, List<Text>) = match self {
    :editing => ("/private", ["More for Secret", "Edit"])
    :one_forward => ("/private", ["Put forward Secret"])
    :all_forward => ("/private", ["Select Secret", "Put forward together"])
    :countering => ("/", ["Counter Unanswered", "All mine"])
    else => ("/months/2027-03", ["Settle up"])
  }

  tab = ann.open_tab(address)
  for label in presses { tab.click(label) }
  if self is :editing { tab.type(css("dialog [inputmode=decimal]"), "56") }
  tab
}

fn all_saved(ann: TestClient) -> (List<purchases.OwnPurchase>, agenda.Agenda, Int) {
  (
    ann.send(Server.purchases.list()),
    ann.send(Server.agenda.current()),
    ann.send(Server.months.statement(march)).repayments.size,
  )
}

fn try_to_cancel(tab: BrowserTab) {
  if tab.is_enabled("Cancel") { tab.click("Cancel") }
}

// When Cancel is pressed.
type Timing = before_sending | on_its_way | after_failing

test "Cancel closes a form just if nothing will be saved" with scenarios, test_tabs {
  set_time_limit(5m)
  play(() => {
    ann = couple_with_history().0
    (sender, timing) = (each(Sender.all), each(Timing.all))
    (tab, before) = (sender.open(ann), all_saved(ann))
    tab.set_network(:offline, optional: true)
    if timing is not :before_sending { tab.click(sender.button) }
    wait(if timing is :after_failing { 1m } else { 3s })
    try_to_cancel(tab)
    expect tab.is_visible("Cancel") == (timing is :on_its_way)

    tab.set_network(:ok)
    wait(1m)
    expect not tab.is_visible("Cancel")
    expect (all_saved(ann) != before) == (timing is :on_its_way)
  })
}

// ## An import

test "Cancel does nothing while an import is on its way" with scenarios, test_tabs {
  play(() => {
    ann = couple().0
    tab = open_preview(ann, tea_file)
    tab.set_network(:offline)
    tab.click("Add privately")
    expect tab.is_visible("Import bank.csv") and tab.is_disabled("Cancel")
    wait(3s)
    tab.set_network(:ok)
    wait(10s)
    expect not tab.is_visible("Import bank.csv") and private_titles(ann) == ["Tea"]
  })
}

test "nor does it after a long outage, if the import may have arrived" with scenarios, test_tabs {
  play(() => {
    ann = couple().0
    tab = open_preview(ann, tea_file)
    tab.set_network(:lost_reply(1))
    tab.click("Add privately")
    tab.set_network(:offline)
    wait(2m)
    expect tab.is_disabled("Cancel") and private_titles(ann) == ["Tea"]
    tab.set_network(:ok)
    wait(1m)
    expect tab.is_visible("1 purchase, $4.00")
  })
}
