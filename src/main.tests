// Scenes run the real main on a simulated network, disk and clock.
import test_tabs { css, open_tab }
import server/scenarios { wait }
import ./account { join_by_form, joined }  // `joined` is here so that stet eval has it.
import ./purchases { add_by_form }

// Starts the server and runs a scene. Put any settings that the server needs here, as in "LIMIT=5".
pub fn play(scene: fn()) {
  settings: [Str] = [
    "SMTP={scenarios.mail_relay_address("smtp")}",
    "MAIL_FROM=app@example.com",
    "SITE_URL=https://app.example",
  ]

  scenarios.run(main, settings: settings, scene)
}

test "README.md's example goes from two new accounts to a month's figure"
    with scenarios, test_tabs {
  play(() => {
    (anns_tab, bos_tab) = (open_tab("/"), open_tab("/", browser: "Bo's"))
    join_by_form(anns_tab, "Ann")
    join_by_form(bos_tab, "Bo")
    anns_tab.type("Their email", "bo@example.com")
    anns_tab.click("Invite")
    wait(2s)
    for label in ["Accept", "Move in"] { bos_tab.click(label) }
    wait(2s)
    for label in ["Confirm", "Move in"] { anns_tab.click(label) }
    wait(2s)

    add_by_form(anns_tab, "Market", "80")
    for label in ["Put forward Market", "Send to Bo"] { anns_tab.click(label) }
    wait(2s)
    bos_tab.click(css("nav a", showing: "To decide"))
    bos_tab.click("Counter Market")
    bos_tab.type("Your percentage", "40")
    bos_tab.click("Send to Ann")
    wait(2s)
    anns_tab.click(css("nav a", showing: "To decide"))
    for label in ["Accept Market", "Agree", "Month"] { anns_tab.click(label) }
    bos_tab.click("Month")
    expect anns_tab.texts(css("#figure")) == ["Bo owes you $32.00"]
    expect bos_tab.texts(css("#figure")) == ["You owe Ann $32.00"]
  })
}
