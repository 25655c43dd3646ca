// These measure the page in Chromium, at a phone's width.
import test_tabs { css }
import server/scenarios
import ./main { play }
import ./negotiation { offer }
import ./pairing { couple }
import ./purchases { bought }

test "whose turn it is fits on a phone, with a name of 40 W's" with scenarios, test_tabs {
  play(() => {
    (ann, _) = couple("Ann", "W".repeat(40))
    _ = offer(ann, bought("Sofa", 800.00))
    tab = ann.open_tab("/")
    tab.resize(390, 800)
    expect not tab.overflows_horizontally(css("html"))
  })
}
