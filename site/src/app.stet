// The page. Each screen is a view with an address. To add one, write it in a file of its own and
// import that file here.
import calls { CallError }
import router
import site
import widgets/dialog
import ../../src/negotiation
import ../../src/pairing
import ../../src/repayments
import ../../src/several
import ../../src/standing_rules
import ./layout { Layout, Porch }
import ./account_screen
import ./agenda_screen
import ./month_screen
import ./offers
import ./pairing_screen
import ./private_screen
import ./reset_screens
import ./rules_screen
import ./shared_screen
import ./sign_in { SignInForm }

// Someone else can replace a card just before it's pressed, so consent always takes a second yes.
claim before Server.negotiation.accept { dialog.confirm returned true }
claim before Server.pairing.accept { dialog.confirm returned true }
claim before Server.pairing.confirm { dialog.confirm returned true }
claim before Server.repayments.confirm { dialog.confirm returned true }
claim before Server.repayments.report_missing { dialog.confirm returned true }
claim before Server.several.accept { offers.Offers.confirm returned true }
claim before Server.standing_rules.sign { dialog.confirm returned true }

// The page's settings, which an ordinary app leaves as they are.
const config = site.Config {}

// This takes a screen's place if there's no such address, or if a query that the screen awaits is
// refused.
view ErrorPage(error: CallError) at else in Layout {
  task find_partner {
    run while error.code == "unpaired"

    router.replace("/welcome")
  }

  // If a session has just ended, the layout is already offering a sign-in.
  if error.kind is :signed_out and not Server.session_ended {
    <Porch>
      <hgroup>
        <h1>"Agree on what's shared"</h1>
        <p>
          "Keep your purchases private, put forward the ones you'd split, and end each month with one figure."
        </p>
      </hgroup>
      <SignInForm/>
    </Porch>
  } else {
    // This may be drawn inside the app's frame or with none, so it's centered by itself.
    <div class="stack problem">
      <h1>{error.message}</h1>
      <a href="/">"Go to the first page"</a>
    </div>
  }
}
