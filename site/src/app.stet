// The page. Each screen is a view with an address, in one of the files that's imported here.
import calls { CallError }
import icons { Icon }
import router
import site
import ../../src/orders
import ./layout { EntranceFrame, Layout }
import ./account_screen
import ./history_screen
import ./look
import ./order_screen
import ./people_screen
import ./reset_screens
import ./sign_in { SignInForm }
import ./tonight_screen
import ./town_editor
import ./towns_screen

// Whichever button records what the kitchen was told, it goes by what the lead has read.
claim before Server.orders.set_placed(_, _) { look.Look.edition returned _ }

const config = site.Config {}

// This takes a screen's place if there's no such address, or if a query that the screen awaits is
// refused.
view ErrorPage(error: CallError) at else in Layout {
  // If a session has just ended, the layout is already offering a sign-in.
  if error.kind is :signed_out and not Server.session_ended {
    <EntranceFrame><SignInForm/></EntranceFrame>
  } else {
    <div class="empty refusal">
      <Icon name={icons.traffic_cone}/>
      <h1>{error.message}</h1>
      if not router.segments().is_empty() { <a href="/">"Go to tonight's dinner"</a> }
    </div>
  }
}
