// The page. Each screen is a view with an address, in one of the files that's imported here.
import calls { CallError }
import site
import ./layout { Shell }
import ./account_screen
import ./apprentice_screens
import ./bench_screen
import ./my_orders_screen
import ./order_book_screen
import ./people_screen
import ./piece_screen
import ./product_editor
import ./products_screen
import ./reset_screens
import ./shop_screens
import ./sign_in { SignInForm }
import ./skills_screen
import ./workshop_screen

const config = site.Config {}

// This takes a screen's place if there's no such address, or if a query that the screen awaits is
// refused.
view ErrorPage(error: CallError) at else in Shell {
  // If a session has just ended, the layout is already offering a sign-in.
  if error.kind is :signed_out and not Server.session_ended {
    <SignInForm/>
  } else {
    <h1>{error.message}</h1>
    <a href="/">"Go to the shop"</a>
  }
}
