// The page. Each screen is a view with an address, in one of the files that's imported here.
import calls { CallError }
import router
import site
import ../../src/account
import ./layout { Layout, Porch, Shell }
import ./account_screen
import ./attendance_screen
import ./board_screen
import ./discussion_screen
import ./people_screen
import ./programme_screen
import ./record_screen
import ./register_screen
import ./reset_screens
import ./screening_screen
import ./sign_in { SignInForm }

const config = site.Config {}

view Home() at "/" in Shell {
  live me = await Server.account.me()

  task go_to_first_screen {
    match @me.role {
      :member => router.replace("/record")
      :facilitator => router.replace("/attendance")
      :secretariat => router.replace("/discussions")
    }
  }
}

// This takes a screen's place if there's no such address, or if a query that the screen awaits is
// refused.
view ErrorPage(error: CallError) at else in Layout {
  <Porch>
    // If a session has just ended, the layout is already offering a sign-in.
    if error.kind is :signed_out and not Server.session_ended {
      <SignInForm/>
    } else {
      <h1>{error.message}</h1>
      <a href="/">"Back to the start"</a>
    }
  </Porch>
}
