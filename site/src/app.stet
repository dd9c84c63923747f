// The page. Each screen is a view with an address, in one of the files that's imported here.
import calls { CallError }
import icons { Icon }
import site
import ../../src/my_home
import ./layout { Layout, Shell }
import ./account_screen
import ./apartments_screen
import ./home_screen { HomeScreen }
import ./newcomer { Newcomer }
import ./notices { MoveOutAlert }
import ./people_screen
import ./reset_screens
import ./schedule_screen
import ./sign_in { SignInForm }
import ./strip_screen
import ./strips_overview { StripsScreen }
import ./tower_screen

const config = site.Config {}

view FirstScreen() at "/" in Shell {
  live standing = await Server.my_home.standing()
  live moved_out = await Server.my_home.move_out_notice()

  if @moved_out is some(notice) { <MoveOutAlert notice={notice}/> }
  match @standing {
    :supervisor => <StripsScreen/>
    :newcomer(asked_for) => <Newcomer asked_for={asked_for}/>
    :resident(home) => <HomeScreen home={home}/>
  }
}

// This takes a screen's place if there's no such address, or if a query that the screen awaits is
// refused.
view ErrorPage(error: CallError) at else in Layout {
  <main class="flow narrow">
    // If a session has just ended, the layout is already offering a sign-in.
    if error.kind is :signed_out and not Server.session_ended {
      <div class="welcome">
        <Icon name={icons.building_2}/>
        <h1>"Cradle Descents"</h1>
        <p class="muted">
          "See when the window cleaners will pass, and keep your private hours private."
        </p>
      </div>
      <SignInForm/>
    } else {
      <h1>{error.message}</h1>
      <a href="/">"Go to the first page"</a>
    }
  </main>
}
