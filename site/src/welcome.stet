// What a visitor sees: what the app is for, beside the form to sign in.
import router
import ./badges { SetupBadge }
import ./sign_in { SignInForm }

pub view Welcome() {
  if router.segments().first() == "join" {
    <p class="alert primary">
      "You've been invited to a band. Sign in or create an account to join it."
    </p>
  }
  <div class="welcome">
    <div class="poster dark">
      <h1>"Keep the show moving."</h1>
      <p>
        "Everyone says what they play and how long they take to change. You see the silence before each song, and the one move that saves the most."
      </p>
      <ol aria-label="An example" class="wide-only">
        <li>"Last Train Home" <SetupBadge name="Guitar" number={0}/></li>
        <li class="between silence">"0:40 silence, waiting for Tomas"</li>
        <li>"Two Left Boots" <SetupBadge name="Banjo" number={1}/></li>
        <li class="between">"Straight in"</li>
        <li>"Wintering" <small>"Tomas sits out and changes back"</small></li>
      </ol>
    </div>
    <SignInForm/>
  </div>
}
