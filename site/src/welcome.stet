// What a visitor sees: what the app is for, and the form to sign in.
import icons { Icon }
import ../../src/account
import ./layout { app_name }
import ./sign_in { SignInForm }

pub view Welcome() {
  live has_accounts = Server.account.has_accounts()

  <main class="welcome">
    <div class="pitch">
      <h1>{app_name}</h1>
      <p>
        "Hand work down, keep the days that you need to review it, and see who is losing theirs."
      </p>
      <ol aria-label="An example">
        <li><span>"A director needs it"</span><strong>"Mar 26"</strong></li>
        <Step reserved="3 days" who="Due from a manager" day="Mar 23"/>
        <Step reserved="4 days" who="Due from their staff" day="Mar 19"/>
      </ol>
    </div>
    <div class="entry">
      <SignInForm/>
      if @has_accounts == false {
        <p class="alert warning">
          "This server has no accounts yet. Start it with ADMIN_EMAIL and ADMIN_PASSWORD to add the first."
        </p>
      } else {
        <p class="muted">"New here? Ask a director to invite you."</p>
      }
    </div>
  </main>
}

view Step(reserved: Str, who: Str, day: Str) {
  <li>
    <small><Icon name={icons.corner_down_right}/>"− {reserved} to review"</small>
    <span>{who}</span>
    <strong>{day}</strong>
  </li>
}
