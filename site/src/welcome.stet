// What a visitor sees in place of any screen that needs an account.
import ./examples { Example }
import ./sign_in { SignInForm }

pub view Welcome() {
  <div class="welcome">
    <div class="pitch">
      <h1>"Don't like the border? Move the river."</h1>
      <p>
        "A land game for two friends. Build farms, bend the river around your rival's, and be the richer country after twelve harvests."
      </p>
    </div>
    <div class="picture"><Example moves={examples.midgame}/></div>
    <SignInForm/>
  </div>
}
