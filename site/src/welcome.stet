// What a visitor sees: the idea in a few lines, beside the sign-in form.
import icons { Icon }
import ./sign_in { SignInForm }

pub view Welcome() {
  <main>
    <div class="pitch">
      <span class="lamp"><Icon name={icons.lightbulb}/></span>
      <h1>"Hints at a Price"</h1>
      <p>
        "Stuck on a problem? Trade a few of its points for the next hint, solve it, and bank the rest."
      </p>
      <div class="sum">
        <span><strong>"100"</strong>"the problem"</span>
        <span class="cost"><strong>"− 15"</strong>"a hint"</span>
        <span class="left"><strong>"= 85"</strong>"yours"</span>
      </div>
    </div>
    <SignInForm/>
  </main>
}
