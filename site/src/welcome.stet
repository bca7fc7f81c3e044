// What a visitor sees: what the app is for, and the form to sign in.
import ./sign_in { SignInForm }

pub view Welcome() {
  <main class="welcome">
    <div class="stack">
      <p class="ways" aria-hidden="true">
        for way in ["ŋɔʼa", "ngo'a", "ngòa"] { <span class="written">{way}</span> }
      </p>
      <h1>"How would you spell it?"</h1>
      <p class="lead">
        "Help choose an alphabet for your language. Spell a few words in your own way, in private. The committee then sees which letters come naturally to most people."
      </p>
    </div>
    <SignInForm/>
  </main>
}
