// What a visitor sees: what the app is for, and the form to sign in.
import ./lettering { Written }
import ./sign_in { SignInForm }

pub view Welcome() {
  <main class="welcome">
    <div class="stack">
      <p class="spellings" aria-hidden="true">
        for letters in ["ŋɔʼa", "ngo'a", "ngòa"] { <Written class="spelling" letters={letters}/> }
      </p>
      <h1>"How would you spell it?"</h1>
      <p class="lead">
        "Help choose an alphabet for your language. Spell a few words in your own way, in private. The committee then sees which letters come naturally to most people."
      </p>
    </div>
    <SignInForm/>
  </main>
}
