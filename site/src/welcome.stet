// What a visitor sees: what the app is for, and the form to sign in or join.
import ./layout { Logo }
import ./sign_in { SignInForm }

pub view Welcome() {
  <main class="welcome">
    <div class="stack">
      <Logo/>
      <h1>"Empty, or just unwalked?"</h1>
      <p>
        "A blank on the map can mean that there's nothing there, or that nobody has had a proper look. This board keeps the two apart."
      </p>
      <ol>
        <li>"Claim a square, so that nobody else walks it."</li>
        <li>"Check it off with your finds, and say whether you could see the soil."</li>
        <li>"It's only called empty once two people have seen it clearly and found nothing."</li>
      </ol>
    </div>
    <SignInForm/>
  </main>
}
