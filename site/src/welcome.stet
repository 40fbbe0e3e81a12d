// What a visitor sees until they sign in.
import icons { Icon }
import ./sign_in { SignInForm }

pub view Welcome() {
  <main class="welcome">
    <div class="pitch dark">
      <Icon name={icons.clapperboard}/>
      <h1>"Can I Screen It There"</h1>
      <p>"The rights desk for graduating filmmakers."</p>
      <ol>
        <li>"List the music, footage and artwork that your film borrows."</li>
        <li>"Check any event against every permission, and see what falls short."</li>
        <li>"Have the rights adviser clear it, and take the letter with you."</li>
      </ol>
    </div>
    <SignInForm/>
  </main>
}
