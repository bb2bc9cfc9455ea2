// What a visitor sees in place of any screen that needs an account.
import icons { Icon }
import ./sign_in { SignInForm }

pub view Welcome() {
  <main class="welcome">
    <div class="pitch track">
      <p class="name"><Icon name={icons.dumbbell}/>"Spare Places"</p>
      <h1>"Your gym is closed. Your weekly class doesn't have to stop."</h1>
      <ol>
        <li>"Nearby branches list their classes with spare places."</li>
        <li>"You rank the ones you'd go to, in private."</li>
        <li>"Places go by length of membership, so there's no rush."</li>
      </ol>
    </div>
    <SignInForm/>
  </main>
}
