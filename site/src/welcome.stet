// What a visitor sees: what the app is for, and the form to sign in.
import icons { Icon }
import ../../share/character { Character }
import ./character_views { Preview }
import ./sign_in { SignInForm }

const alike = Character { warmth: 7.5, contrast: 5, softness: 4 }
const unlike = Character { warmth: 2, contrast: 8, softness: 1 }

pub view Welcome() {
  <main class="welcome dark">
    <div class="stack">
      <p class="name"><Icon name={icons.aperture}/>"Lookalike"</p>
      <h1>"Lenses that look alike"</h1>
      <p class="muted">
        "Our technicians test every lens for warmth, contrast and softness. Choose the one you love, and we'll find the others that will cut with it."
      </p>
      <div class="frames" aria-hidden="true">
        <figure><Preview look={alike}/><figcaption>"25 mm"</figcaption></figure>
        <figure><Preview look={alike}/><figcaption>"50 mm"</figcaption></figure>
        <figure class="odd">
          <Preview look={unlike}/><figcaption>"The odd one out"</figcaption>
        </figure>
      </div>
    </div>
    <SignInForm/>
  </main>
}
