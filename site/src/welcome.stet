// What someone sees from outside: before they sign in, or when a screen isn't for them.
import calls { CallError }
import icons { Icon }
import router
import ./sign_in { SignInForm }
import ./standing { HowItWorks }

pub view Welcome() {
  <main class="welcome">
    <div class="stack">
      <h1>"House rules that expire"</h1>
      <p class="lead">"A rule book for a shared home, kept by the people who live there now."</p>
      <HowItWorks/>
    </div>
    <SignInForm/>
  </main>
}

pub view ClosedDoor(error: CallError) {
  <main class="closed-door">
    <Icon name={icons.door_closed} class="door"/>
    <h1>{error.message}</h1>
    if not router.segments().is_empty() { <a href="/">"Go to the rule book"</a> }
  </main>
}
