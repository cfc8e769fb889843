// What a visitor sees: what the app is for, and the way in.
import icons { Icon }
import ./sign_in { SignInForm }

pub view Welcome() {
  <main class="welcome">
    <div class="stack">
      <p class="wordmark"><Icon name={icons.music_4}/>"Rehearsal Notes"</p>
      <h1>"Teachers talk in minutes. Players think in bars."</h1>
      <p class="muted">
        "Type a comment against the clock. We unfold the repeats, find the bar, and hand it to the players who play there."
      </p>
      <p class="conversion">
        <span class="clock">"1:42"</span>
        <Icon name={icons.arrow_right}/>
        <span><strong>"Bar 13"</strong> ", 2nd time, for flute and cello"</span>
      </p>
    </div>
    <SignInForm/>
  </main>
}
