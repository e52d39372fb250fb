// What all the screens share, whether or not someone is signed in.
import icons { Icon }
import ./sign_in { SignInAgain }

// Goes around every screen.
pub view Layout(children: view()) {
  <title>"Dinner Wherever We Stop"</title>
  if Server.session_ended { <SignInAgain/> }

  // An invisible screen keeps its typing and its scroll position.
  <div class.signed-out={Server.session_ended}>children()</div>

  // The last title wins, and the screen's may be private.
  if Server.session_ended { <title>"Sign in again"</title> }
}

// Goes around the screens that need no account.
pub view Entrance(children: view()) in Layout { <EntranceFrame>children()</EntranceFrame> }

pub view EntranceFrame(children: view()) {
  <main class="entrance">
    <div class="pitch">
      <Icon name={icons.tornado}/>
      <p class="name">"Dinner Wherever We Stop"</p>
      <p>
        "Nobody knows where the storms will leave us tonight. Pick a meal in each town, and the one we end up in gets the order."
      </p>
    </div>
    <div class="stack">children()</div>
  </main>
}

// An input and its label. If what's typed is refused, Stet puts the reason after the label, inside
// the div.
pub view Field(label: Str, ...input) {<div><label>{label} <input .../></label></div>}
