// What a visitor sees: what the app does, beside the form that signs them in.
import router
import ../../share/stickers { Sticker }
import ../../src/sides { RatedSticker, Sides }
import ./layout { Brand }
import ./sign_in { SignInForm }
import ./swap_parts { SwapSides }

fn rated(number: Sticker, group_spares: Int) -> RatedSticker {
  RatedSticker { number, group_spares }
}

const example = Sides {
  gives: [rated(7, 1), rated(58, 2), rated(112, 4)],
  gets: [rated(10, 1), rated(94, 2), rated(23, 3)],
}

pub view Welcome() {
  <main class="welcome">
    <div class="stack">
      <Brand/>
      <h1>"Turn your spares into a full album."</h1>
      <p>
        "Type in the stickers that you have. We'll find your biggest one-for-one swap with each friend, and put the hardest ones to find in first. You never give away your last copy."
      </p>
      <div class="wide-only" aria-hidden="true"><SwapSides sides={example} size={3}/></div>
    </div>
    <div class="stack">
      if router.segments().first() == "join" {
        <p class="alert primary sign-in">
          "You've been invited to an album. Sign in or create an account to see it."
        </p>
      }
      <SignInForm/>
    </div>
  </main>
}
