// The first screen, where someone sees to their own dinner.
import ../../src/picks
import ./parts { night_title }
import ./shell { Shell }

view TonightScreen() at "/" in Shell {
  live mine = await Server.picks.mine()

  <h1>"Tonight's dinner"</h1>
  <p>{night_title(@mine.night)}</p>
}
