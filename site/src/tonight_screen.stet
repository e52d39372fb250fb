// The first screen, where someone sees to their own dinner.
import locale
import ../../src/crew
import ./shell { Shell }

view TonightScreen() at "/" in Shell {
  live on_road = await Server.crew.on_road()

  <h1>"Tonight's dinner"</h1>
  <p>"On the road: {locale.list(@on_road)}"</p>
}
