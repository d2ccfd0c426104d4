// The first screen.
import ../../src/account
import ./layout { Shell }

view HomeScreen() at "/" in Shell {
  live name = await Server.account.my_name()

  <h1>"Allin p'unchay, {@name}"</h1>
}
