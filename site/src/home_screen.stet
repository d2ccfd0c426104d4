// The first screen.
import ../../src/newcomers
import ./layout { Shell }
import ./newcomer { Newcomer }

view HomeScreen() at "/" in Shell {
  live standing = await Server.newcomers.standing()

  if @standing.household is none {
    <Newcomer standing={@standing}/>
  } else {
    <h1>"Allin p'unchay, {@standing.name}"</h1>
  }
}
