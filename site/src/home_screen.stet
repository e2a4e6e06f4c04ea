// The first screen that a player sees.
import ./layout { Shell }

view HomeScreen() at "/" in Shell {
  <h1>"Your games"</h1>
  <p class="empty">"When a host pairs you with a friend, your game will be here."</p>
}
