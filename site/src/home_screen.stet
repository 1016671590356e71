// The first screen has whatever is waiting for this person.
import ./layout { Shell }

view HomeScreen() at "/" in Shell {
  <title>"To do"</title>
  <h1>"To do"</h1>
  <p class="empty">"Nothing is waiting for you."</p>
}
