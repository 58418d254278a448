// The first screen, which has what needs this person's attention.
import ./shell { Shell }

view DeskScreen() at "/" in Shell {
  <title>"My desk"</title>
  <main class="flow"><h1>"My desk"</h1></main>
}
