// The scoreboard, which is everyone's first screen.
import ./layout { Shell }

view BoardScreen() at "/" in Shell {
  <main class="flow"><p class="empty">"No shift has been started yet."</p></main>
}
