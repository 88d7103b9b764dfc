// The first screen.
import ../../src/account
import ./layout { Shell }

view Home() at "/" in Shell {
  live me = await Server.account.me()

  <main class="flow"><h1>{@me.name}</h1></main>
}
