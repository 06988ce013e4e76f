// The first screen.
import ../../src/manuscripts
import ./layout { Shell }

view DeskScreen() at "/" in Shell {
  live titles = await Server.manuscripts.titles()

  <title>"My desk"</title>
  <header>
    <h1>"My desk"</h1>
    <a class="button primary" href="/submit">"Submit a paper"</a>
  </header>
  <ul class="list">
    for title in @titles { <li>{title}</li> }
  </ul>
}
