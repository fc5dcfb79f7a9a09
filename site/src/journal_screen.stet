// Every recommendation that the reader may see.
import ../../src/recommendations
import ./layout { Layout }

view JournalScreen() at "/" in Layout {
  live titles = await Server.recommendations.titles()

  <h1>"Journal"</h1>
  <ul class="list">
    for i, title in @titles key i { <li>{title}</li> }
  </ul>
  <button on.click={Server.sign_out("/")}>"Sign out"</button>
}
