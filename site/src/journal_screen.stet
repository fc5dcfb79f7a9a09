// Every recommendation that the reader may see.
import ../../src/recommendations
import ./layout { Shell }

view JournalScreen() at "/" in Shell {
  live titles = await Server.recommendations.titles()

  <h1>"Journal"</h1>
  <ul class="list">
    for i, title in @titles key i { <li>{title}</li> }
  </ul>
}
