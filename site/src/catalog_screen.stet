// The list of every signal.
import ../../src/catalog
import ./layout { Shell }

view CatalogScreen() at "/" in Shell {
  live signals = await Server.catalog.signals()

  <h1>"Signals"</h1>
  <ul class="list">
    for signal in @signals { <li>{signal.name()}</li> }
  </ul>
}
