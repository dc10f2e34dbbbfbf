// The list of every signal.
import ../../src/catalog
import ./empty_catalog { EmptyCatalog }
import ./layout { Shell }

view CatalogScreen() at "/signals" in Shell {
  live signals = await Server.catalog.signals()

  <h1>"Signals"</h1>
  if @signals.is_empty() { <EmptyCatalog/> }
  <ul class="list">
    for signal in @signals { <li class="signal">{signal.name()}</li> }
  </ul>
}
