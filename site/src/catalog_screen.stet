// The list of every signal.
import ../../src/catalog
import ./layout { Layout }

view CatalogScreen() at "/" in Layout {
  live signals = await Server.catalog.signals()

  <header>
    <h1>"Signals"</h1>
    <button on.click={Server.sign_out("/")}>"Sign out"</button>
  </header>
  <ul class="list">
    for signal in @signals { <li>{signal.name()}</li> }
  </ul>
}
