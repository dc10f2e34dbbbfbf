import icons { Icon }
import ../../src/account
import ../../src/catalog

// Stands in for a screen's content until there are signals.
pub view EmptyCatalog() {
  live is_supervisor = Server.account.is_supervisor()

  <div class="empty">
    <Icon name={icons.map}/>
    <h2>"The catalog is empty"</h2>
    if @is_supervisor == true {
      <p>"The sample city has 19 made-up intersections, in four coordinated groups."</p>
      <button class="primary" on.click={await Server.catalog.load_sample()}>
        "Load the sample city"
      </button>
    } else {
      <p>"There's nothing to borrow until a supervisor loads it."</p>
    }
  </div>
}
