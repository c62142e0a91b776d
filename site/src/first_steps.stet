// What a screen shows while the shop has no plywood.
import ../../src/starter_catalog
import ./sample_sheet { SampleSheet }

pub view FirstSteps(is_owner: Bool) {
  <div class="card first-steps">
    <div class="stack"><Advice is_owner={is_owner}/></div>
    <SampleSheet/>
  </div>
}

view Advice(is_owner: Bool) {
  <h2>"The shop isn't set up yet"</h2>
  if is_owner {
    <p>
      "Quotes need plywood and templates. Load three plywoods and seven cabinets to adjust, or begin with your own."
    </p>
    <div class="row">
      <button class="primary" on.click={await Server.starter_catalog.load()}>
        "Load a starter set"
      </button>
      <a class="button" href="/plywood">"Add my own plywood"</a>
    </div>
  } else {
    <p>"An owner has to add plywood and templates before anyone can quote."</p>
  }
}
