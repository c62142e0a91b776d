// Every template, with the rule for each of its panels.
import icons { Icon }
import widgets/menus
import ../../share/template { PanelRule }
import ../../src/account
import ../../src/plywood { ListedPlywood }
import ../../src/templates { ListedTemplate }
import ./cabinet_sketch { CabinetSketch }
import ./first_steps { FirstSteps }
import ./layout { Shell }
import ./wording { formula, material, outside_size, sizes_in }

view TemplatesScreen() at "/templates" in Shell {
  live me = await Server.account.me()
  live all_templates = await Server.templates.list()
  live plywoods = await Server.plywood.list()

  <title>"Templates"</title>
  <header>
    <hgroup>
      <h1>"Templates"</h1>
      <p>
        "Each side of a panel is the cabinet's width, height or depth less an allowance, a share of that, or a fixed length."
      </p>
    </hgroup>
    if @me.is_owner and not @plywoods.is_empty() {
      <a class="button primary" href="/templates/new"><Icon name={icons.plus}/>"New template"</a>
    }
  </header>
  if @plywoods.is_empty() {
    <FirstSteps is_owner={@me.is_owner}/>
  } else if @all_templates.is_empty() {
    <p class="empty">"There are no templates yet. An owner writes one for each kind of cabinet."</p>
  }
  <ul class="tiles large">
    for listed in @all_templates.sorted_by(listed => listed.is_retired) {
      <TemplateCard listed={listed} plywoods={@plywoods} may_change={@me.is_owner}/>
    }
  </ul>
}

view TemplateCard(listed: ListedTemplate, plywoods: [ListedPlywood], may_change: Bool) {
  live design = listed.template

  <li class="card stack template">
    <div class="row nowrap">
      <CabinetSketch size={@design.usual_size}/>
      <hgroup class="grow">
        <h3>{@design.name}</h3>
        <p>
          "{@design.panel_count().with_noun("panel", "panels")}, usually {outside_size(@design.usual_size)}"
        </p>
      </hgroup>
      if listed.is_retired { <span class="badge">"Retired"</span> }
      if may_change { <TemplateMenu listed={listed}/> }
    </div>
    <ul class="list">
      for rule in @design.panels { <RuleRow rule={rule} plywoods={plywoods}/> }
    </ul>
  </li>
}

view TemplateMenu(listed: ListedTemplate) {
  <a class="button small" href="/templates/{listed.id}" aria-label="Edit {listed.template.name}">
    "Edit"
  </a>
  <menus.Menu aria-label="More for {listed.template.name}" class="ghost icon small">
    view label() { <Icon name={icons.ellipsis}/> }
    <menus.MenuLink href="/templates/new?like={listed.id}">"Make a copy"</menus.MenuLink>
    <menus.MenuItem on.click={await Server.templates.set_retired(listed.id, not listed.is_retired)}>
      if listed.is_retired { "Bring back" } else { "Retire" }
    </menus.MenuItem>
  </menus.Menu>
}

view RuleRow(rule: PanelRule, plywoods: [ListedPlywood]) {
  <li>
    <div>
      "{rule.count} × {rule.name}"
      <small>{material(rule.plywood_id, rule.grain_matters, plywoods)}</small>
      if rule.only_for is some(range) { <small>"Only for {sizes_in(range)}"</small> }
    </div>
    <span class="formula">"{formula(rule.length)} × {formula(rule.width)}"</span>
  </li>
}
