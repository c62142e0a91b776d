// Where an owner writes a template, and sees what each panel comes to as they type.
import calls { Edit }
import drafts
import editing { Draft }
import form_state
import icons { Icon }
import router
import widgets/dialog
import ../../share/catalog { name_of_copy }
import ../../share/inches { inch }
import ../../share/size_gaps { gaps_in }
import ../../share/template {
  CabinetSize, Dimension, Measure, PanelRule, Shares, SideRule, SizeRange, Template,
  max_panel_rules,
}
import ../../src/plywood { ListedPlywood }
import ../../src/templates
import ./form_parts { Field, GrainField, InchField, PlywoodField, SizeFields }
import ./layout { Shell }
import ./wording { by }

// `like` is the id of a template to start from.
view NewTemplateScreen(like: Text? = none) at "/templates/new" in Shell {
  live plywoods = await Server.plywood.list()
  live all_templates = await Server.templates.list()
  live model = @all_templates.first_where(listed => listed.id == like)?.template
  var draft = Draft<Template>.blank().preset((edit new) => {
    if @model is some(original) {
      new.set(Template { ..original, name: name_of_copy(original.name) })
    } else {
      start_row(edit new.panels.add(), 0, @plywoods)
    }
  })

  <title>"New template"</title>
  <h1>"New template"</h1>
  <form
    class="template-form"
    edits={edit @draft}
    key={1}
    on.submit={
      if await accepts_gaps(form) {
        _ = await Server.templates.add(form)
        router.push("/templates")
      }
    }
  >
    <drafts.Autosave name="template like {like else "nothing"}"/>
    <TemplateFields design={edit @draft} plywoods={@plywoods}/>
  </form>
}

view EditTemplateScreen(id: Text) at "/templates/{id}" in Shell {
  live plywoods = await Server.plywood.list()
  live listed = await Server.templates.one(id)
  var draft = Draft.of(@listed.template)

  // What's sent is the edit that they were asked about, so another's change meanwhile refuses it.
  fn save(change: Edit<Template>) {
    if await accepts_gaps(form_state.typed(change)) {
      _ = await Server.templates.update(id, change)
      router.push("/templates")
    }
  }

  <title>{@listed.template.name}</title>
  <hgroup>
    <h1>{@listed.template.name}</h1>
    <p>"Jobs follow a change at once. Issued quotes keep the panels that they had."</p>
  </hgroup>
  <form class="template-form" edits={edit @draft} key={id} on.submit={await save(form)}>
    <drafts.Autosave name="template"/>
    <TemplateFields design={edit @draft} plywoods={@plywoods}/>
  </form>
}

// A gap may be meant, so it's asked about and not refused.
fn accepts_gaps(design: Template) -> Bool {
  gaps = gaps_in(design).map(gap => "{gap.dimension.name}s over {gap.over} and up to {gap.up_to}")
  if gaps.is_empty() { return true }
  await dialog.confirm(
    "Save with {gaps.size.with_noun("gap", "gaps")} between sizes?",
    "The rows' ranges leave out {gaps.join(", and ")}. A cabinet of such a size may be missing a panel.",
    accept: "Save anyway",
  )
}

fn start_row(edit rule: Draft<PanelRule>, id: Int, plywoods: [ListedPlywood]) {
  rule.id.set(id)
  rule.length.set(:measured(Measure { dimension: :height }))
  rule.width.set(:measured(Measure { dimension: :depth }))
  if plywoods.first() is some(first) { rule.plywood_id.set(first.id) }
}

view TemplateFields(edit design: Draft<Template>, plywoods: [ListedPlywood]) {
  <div class="columns">
    <Field label="Name" value={edit @design.name} placeholder="Base cabinet" required/>
    <div>
      <SizeFields size={edit @design.usual_size}/>
      <small class="muted">"Its usual size, which estimators start from"</small>
    </div>
  </div>
  <h2>"Panels"</h2>
  for i, _ in @design.panels {
    <RuleFields
      rule={edit @design.panels[i]}
      number={i + 1}
      size={@design.usual_size.value()}
      plywoods={plywoods}
      on.remove={_ = @design.panels.remove(i)}
    />
  }
  <div>
    <button
      type="button"
      disabled={@design.panels.size >= max_panel_rules}
      on.click={start_row(edit @design.panels.add(), Random.below(1 << 50), plywoods)}
    >
      <Icon name={icons.plus}/>"Add a panel"
    </button>
  </div>
  <footer>
    <button
      type="button"
      on.click={
        form.reset()  // This erases the draft.
        router.push("/templates")
      }
    >
      "Cancel"
    </button>
    <button class="primary">"Save template"</button>
  </footer>
}

view RuleFields(
  edit rule: Draft<PanelRule>,
  number: Int,
  size: CabinetSize?,
  plywoods: [ListedPlywood],
  on.remove,
) {
  <div class="card rule" role="group" aria-label="Panel {number}">
    <Field label="Panel" value={edit @rule.name} placeholder="Side" required/>
    <Field label="How many" value={edit @rule.count} inputmode="numeric" required/>
    <SideFields side={edit @rule.length} label="Length"/>
    <SideFields side={edit @rule.width} label="Width"/>
    <PlywoodField plywood_id={edit @rule.plywood_id} plywoods={plywoods}/>
    <div class="row rule-foot">
      <GrainField matters={edit @rule.grain_matters}/>
      <label><input type="checkbox" checked={edit @rule.only_for}/>"Only for some sizes"</label>
      if @rule.only_for.is_on() { <RangeFields range={edit @rule.only_for}/> }
      <div class="row nowrap end">
        <SizePreview rule={@rule} size={size}/>
        <button
          type="button"
          class="ghost icon small"
          aria-label="Remove panel {number}"
          on.click={on.remove()}
        >
          <Icon name={icons.trash_2}/>
        </button>
      </div>
    </div>
  </div>
}

// One select offers every kind of side, so a plain one takes no more presses than any other.
table SideKind | label: Str        | dimension: Dimension? | is_share: Bool {
  width        | "Cabinet width"   | :width                | false
  height       | "Cabinet height"  | :height               | false
  depth        | "Cabinet depth"   | :depth                | false
  width_share  | "Share of width"  | :width                | true
  height_share | "Share of height" | :height               | true
  depth_share  | "Share of depth"  | :depth                | true
  fixed        | "Fixed length"    | none                  | false
}

fn kind_of(side: Draft<SideRule>) -> SideKind {
  if side.fixed.is_on() { return :fixed }
  (dimension, is_share) = (side.measured.dimension.value(), side.measured.shares.is_on())
  SideKind.all.first_where(kind => kind.dimension == dimension and kind.is_share == is_share)
    else panic("each dimension has both kinds")
}

fn choose_kind(edit side: Draft<SideRule>, kind: SideKind) {
  dimension = kind.dimension else {
    // A case can only be chosen with a value, but the length is the owner's to give.
    side.set(:fixed(inch))
    editing.enter(edit side.fixed, "")
    return
  }

  if side.fixed.is_on() { side.set(:measured(Measure {})) }
  side.measured.dimension.set(dimension)
  side.measured.shares.switch(kind.is_share)
}

view SideFields(edit side: Draft<SideRule>, label: Str) {
  live chosen = kind_of(@side)

  <div class="side-rule">
    <label>
      "{label} of the panel"
      <select value={@chosen} on.change={choose_kind(edit @side, value)}>
        for kind in SideKind.all { <option value={kind.name}>{kind.label}</option> }
      </select>
    </label>
    if @chosen is :fixed {
      <InchField label="of" aria-label="Fixed {label.lower_ascii()}" value={edit @side.fixed}/>
    } else {
      <InchField label="less" aria-label="{label} allowance" value={edit @side.measured.allowance}/>
    }
    if @chosen.is_share {
      <ShareFields shares={edit @side.measured.shares} label={label}/>
    }
  </div>
}

view ShareFields(edit shares: Draft<Shares?>, label: Str) {
  <Field
    label="Equal shares"
    aria-label="{label} shares"
    value={edit @shares.count}
    inputmode="numeric"
    required
  />
  <InchField label="Gap" aria-label="{label} gap" value={edit @shares.gap}/>
}

view RangeFields(edit range: Draft<SizeRange?>) {
  <div class="size-range" form-part={edit @range}>
    <label>
      "Cabinet's"
      <select value={edit @range.dimension}>
        for dimension in Dimension.all {
          <option value={dimension.name}>{dimension.name}</option>
        }
      </select>
    </label>
    <InchField label="over" value={edit @range.over} is_required={false}/>
    <InchField label="up to" value={edit @range.up_to} is_required={false}/>
  </div>
}

view SizePreview(rule: Draft<PanelRule>, size: CabinetSize?) {
  <output class="muted">
    only_for = rule.only_for.value()

    // Until its range is a valid one, there's no telling whether the row applies.
    if size is some(usual) and (only_for is not none or not rule.only_for.is_on()) {
      if only_for is some(range) and not range.has(usual) {
        "Left out at the usual size"
      } else if (rule.length.value(), rule.width.value()) is (some(length), some(width)) {
        (long, wide) = (length.applied_to(usual), width.applied_to(usual))
        if long > 0 and wide > 0 {
          "{by(long, wide)} at the usual size"
        } else {
          <span class="danger">"Nothing is left at the usual size"</span>
        }
      }
    }
  </output>
}
