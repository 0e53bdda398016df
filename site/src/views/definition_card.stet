// One definition, as a list of clauses that can be reworded in place.
import icons { Icon }
import widgets/menus
import ../report/remarks { remark_on }
import ../report/wording { years_text }
import ../rules/comparison { Side }
import ../rules/definition { Clause, Definition }
import ../state/presets { Preset, preset_matching }
import ../state/workbench
import ./clause_fields {
  BreaksFields, ConditionFields, MinimumFields, ReferenceFields, SeasonFields,
}

const optional_clauses = [Clause.hot_days, :warm_nights, :dry_days, :breaks, :season]

pub view DefinitionCard(side: Side) {
  live definition = workbench.setup.definition(side)

  <section class="definition side-{side.name}" aria-label="Definition {side.letter}">
    <header>
      <span class="letter">{side.letter}</span>
      <h2>
        {
          preset_matching(@definition)?.title
            else if side is :a { "Your definition" } else { "The rival" }
        }
      </h2>
      <PresetMenu side={side}/>
    </header>
    <ul>
      for clause in Clause.all if @definition.has(clause) {
        <ClauseRow side={side} definition={@definition} clause={clause}/>
      }
    </ul>
    <footer>
      for clause in optional_clauses if not @definition.has(clause) {
        <button
          class="small"
          aria-label="Add {clause.label} to {side.letter}"
          on.click={workbench.reword(side, @definition.adding(clause))}
        >
          <Icon name={icons.plus}/>{clause.label}
        </button>
      }
    </footer>
  </section>
}

view PresetMenu(side: Side) {
  <menus.Menu class="small ghost" aria-label="Presets for {side.letter}">
    view label() { "Presets" <Icon name={icons.chevron_down}/> }
    for preset in Preset.all {
      <menus.MenuItem
        aria-label={preset.title}
        on.click={workbench.reword(
          side,
          preset.definition(workbench.setup.definition(side).reference),
        )}
      >
        <span class="two-lines">{preset.title}<small>{preset.note}</small></span>
      </menus.MenuItem>
    }
    <menus.MenuItem on.click={workbench.reword(side, workbench.setup.definition(side.other()))}>
      "Same as {side.other().letter}"
    </menus.MenuItem>
  </menus.Menu>
}

view ClauseRow(side: Side, definition: Definition, clause: Clause) {
  <li data-clause={clause.name}>
    <span class="clause-name">{clause.label}</span>
    <div class="words">
      match clause {
        :hot_days => <ConditionFields side={side} definition={definition} measure={:high}/>
        :warm_nights => <ConditionFields side={side} definition={definition} measure={:low}/>
        :dry_days => <ConditionFields side={side} definition={definition} measure={:rain}/>
        :minimum => <MinimumFields side={side} definition={definition}/>
        :breaks => <BreaksFields side={side} definition={definition}/>
        :season => <SeasonFields side={side} definition={definition}/>
        :reference => <ReferenceFields side={side} definition={definition}/>
      }
      <ClauseRemark side={side} clause={clause}/>
    </div>
    if definition.without(clause) is some(shorter) {
      <button
        class="small ghost icon"
        aria-label="Remove {clause.label} from {side.letter}"
        on.click={workbench.reword(side, shorter)}
      >
        <Icon name={icons.x}/>
      </button>
    }
  </li>
}

view ClauseRemark(side: Side, clause: Clause) {
  scan = workbench.compared.scan(side)
  remark = remark_on(workbench.series, scan, clause) else return

  <small class="remark" class.warning={remark.is_warning}>
    <span>{remark.text}</span>
    if remark.better_years is some(reference) {
      " "
      <button
        class="link"
        on.click={workbench.reword(side, Definition { ..scan.definition, reference })}
      >
        "Use {years_text(reference)}"
      </button>
    }
  </small>
}
