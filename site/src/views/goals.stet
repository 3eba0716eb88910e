import widgets/menus { Popover }
import ../rules/crowd { legible_match }
import ../rules/fee { scoop_coins, scoop_seconds }
import ../rules/rosettes { Rosette }

// A button that brings up what each rosette asks for, what's paid, and what landing costs.
pub view Goals() {
  <Popover popup_label="The rosettes’ goals, and the pay" popup_class="goals-panel">
    view label() { "Goals" }
    <div class="goals">
      <h2 class="kicker">"Rosettes"</h2>
      <dl>
        for rosette in Rosette.all { <Goal title={rosette.title} rule={rosette.goal()}/> }
      </dl>
      <h2 class="kicker">"Pay, in coins"</h2>
      <dl>
        <Goal
          title="Wages"
          rule="A tenth of the match, each second that the crowd picks the leader at {legible_match}% or more."
        />
        <Goal
          title="Scoop"
          rule="{scoop_coins} for earning wages within {scoop_seconds} seconds of a box that changes the leader."
        />
        <Goal title="Cheer" rule="True result pays twice the final match."/>
      </dl>
      <dl class="landing">
        <Goal
          title="Landing"
          rule="After the last box, press L, or Land now in the pause. You lose any open scoop, and the wages for every second that you don’t finish."
        />
      </dl>
    </div>
  </Popover>
}

view Goal(title: Str, rule: Str) {
  <div><dt>{title}</dt>" "<dd>{rule}</dd></div>
}
