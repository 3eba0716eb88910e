import widgets/menus { Popover }
import ../rules/rosettes { Rosette }

// A button that brings up what each rosette asks for.
pub view Goals() {
  <Popover popup_label="The rosettes’ goals" popup_class="goals-panel">
    view label() { "Goals" }
    <dl>
      for rosette in Rosette.all {
        <div><dt>{rosette.title}</dt><dd>{rosette.goal()}</dd></div>
      }
    </dl>
  </Popover>
}
