// The pay slip: what each box paid, and then the cheer and the total.
import fields
import extra/data_table { column }
import widgets/menus { Popover }
import ../game

data Entry { box: Text, leader: Text, wages: Int, scoop: Int }
Entry is fields.Fields

// A window that has room shows this, and any other shows the button.
pub view SlipBoard() {
  <section class="slip-board paper" aria-label="The pay slip"><Slip/></section>
}

pub view SlipButton() {
  <Popover class="slip-button" popup_label="The pay slip" popup_class="slip-panel">
    view label() { "Pay slip" }
    <Slip/>
  </Popover>
}

view Slip() {
  live fee = game.flight.fee
  live entries = List.filled_by(@fee.rows.size, at => {
    row = @fee.rows[at]
    Entry {
      box: "{at + 1}",
      leader: game.flight.mascot(row.leader).title,
      wages: row.wages,
      scoop: row.scoop,
    }
  })

  live columns = [
    column("box", "Box", sortable: false),
    column("leader", "Leader", sortable: false),
    column("wages", "Wages", sortable: false, numeric: true),
    column("scoop", "Scoop", sortable: false, numeric: true),
  ]
  live table = data_table.table(@entries, entry => entry.box, @columns)

  <div class="slip">
    <h2 class="kicker">"Pay slip"</h2>
    <data_table.Table table={@table} label="Each box’s pay" cards={false}/>
    <p class="sum">"Cheer " <span>{@fee.cheer.with_commas()}</span></p>
    <p class="sum total">"Total " <span>{@fee.total().with_commas()}</span></p>
  </div>
}
