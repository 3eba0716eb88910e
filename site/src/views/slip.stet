// The pay slip: what each box paid, and then the cheer and the total.
import widgets/menus { Popover }
import ../game

// A window that has room shows this, and any other shows the button.
pub view SlipBoard() {
  <section class="slip-board paper" aria-label="The pay slip"><Slip/></section>
}

pub view SlipButton() {
  <Popover class="slip-button" popup_label="The pay slip" popup_class="slip-panel">
    view label() { "Pay slip" }
    <Slip/>
  </Popover>
}

view Slip() {
  live fee = game.flight.fee

  <div class="slip">
    <h2 class="kicker">"Pay slip"</h2>
    <table aria-label="Each box’s pay">
      <thead>
        <tr>
          <th scope="col">"Box"</th>
          <th scope="col">"Leader"</th>
          <th scope="col" class="coins">"Wages"</th>
          <th scope="col" class="coins">"Scoop"</th>
        </tr>
      </thead>
      <tbody>
        for at, row in @fee.rows key at {
          <tr>
            <td>"{at + 1}"</td>
            <td>{game.flight.mascot(row.leader).title}</td>
            <td class="coins">"{row.wages}"</td>
            <td class="coins">"{row.scoop}"</td>
          </tr>
        }
      </tbody>
    </table>
    <p class="sum">"Cheer " <span>{@fee.cheer.with_commas()}</span></p>
    <p class="sum total">"Total " <span>{@fee.total().with_commas()}</span></p>
  </div>
}
