// What a pilot has earned so far. It's told who leads and what the crowd reads, a second at a time.
import ./ballot { Candidate }
import ./crowd { Reading }

pub const scoop_coins = 50
pub const scoop_seconds = 10

// One box's row of the pay slip.
pub data Row { leader: Candidate, wages: Int = 0, scoop: Int = 0 }

pub type Fee {
  pub readonly rows: List<Row>,
  pub readonly cheer: Int = 0,
  // What the latest second paid, apart from any scoop.
  pub readonly latest_wages: Int = 0,
  // This is 0 unless a scoop is open.
  pub readonly scoop_seconds_left: Int = 0,
}
  claim @rows.size > 0 and @cheer >= 0 and @scoop_seconds_left >= 0
  // No box pays its scoop twice.
  claim every row in @rows { row.wages >= 0 and (row.scoop == 0 or row.scoop == 50) }
  claim @scoop_seconds_left == 0 or @rows[@rows.size - 1].scoop == 0

pub fn Fee.new(first_leader: Candidate) -> Fee { Fee { rows: [Row { leader: first_leader }] } }

pub fn Fee.latest_row(self) -> Row { @rows[@rows.size - 1] }
fn Fee.wages(self) -> Int { @rows.sum(row => row.wages) }
pub fn Fee.scoops(self) -> Int { @rows.sum(row => row.scoop) }

pub fn Fee.total(self) -> Int {
  claim result == @rows.sum(row => row.wages) + @rows.sum(row => row.scoop) + @cheer

  @wages() + @scoops() + @cheer
}

// Whether the latest box changed the leader, and none of its seconds has paid yet.
pub spec fn Fee.awaits_new_letter(self) -> Bool {
  @rows.size > 1
    and @rows[@rows.size - 2].leader != @latest_row().leader
    and @latest_row().wages == 0
}

// A second that ends as a box arrives has to be paid before that box is opened.
pub fn Fee.pay_second(edit self, reading: Reading) {
  var row = @latest_row()
  @latest_wages = if reading.makes_out(row.leader) { reading.matches[row.leader] / 10 } else { 0 }
  row.wages += @latest_wages
  if @scoop_seconds_left > 0 and @latest_wages > 0 {
    row.scoop = scoop_coins
    @scoop_seconds_left = 0
  } else if @scoop_seconds_left > 0 {
    @scoop_seconds_left -= 1
  }

  @rows[@rows.size - 1] = row
}

pub fn Fee.open_box(edit self, leader: Candidate) {
  @scoop_seconds_left = if leader == @latest_row().leader { 0 } else { scoop_seconds }
  @rows.push(Row { leader })
}

pub fn Fee.close_scoop(edit self) { @scoop_seconds_left = 0 }

pub fn Fee.pay_cheer(edit self, reading: Reading) {
  winner = @latest_row().leader
  if reading.makes_out(winner) { @cheer = 2 * reading.matches[winner] }
}
