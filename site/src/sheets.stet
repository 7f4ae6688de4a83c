// Which dialog is open, if any.
import ./chart { Chart }
import ./game { Game }
import ./hand
import ./handling
import ./help { Help }
import ./packing { Pair }
import ./picker { Picker }
import ./receipt { Receipt }
import ./solution { Solution }
import ./workshop

// A receipt keeps its own copy of the game, since another tab may go on packing the batch.
pub type Sheet = solution | batches | receipt(sent: Game) | help | notebook(tried: Pair?)

var current: Sheet? = none

pub fn show(sheet: Sheet) {
  hand.let_go()
  @current = sheet
}

pub fn send_off() {
  workshop.make(:send_off)
  show(:receipt(workshop.current_game()))
}

fn try_entry(pair: Pair) {
  @current = none
  handling.try_entry(pair)
}

// A pair that came from the notebook goes back to it.
pub fn put_back() {
  if hand.is_from_notebook { show(:notebook(hand.on_bench?.fit.pair())) } else { hand.let_go() }
}

pub view OpenSheet() {
  if @current is some(sheet) {
    match sheet {
      :batches => <Picker on.close={@current = none}/>
      :help => <Help on.close={@current = none}/>
      :notebook(tried) => <Chart
        tried={tried}
        on.choose={try_entry(value)}
        on.close={@current = none}
      />
      :receipt(sent) => {
        <Receipt sent={sent} on.close={@current = none} on.show_fewest={show(:solution)}/>
      }
      :solution => <Solution on.close={@current = none}/>
    }
  }
}
