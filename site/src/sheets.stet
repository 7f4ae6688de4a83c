// Which dialog is open, if any.
import ./hand
import ./help { Help }
import ./picker { Picker }
import ./receipt { Receipt }
import ./solution { Solution }
import ./workshop

pub type Sheet = solution | batches | receipt | help

var current: Sheet? = none

pub fn show(sheet: Sheet) {
  hand.let_go()
  @current = sheet
}

pub fn send_off() {
  workshop.send_off()
  show(:receipt)
}

pub view OpenSheet() {
  if @current is some(sheet) {
    match sheet {
      :batches => <Picker on.close={@current = none}/>
      :help => <Help on.close={@current = none}/>
      :receipt => <Receipt on.close={@current = none} on.show_fewest={show(:solution)}/>
      :solution => <Solution on.close={@current = none}/>
    }
  }
}
