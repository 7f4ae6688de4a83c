// Which dialog is open, if any.
import ./hand
import ./picker { Picker }
import ./solution { Solution }

pub type Sheet = solution | batches

var current: Sheet? = none

pub fn show(sheet: Sheet) {
  hand.let_go()
  @current = sheet
}

pub view OpenSheet() {
  if @current is some(sheet) {
    match sheet {
      :batches => <Picker on.close={@current = none}/>
      :solution => <Solution on.close={@current = none}/>
    }
  }
}
