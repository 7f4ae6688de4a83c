// Which dialog is open, if any.
import ./hand
import ./solution { Solution }

pub type Sheet = solution

var current: Sheet? = none

pub fn show(sheet: Sheet) {
  hand.let_go()
  @current = sheet
}

pub view OpenSheet() {
  if @current is some(sheet) {
    match sheet {
      :solution => <Solution on.close={@current = none}/>
    }
  }
}
