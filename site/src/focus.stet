// Tabbing onto a panel chooses it. But just after the window comes back, the browser gives the
// focus again to whatever had it, and that isn't the player's choice.
import browser
import ./hands

var is_returning = false

task notice_return {
  window.on_focus(_ => @is_returning = document.active_element?.matches(".panel") else false)
}

pub fn gain(index: Int) {
  if not @is_returning { hands.choose(index) }
  @is_returning = false
}

pub fn lose() { @is_returning = false }
