// Which screen is showing. It isn't saved, so a reload goes back to her own block.

// Her own block shows its walk until she calls, and then its debrief.
pub type Screen = own_block | record | earlier_debrief(block_number: Int)

pub var shown = Screen.own_block

// Every screen opens at the top.
pub fn show(screen: Screen) {
  @shown = screen
  Window.scroll_into_view("masthead")
}
