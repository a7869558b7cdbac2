// Each fruit has one fixed value, in any tray and in the debrief.
part of notebook

// The readings in her tray. The page keeps the crop between moves, and is tested against this.
pub fn Notebook.readings(self) -> List<Brix> {
  Crop.grow(@block_number).readings_of(replay(@moves).picks)
}

// Take any two saves of one block, such as one walk at two moments, or two trainees' walks. A fruit
// in one's tray has that same reading in the other's tray, and in its debrief's crop.
pub proof fn each_fruit_has_one_value(one: Notebook, other: Notebook, fruit: Fruit) {
  require one.block_number == other.block_number
  claim if tray_reading(one, fruit) is some(reading) and tray_reading(other, fruit) is some(again) {
    again == reading
  }

  claim if tray_reading(one, fruit) is some(reading) and other.debrief() is some(debrief) {
    debrief.crop.reading(fruit) == reading
  }
}

spec fn tray_reading(notebook: Notebook, fruit: Fruit) -> Brix? {
  place = try replay(notebook.moves).picks.find(fruit)
  notebook.readings().get(place)
}

// Every pick has a reading, and her call is judged beside the average that she saw as she made it.
pub proof fn debrief_uses_the_walks_readings(notebook: Notebook) {
  claim notebook.readings().size == replay(notebook.moves).picks.size
  claim if notebook.debrief() is some(debrief) {
    debrief.own_average == brix.average_of(notebook.readings())
  }
}
