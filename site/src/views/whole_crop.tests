test "every fruit's dot is inside its own vine's frame" {
  for fruit in block.all_fruit() {
    (dot, trunk) = (dot_of(fruit), spot_of(block.vine_of(fruit)).point())
    expect (dot.x - trunk.x).abs() < 27.0 and trunk.y - 28.0 < dot.y < trunk.y + 11.0
  }
}
