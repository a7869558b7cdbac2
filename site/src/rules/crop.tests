import crc

fn gap(crop: Crop, sweeter: Zone, other: Zone) -> Int {
  averages = [sweeter, other].filter_map(zone => crop.average_in(zone))
  averages[0].hundredths() - averages[1].hundredths()
}

test "a block grows the same crop every time, and the next block grows another" {
  expect Crop.grow(7) == Crop.grow(7)
  expect Crop.grow(7).readings != Crop.grow(8).readings
}

// A save holds only moves, so growing a block differently would change the fruit in a saved tray.
test "every fruit of forty blocks has the sugar and the light that it has always had" {
  var checksum: u32 = 0
  for number in 1..=40 {
    crop = Crop.grow(number)
    for fruit in block.all_fruit() {
      light = crop.canopy.zone_of(fruit, :light)
      checksum = crc.crc32(checksum, "{crop.reading(fruit)} {light.name},")
    }
  }

  expect checksum == 205068811
}

test "every block is near the mark, and its sugar varies with slope, edge and shade" {
  crop = Crop.grow(each(1..=40))
  expect 8 <= (crop.average().hundredths() - 620).abs() <= 34
  expect gap(crop, :top, :foot).abs() >= 40
  expect gap(crop, :outer, :inner).abs() >= 40
  expect gap(crop, :sun, :shade) >= 70
  expect gap(crop, :ladder, :low) >= 40
}

test "blocks differ in whether they're ready, and in which end is sweeter" {
  crops = List.filled_by(40, i => Crop.grow(i + 1))
  expect 12 <= crops.count(crop => crop.average().is_ready()) <= 28
  expect 20 < crops.count(crop => gap(crop, :top, :foot) > 0) < 38
  expect 20 < crops.count(crop => gap(crop, :outer, :inner) > 0) < 38
}
