// A field after eight weeks of the same water every hour.
fn grown(crop: Crop, water: Flow) -> Field {
  var field = Field(crop)
  for _ in 0..8 * 168 { field.pass_hour(water) }

  field
}

fn best_crop(water: Flow) -> Crop? {
  Crop.all.max_by(crop => grown(crop, water).sales() - crop.seed_cost)
}

test "a crop that's never thirsty gives its full yield" {
  crop = each(Crop.all)
  expect grown(crop, crop.thirst).yield_kg() == crop.best_kg
}

test "maize that gets half of what it needs loses five eighths of its yield" {
  // The soil starts with 300,000 liters, which is about 223 an hour.
  field = grown(:maize, 827)
  expect field.soil == 0 and field.yield_kg() == 1_501 and field.sales() == 285
}

test "water that the soil can't hold is wasted" {
  var field = Field(:millet)
  field.pass_hour(600_000)
  expect field.soil == 800_000 and field.drained == 98_800 and field.received == 600_000
}

test "each crop is the best for some supply of water" {
  expect [600, 1_600, 2_600].map(water => best_crop(water)) == [:millet, :maize, :onions]
}

test "more water never makes a smaller harvest" (crop: Crop, hours: List<(u16, u16)>) {
  var drier = Field(crop), wetter = Field(crop)
  for (water, extra) in hours {
    drier.pass_hour(Int(water))
    wetter.pass_hour(Int(water) + extra)
    for _ in 0..100 {
      drier.pass_hour(0)
      wetter.pass_hour(0)
    }
  }

  expect drier.yield_kg() <= wetter.yield_kg()
}
