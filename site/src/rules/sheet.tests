import ./samples { sample_plan }

// The aims and the heights are from `python3 reference/model.py 6 1 2 5`.
test "a row has its cabinet's pin, aim and height" {
  sheet = rows(sample_plan())
  expect sheet.map(row => row.pin) == [none, 1, 2, 5]
  expect sheet.map(row => row.aim.to_degrees().to_fixed(1)) == ["-14.2", "-15.2", "-17.2", "-22.2"]
  expect sheet.map(row => row.height.to_fixed(3)) == ["9.567", "9.180", "8.796", "8.420"]
}
