test "someone who has lost isn't told that they won, whatever their opponent is called" {
  seats = Seats { west: each("You", "Sam"), east: "Sam", mine: :east }
  expect seats.headline(:won(:west)) == "Westmark won"
}
