import ./position { move_of, position_of }
import ./river { square }

const bos_view = Seats("Ann", "Bo", :east)

fn effects_of(script: Str, word: Str) -> List<Text> {
  before = position_of(script)
  effects(bos_view, before, before.after(move_of(word)))
}

test "each farm that a shift affects gets a sentence, and no other does" {
  expect effects_of("B1", "D1").is_empty() and effects_of("B1", "5<").is_empty()
  expect effects_of("B1", "1<") == ["Ann's farm on B1 is stranded in Eastmere."]
  expect effects_of("B1 1< A1", "D1").is_empty()
  expect effects_of("B1 1< A1 D1", "1>") == ["Ann's farm on B1 comes home."]
  expect effects_of("A1 C3", "3>") == ["Your farm on C3 is washed away."]
  expect effects_of("B2 1< B3", "3<")
    == ["Ann's farm on B2 is washed away.", "Ann's farm on B3 is washed away."]
}

test "a square is described by its country, and by what's on it" {
  position = position_of("B1 1< 3>")
  expect describe(bos_view, position, square("B1")) == "B1 in Eastmere: Ann's farm"
  expect describe(bos_view, position, square("C3")) == "C3 in Westmark: marsh"
  expect describe(bos_view, position, square("D3")) == "D3 in Eastmere: empty"
}
