const names: List<Text> = ["A", "B", "C", "D", "E"]
const header = "asset,sector\n"

fn refusal(text: Str) -> Text {
  _ = decode(text, names) catch e { return e.message }
  "accepted"
}

test "assets are matched by name, and one that's left out is alone" {
  sectors = decode("Asset, Sector\r\nD, Metal \r\n\r\nB,metal\r\nA,Metal", names)
  expect sectors.peers(each(0, 3)) == [0, 3]
  expect sectors.peers(1) == [1] and sectors.peers(2) == [2] and sectors.peers(4) == [4]
  expect decode(header, names).peers(0) == [0]
}

expect all_in_one(3).peers(1) == [0, 1, 2]

test "a file that isn't a list of sectors is refused" {
  heading = each("", "A,Metal", "sector,asset", "asset,sector,weight", `"asset,sector"`)
  expect refusal(heading) == "its first line has to be asset,sector"
  expect refusal(header + each("A", "A,Metal,1")) == "the row for A doesn't have two cells"
  expect refusal(header + each("A,", "A,  ")) == "A has a blank sector"
  expect refusal("{header}Tin,Metal") == "Tin isn't in the matrix"
  expect refusal("{header}A,Metal\nA,{each("Metal", "Fuel")}") == "A is listed twice"
}
