import ./regrouping { Alias }

test "a survey comes back regrouped, even where that isn't enough for a question to fit" {
  rows = List.filled_by(18, i => "P{i},food {i},{i % 2}")
  joined = Regrouping { aliases: [Alias { written: "food 0", counts_as: "food 1" }] }
  turned = Regrouping { cuts: [1_000_000], order: ["1 or more", "Under 1"] }
  regroupings = [Regrouping {}, joined, turned]
  text = json.encode(Saved { pasted: "Name,Food,Pets\n{rows.join("\n")}", regroupings })
  found = json.decode<Saved>(text).restore().running else panic("it can be read")
  expect found.asked.questions.map(it => it.labels().join(", ")) == ["1 or more, Under 1"]
  expect found.asked.regroupings == regroupings
}

test "storage that counts someone as nothing isn't read" {
  stored = `{"pasted":"Pet\nDog","regroupings":[{"aliases":[{"written":"Dog","counts_as":"Cat"}]}]}`
  expect json.try_decode<Saved>(stored) is not none
  expect json.try_decode<Saved>(stored.replace("Cat", "")) is none
}

// The headings that an older page's text opens with, which saving it again doesn't change.
fn older_headings(pasted: Str) -> Text? {
  restored = Saved { pasted }.restore()
  running = try restored.running
  expect Saved(restored.pasted, running).restore() == restored and restored.pasted.ends_with(pasted)
  running.asked.source.headings.join("|")
}

test older_headings {
  "Test 1,2nd try\n5,6\n7\n8"                   => "Test 1|2nd try"
  "\u{feff}\r\nTest 1,2nd try\r\n5,6\r\n7\r\n8" => "Test 1|2nd try"
  "Test 1,2nd try\n5,6\n7,8"                    => "Test 1|2nd try"
  "Over 1,000?\nYes\nNo"                        => "Over 1,000?"
  "Over 1,000, or not?\nYes\nNo\nNo, never"     => "Over 1,000, or not?"
  "Pet\tOver 1,000?\nDog\tNo, never\nCat\nRat"  => "Pet|Over 1,000?"
}

test "each part of a saved show keeps its name in storage" {
  stored = `{"pasted":"A,B\n1,x","charts":[{"bars":0},{"ring":1},{"crossed":[0,1]}],"regroupings":`
    + `[{"aliases":[{"written":"1","counts_as":"2"}],"cuts":[5000000],"order":["Under 5"],`
    + `"choices":["1"]}],"spares_numbers":true}`
  expect json.encode(json.decode<Saved>(stored)) == stored
}
