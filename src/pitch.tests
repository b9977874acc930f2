test "names, with accidentals and cents" {
  expect parse("C4") == 60 * semitone
  expect parse("A4") == 69 * semitone
  expect parse("F#3+50") == 54 * semitone + 50 * cent
  expect parse("Bb2-13.69") == 46 * semitone - 1369 * cent / 100
  expect parse("Cb4") == parse("B3") and parse("F##4") == parse("Abb4")
  expect parse("C-1") == 0 and parse("D-1-20") == 180 * cent
  expect ["D4", "E4", "F4", "G4", "B4"].map(name => parse(name) else 0)
    == [62, 64, 65, 67, 71].map(key => key * semitone)
}

test "key numbers and frequencies" {
  expect parse("60.5") == parse("C4+50")
  expect parse("440Hz") == parse("A4") and parse("55Hz") == parse("A1")
  expect cents_text((parse("660Hz") else 0) - 69 * semitone) == "701.96"
}

test "pitches off the keyboard are refused" {
  expect parse("G9") == 127 * semitone
  expect parse(each("G9+0.01", "C-1-0.01", "128", "0Hz", "1Hz", "20000Hz")) is none
}

test "anything else is refused" {
  expect parse(each("", "C", "H4", "c4", "C#b4", "C44", "C4+", "C4+-1", "C4+1e1", "Cé", "é"))
    is none
  expect parse(each(".", "1.2.3", "-5", "nan", "Hz", "infHz")) is none
}

test "no text makes the reader panic" (text: Text) {
  _ = parse(text)
  _ = parse("C{text}")
  _ = parse("C4{text}")
}
