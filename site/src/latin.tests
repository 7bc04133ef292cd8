test "Tamil is spelled by its sounds" {
  expect spell("வணக்கம்") == "vanakkam"
  expect spell("உங்கள் பிள்ளை?") == "ungal pillai?"
  expect spell("மருந்து கொடுத்தல்") == "marundhu koduththal"
}

test "Sinhala is spelled by its sounds" {
  expect spell("ආයුබෝවන්") == "aayuboovan"
  expect spell("සිංහල") == "singhala"
  expect spell("හදිසි ප්‍රතිකාර") == "hadhisi prathikaara"
}

test "a mark that was typed in halves is spelled as a whole one is" {
  expect spell("க\u{BC6}\u{BBE}") == "ko"
  expect spell("ක\u{DD9}\u{DCF}\u{DCA}") == "koo"
}

test "other text is left as it is" {
  expect spell("") == "" and spell("Crèche, 5 ml.") == "Crèche, 5 ml."
}
