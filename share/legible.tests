// Every character that has one of these Unicode properties.
fn all_with(properties: [Str]) -> List<Char> {
  var found = List<Char>()
  for property in properties {
    for range in (unicode.property_ranges(property) else panic("unknown property")).chunks(2) {
      for code in range[0]..=range[1] { found.push(Char.of(code) else never) }
    }
  }

  found
}

const disruptive: [Str] = ["Cc", "Zl", "Zp", "Bidi_Control"]

test "no control character or mark of direction is allowed, wherever it comes" {
  for c in all_with(disruptive) {
    expect not is_legible("{c}Bo") and not is_legible("B{c}o") and not is_legible("Bo{c}")
  }
}

test "spaces and invisible characters aren't enough, however they're mixed" {
  for c in all_with(["White_Space", "Default_Ignorable_Code_Point", "Cf"]) {
    expect not is_legible("{c}") and not is_legible(" {c}\u{200d}\u{2800}{c}")
  }
}

test "a letter or a digit of any script is enough, unless it has no shape" {
  expect all_with(["L", "N"]).filter(c => not is_legible("{c}"))
    == ['\u{115f}', '\u{1160}', '\u{3164}', '\u{ffa0}', '\u{13441}', '\u{13442}']
}

test is_legible {
  "علی\u{200c}رضا"      => true
  "ශ්\u{200d}රී"          => true
  "葛\u{e0100}城"       => true
  "Jose\u{301}\u{a0}Li" => true
  "📚"                  => true
}

test "no control character or mark of direction is drawn" {
  for c in all_with(["Cc", "Zl", "Zp"]) { expect set_apart("B{c}o") == "B o" }
  for c in all_with(["Bidi_Control"]) { expect set_apart("B{c}o{c}") == "Bo" }
}

test "each letter of a right-to-left script is kept from the words around it" {
  for c in all_with(["Hebrew", "Arabic", "Syriac", "Thaana", "Nko", "Adlam", "Hanifi_Rohingya"]) {
    if unicode.is_letter(c) { expect set_apart("{c} 2") == "\u{200e}{c} 2\u{200e}" }
  }
}

test set_apart {
  "José"           => "José"
  "李明"           => "李明"
  "علی\u{200c}رضا" => "\u{200e}علی\u{200c}رضا\u{200e}"
}
