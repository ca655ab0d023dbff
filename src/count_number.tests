fn own_number(name: Str) -> Text? { of_name(name)?.number }

test own_number {
  "Count 2 Assault 1st degree" => "2"
  "COUNT  XIV: Arson"          => "xiv"
  "count 3"                    => "3"
  "Count 2(a)"                 => "2"
  "Count 2–Assault"            => "2"
  "Count 007 Espionage"        => "7"
  "Count 00"                   => "0"
  "Count 99999999999999999999" => "99999999999999999999"
  "Count #2"                   => "2"
  "Count No. 02 Theft"         => "2"
  "Ct.IV Fraud"                => "iv"
  "# V"                        => "v"
  "4. Theft"                   => "4"
  "IV Theft"                   => none
  "2nd degree robbery"         => none
  "Count 2a"                   => none
  "Count2"                     => none
  "Count No Contest"           => none
  "Count No2"                  => none
  "Ct2"                        => none
  "CT scan fraud"              => none
  "No. 2"                      => none
  "Count Vandalism"            => none
  "Count Civil"                => none
  "Count IIII"                 => none
  "Count"                      => none
  "County 2"                   => none
  "Theft, Count 2"             => none
}

test of_name {
  "Ct. IV"      => Numbered { number: "iv", rest: "" }
  "02(A) Theft" => Numbered { number: "2", rest: "(a) theft" }
}

test of_search {
  "2"             => Numbered { number: "2", rest: "" }
  " Count  02 "   => Numbered { number: "2", rest: "" }
  "count2"        => Numbered { number: "2", rest: "" }
  "IV"            => Numbered { number: "iv", rest: "" }
  "count v"       => Numbered { number: "v", rest: "" }
  "count 2 ass"   => Numbered { number: "2", rest: " ass" }
  "2(a) Straße"   => Numbered { number: "2", rest: "(a) straße" }
  "Ct. No. 2 ass" => Numbered { number: "2", rest: " ass" }
  "#2"            => Numbered { number: "2", rest: "" }
  ""              => none
  "ct. no."       => none
  "ctv"           => none
  "count"         => none
  "2nd"           => none
  "ass 2"         => none
}

test "every Roman numeral is read" {
  values = [1000, 900, 500, 400, 100, 90, 50, 40, 10, 9, 5, 4, 1]
  letters = "m cm d cd c xc l xl x ix v iv i".words().list()
  for number in 1..4000 {
    var numeral = "", left = number
    for index, value in values {
      numeral.add(letters[index].repeat(left / value))
      left %= value
    }

    expect own_number("Count {numeral.upper_ascii()} Theft") == numeral
  }
}
