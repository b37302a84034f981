// The names in `listed`, and in the result, are separated by spaces.
fn after_adding(listed: Str, name: Str) -> Text {
  names = listed.split(' ').list()
  editions = List.filled_by(names.size, at => Edition { id: EditionId(at + 1), name: names[at] })
  var program = Program { name: "Write", editions }
  _ = add_edition(edit program, name)
  program.editions.map(it => it.name).join(" ")
}

test after_adding {
  "2024 2016", "2020"      => "2020 2024 2016"
  "Pro 10000 2020", "2016" => "Pro 10000 2016 2020"
  "2020", "0365"           => "0365 2020"
  "2020", "2016.1"         => "2020 2016.1"
  "2020", "20.1"           => "2020 20.1"
  "9.10", "9.009"          => "9.009 9.10"
  "9.01 9.2", "9.1"        => "9.01 9.1 9.2"
  "9.0", "9"               => "9 9.0"
  "1.100000000000000000000", "1.99999999999999999999" => "1.99999999999999999999 1.100000000000000000000"
  "9", ".5"                => "9 .5"
  "9", "-1"                => "9 -1"
}
