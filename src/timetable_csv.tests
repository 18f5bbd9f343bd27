fn complaint(airports: Str) -> Text {
  _ = parse(airports) catch e { return "{e}" }
  "accepted"
}

test "an airport is found by its code" {
  airports = parse("name,code,handling_minutes\nHeathrow,LHR,45\nKennedy,JFK,60\n").airports
  expect airports.find("JFK") == 1
  expect airports.list[1] == Airport { code: "JFK", handling_minutes: 60 }
  expect airports.find("SFO") is none
}

test "an airport can't be listed twice" {
  expect complaint("code,handling_minutes\nLHR,45\nLHR,30\n")
    == "--airports: line 3: airport LHR is listed twice"
}

test "a handling time is a whole number of minutes" {
  minutes = each("-1", "4.5", "", "soon")
  expect complaint("code,handling_minutes\nLHR,{minutes}\n").contains("handling_minutes")
}

test "a code can't hold what would break a reply" {
  code = each("", "L R", "\"LHR\nEND\"")
  expect complaint("code,handling_minutes\n{code},45\n").contains("letters, digits or dashes")
}
