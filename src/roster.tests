import ./gym { named, nobody, usual }

fn listed(list: Str) -> Roster {
  Roster.parse(list, usual) else panic("{list} is a good list")
}

test "a list gives the lifters in order, and a cap there replaces the usual one" {
  expect listed(each("Ana:140,Ben", "Ana:140, Ben")).members[1..] == [
    Member { name: named("Ana"), settings: Settings { ..usual, cap: 140 } },
    Member { name: named("Ben"), settings: usual },
  ]
}

test "a bad or repeated name is refused, and so is a bad cap" {
  list = each("", "Ana,", "?", ":140", "Ana,Ben,ana", "Ana:", "Ana:0", "Ana:1001", "Ana:140:150")
  expect Roster.parse(list, usual) is none
}

test "a new name joins the end, and a known one keeps its first spelling and its cap" {
  var roster = listed("Ana:140,Ben")
  expect roster.enroll(named("ANA")) == 1 and roster == listed("Ana:140,Ben")
  expect roster.enroll(named("José")) == 3 and roster == listed("Ana:140,Ben,José")
}

test "the first follows the last, and the unnamed lifter is outside the order" {
  expect [unnamed, 1, 2, 3].map(who => listed("Ana,Ben,José").after(who)) == [1, 2, 3, 1]
  expect listed("Ana").after(1) == 1 and nobody.after(unnamed) == unnamed
}
