test "the largest arguments are accepted" {
  expect parse("CONTEST 44640 26") succeeds
  expect parse("SUBMIT 9223372036854775807 {"n".repeat(40)} Z 44639") succeeds
  expect parse("REJUDGE 9223372036854775807 AC 9223372036854775807") succeeds
  expect parse("REVEAL 9223372036854775807 TO 1000") succeeds
  expect parse("MEDALS 1000 1000 1000 9223372036854775807") succeeds
}

test "an argument that's missing, malformed or out of range is refused" {
  line = each(
    "CONTEST 0 3",
    "CONTEST 44641 3",
    "CONTEST 300 0",
    "CONTEST 300 27",
    "TEAM {"n".repeat(41)}",
    "TEAM two words",
    "SUBMIT -1 ann A 0",
    "SUBMIT 9223372036854775808 ann A 0",
    "SUBMIT 1 ann a 0",
    "SUBMIT 1 ann AB 0",
    "SUBMIT 1 ann A -1",
    "SUBMIT 1 ann A",
    "VERDICT 1 OK",
    "VERDICT 1",
    "REJUDGE 1",
    "REJUDGE 1 AC now",
    "REJUDGE 1 AC -1",
    "REJUDGE 1 AC 1 1",
    "MEDALS 1 1",
    "MEDALS 1 1 1 0",
    "MEDALS 1 1 1 1 1",
    "MEDALS 1001 0 0",
    "MEDALS 0 -1 0",
    "MEDALS 0 0 1001",
    "FREEZE 240",
    "END soon",
    "REVEAL 0",
    "REVEAL 1 2",
    "REVEAL",
    "REVEAL 0 CELL",
    "REVEAL 1 CELL 2",
    "REVEAL 1 TO",
    "REVEAL 1 TO -1",
    "REVEAL 1 TO 1001",
    "REVEAL 1 TO 2 3",
    "NEXT 1",
    "LOGIN fan token",
    "LOGIN judge token 3",
    "STANDINGS judges",
    "FOLLOW now",
    "FOLLOW soon all",
    "FOLLOW 0 all team:",
  )
  expect parse(line) fails :bad_arguments
}

expect parse("") fails :unknown_command
expect parse([0xff]) fails :unknown_command
