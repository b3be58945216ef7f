import server/scenarios
import ./commands { expect_refused, with_tool }
import ./plan_file { PlanFile, parse, refusal }

test "a mistake in the machine is refused" {
  expect refusal("") == `0: the plan needs a line such as "bins 40"`
  expect refusal("bins 4") == "0: the plan has no routes"
  expect refusal("bins 4\nbins 5") == "2: bins is already set on line 1"
  expect refusal("bins 4 5") == `1: expected "bins NUMBER"`
  expect refusal("bins -4") == `1: "-4" isn't a whole number`
  expect refusal("bins 9223372036854775808") == "1: 9223372036854775808 is too large"
  expect refusal("bins 4\nreserve") == `2: expected "reserve BIN..."`
  expect refusal("reserve 5\nbins 4") == "1: bin 5 isn't among bins 1 to 4"
  expect refusal("bins 4\nreserve 1\nreserve 1") == "3: bin 1 is already reserved"
  expect refusal("bins 2\nreserve 1") == "1: sorting takes at least 2 free bins"
  expect refusal("bins 2\npasses 0") == "2: sorting takes at least 1 pass"
}

test "spread may be anywhere in the plan, and is 1 unless it's given" {
  expect parse("bins 2\nroute A").machine.max_spread == 1
  expect parse("SPREAD 04 # 2 more\nbins 2\nroute A").machine.max_spread == 4
  expect parse("bins 2\nroute A\nspread {Int.max_value()}").machine.max_spread == Int.max_value()
}

test "spread is refused as passes is" {
  rest = each("", " 2 3", " -1", " two", " 1,2", " 1.5", " 9223372036854775808", " 2\npasses 2")
  typed = "bins 4\npasses{rest}\nroute A"
  expect refusal(typed) != "accepted"
  expect refusal(typed.replace("passes", "spread")) == refusal(typed).replace("passes", "spread")
  expect refusal("bins 2\nspread 0") == "2: a run takes at least 1 bin"
}

test "a spread of no bins is refused" with scenarios {
  routes = "route A\nboth 1 to 3 Ash St\n{each("route B\nboth 1 to 3 Bay St", "")}"
  message = "a run takes at least 1 bin"
  with_tool(() => expect_refused("bins 4\npasses 1\nspread 0\n{routes}", 3, message))
}

test "own bins may be on any line, in any case and with a comment, and changes nothing else" {
  var lines: List<Text> = ["bins 2", "route A", "odd 1 to 9 Elm St", "skip 3"]
  at = each(0..=4)
  lines.insert(at, "")
  plain = parse(lines.join("\n"))
  lines[at] = each("own bins", "  OWN\tBins", "own bins #note", "own bins # 116 a day")
  expect not plain.own_bins
  expect parse(lines.join("\n")) == PlanFile { ..plain, own_bins: true }
}

test "a second own bins is refused, as is any other line that begins with own" {
  expect refusal("own bins\nbins 2\nroute A\nOwn Bins") == "4: own bins is already set on line 1"
  rest = each("", " # bins", " bin", " trays", " bins 2", " bins bins", " bins#note", " bins #5")
  expect refusal("bins 2\nOwn{rest}\nroute A") == `2: expected "own bins"`
}

test "a second or a mistyped own bins is refused, with its line" with scenarios {
  route = "route Ash\n  both 1 to 9 Ash St\n"
  with_tool(() => {
    expect_refused("bins 8\nown bins\n{route}own bins\n", 5, "own bins is already set on line 2")
    expect_refused("bins 8\nown bins 2\n{route}", 2, `expected "own bins"`)
  })
}
