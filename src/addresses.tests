fn of(text: Str) -> Addresses { parse(text) else panic("{text} is malformed") }

test "a list of addresses reads back as it was written" {
  text = each("-", "7", "1-10000", "1-3,7,9-10")
  expect of(text).text() == text
}

test "runs that touch are joined" {
  expect of(each("1,2,3,5,6", "1-2,3,5-6", "1,2-3,5,6")).text() == "1-3,5-6"
  expect of(List.filled_by(max_address, at => "{at + 1}").join(",")) == of("1-10000")
}

test "a list that's malformed, out of range or out of order is refused" {
  expect parse(
    each("", "0", "10001", "3-1", "1-", "-1", "1,,2", "1-2-3", "2,1", "1-3,3", "+1", "x")
  ) is none
}

test "removing an address splits its run, and a second try changes nothing" {
  var left = of("1-5")
  expect left.remove(3) and left.text() == "1-2,4-5"
  expect not left.remove(3) and not left.remove(6) and left.count() == 4
  for address in [1, 5, 2, 4] { expect left.remove(address) }
  expect left.text() == "-" and left.count() == 0
}

type SmallAddress = Int where 1 <= it <= 12

test "the runs agree with a plain list" (visits: List<SmallAddress>) {
  var left = of("2-6,7,9-11")
  var model: List<Int> = [2, 3, 4, 5, 6, 7, 9, 10, 11]
  for address in visits {
    expect left.remove(address) == model.has(address)
    model.retain(other => other != address)
    expect left.count() == model.size and of(left.text()) == left
    for other in 0..=13 { expect left.has(other) == model.has(other) }
  }
}

test "one list has all of another's addresses, wherever their runs are cut" {
  touching = Addresses { runs: [Run { first: 1, last: 3 }, Run { first: 4, last: 6 }] }
  expect touching.has_all(of("2-5")) and of("1-9").has_all(of("1,3-4,9"))
  expect of("-").has_all(of("-")) and of("10000").has_all(of("10000"))
  expect not of("1-3,5-6").has_all(of(each("2-5", "4", "7", "1,6-7")))
  expect not of("-").has_all(of("1"))
}
