test "a line that isn't a command is refused" {
  line = each(
    "",
    "box",
    "draw",
    "draw 1 2 3",
    "down 000000 1",
    "up 1",
    "undo 1",
    "redo 1",
    "box 000000 1 0 0 10",
    "box 000000 1 0 0 10 10 10",
    "box red 1 0 0 10 10",
    "box +fffff 1 0 0 10 10",
    "box 000000 1 0 0 10 ten",
    "box 000000 1 0 0 10 0.0001",
    "pick 1.5 0 0",
  )
  expect parse(line) fails :bad_command
}

test "a number outside its range is refused" {
  line = each(
    "box 000000 0 0 0 10 10",
    "box 000000 1000.001 0 0 10 10",
    "box 000000 1 0 0 1000000.001 10",
    "box 000000 1 0 -1000000.001 10 10",
    "erase -1 1 0 0",
    "move 2000000.001 0",
    "draw 9999999999999999 0",
    "draw 0 -3.4e38",
    "pick 99999999999999999999 0 0",
  )
  expect parse(line) fails :out_of_range
}

type DigitCount = Int where 1 <= it <= 400

test "a whole number of any size is taken or is out of range, wherever a number goes" (
  digits: DigitCount,
  is_negative: Bool,
) {
  number = "{if is_negative { "-" } else { "" }}{"9".repeat(digits)}"
  for form in [
    "down 000000 # 0 0",
    "draw 0 0 0 #",
    "box 000000 1 # 0 10 10",
    "arrow # 000000 1 0 0 10 10",
    "arrow 0 000000 1 0 0 # 10",
    "erase # 1 0 0",
    "erase 0 # 0 0",
    "wipe # 1 0 0",
    "wipe 0 # 0 0",
    "pick 0 # 0",
    "select 0 0 0 10 #",
    "move # 0",
    "resize 0 0 0 #",
  ] {
    _ = parse(form.replace("#", number)) catch refusal { expect refusal == :out_of_range }
  }
}

expect parse("box ffffff 1000 -1000000 -1000000 1000000 1000000") is :box(_, _)
expect parse(['u', 'p', 0xff]) fails :bad_command
