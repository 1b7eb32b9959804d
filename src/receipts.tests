import ./fixtures { checked_days }

const keyed = """
  DAY 2026-03-02 SHOP 1 TILL 1
  1 TAG 300 TOYS 2 TAG 300 TOYS TOTAL
  REFUND 1 TAG 300 TOYS TOTAL
  REFUND 300 TOYS TOTAL
  """

// Returns what's said of each bad line.
fn complaints(lines: [Text]) -> List<Text> {
  checked = checked_days(keyed)
  _ = check(checked, receipt_lines.parse(lines.join("\n"))) catch bad {
    return bad.all.map(line => "{line}")
  }

  []
}

const sold = "2026-03-02 shop 1 till 1 basket 1"
const outside = "2026-02-27 shop 1 till 1 basket 1"
const tagged = "2026-03-02 shop 1 till 1 basket 2"
const untagged = "2026-03-02 shop 1 till 1 basket 3"

expect complaints([]) == []
expect complaints(["{tagged} from {sold}", "{untagged} from {sold} item 2"]) == []

test "a refund has one line at most, however it's written" {
  again = each("{tagged} from {sold}", "{tagged} refund 1 from {outside}")
  expect complaints(["{tagged} from {sold}", again])
    == ["line 2: line 1 already has this refund, so mend or remove one"]
}

test "an item has one line at most, whether it's numbered or found" {
  lines: List<Text> = ["{tagged} from {sold}", "{untagged} from {sold} item 1"]
  expect complaints(each(lines, lines.reversed()))
    == ["line 2: line 1 already has {sold} item 1, which can only come back once"]
}

test "an item outside the journals is only the same if both lines number it" {
  first = "{tagged} from {outside} item 1"
  expect complaints([first, "{untagged} from {outside} item 1"])
    == ["line 2: line 1 already has {outside} item 1, which can only come back once"]
  expect complaints([first, "{untagged} from {outside} {each("", "item 2")}"]) == []
  expect complaints(["{tagged} from {outside}", "{untagged} from {outside}"]) == []
}

test "each of a line's numbers counts, whether or not its sale is in the journals" {
  basket = each(sold, outside)
  expect complaints(["{tagged} from {basket} item 1 2", "{untagged} from {basket} item 2"])
    == ["line 2: line 1 already has {basket} item 2, which can only come back once"]
}

test "a line that's bad for one of its items takes none of the others" {
  expect complaints([
    "{tagged} from {outside} item 2",
    "{untagged} from {outside} item 1 2 3",
    "{untagged} from {outside} item 1 3",
  ]) == ["line 2: line 1 already has {outside} item 2, which can only come back once"]
}

test "another line doesn't narrow down which item fits" {
  expect complaints(["{tagged} from {sold}", "{untagged} from {sold}"])
    == ["line 2: the refund could be for item 1 or 2 in {sold}, so add `item N` to say which"]
}

test "every bad line is reported, and takes neither its refund nor its item" {
  expect complaints([
    "boots",
    "{tagged} from {sold} item 3",
    "{tagged} from {sold} item 1",
    "{tagged} from {outside} item 1",
    "{untagged} from {sold} item 1",
    "{untagged} from {outside} item 1",
  ])
    == [
      "line 1: expected `{example}` or the like, where the refund and item are optional",
      "line 2: {sold} has 2 items, so there's no item 3",
      "line 4: line 3 already has this refund, so mend or remove one",
      "line 5: line 3 already has {sold} item 1, which can only come back once",
    ]
}
