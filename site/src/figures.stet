// How the page writes its numbers.
import ./catalog { MachineType, Usd }
import ./workload { Resource }

// Writes a count of hundredths with no more decimals than it needs.
pub fn amount(hundredths: Int) -> Text {
  (whole, part) = ((hundredths / 100).with_commas(), hundredths % 100)
  if part == 0 { return whole }
  if part % 10 == 0 { "{whole}.{part / 10}" } else { "{whole}.{part.zero_pad(2)}" }
}

pub fn quantity(hundredths: Int, resource: Resource) -> Text {
  "{amount(hundredths)} {resource.unit}"
}

pub fn dollars_and_cents(sum: Usd) -> Text {
  "${(sum.units / 100).with_commas()}.{(sum.units % 100).zero_pad(2)}"
}

// Leaves out the cents if there are none.
pub fn dollars(sum: Usd) -> Text {
  if sum.units % 100 == 0 { "${(sum.units / 100).with_commas()}" } else { dollars_and_cents(sum) }
}

// Reads a price that begins with "$". Its commas may be left out, but not misplaced.
pub fn read_dollars(text: Str) -> Usd? {
  (whole, part) = (try text.trim().strip_prefix("$")).trim().cut('.')
  (digits, cents) = (whole.replace(",", ""), part else "")
  if digits != whole and digits.to_int()?.with_commas() != whole { return none }

  // "$2.400" may mean thousands.
  if cents.size > 2 { return none }
  Usd.read("{digits}.{cents}")
}

// Rounds to the nearest whole percent.
pub fn percent(part: Int, whole: Int) -> Int {
  if whole == 0 { 0 } else { (200 * part + whole) / (2 * whole) }
}

pub fn shape(machine_type: MachineType) -> Text {
  "{machine_type.vcpus} vCPU · {machine_type.gib.with_commas()} GiB · {machine_type.chip.label}"
}

const zone_letters: List<Text> = ["A", "B", "C", "D"]

pub fn zone_letter(zone: Int) -> Text { zone_letters[zone] }
pub fn zone_name(zone: Int) -> Text { "Zone {zone_letter(zone)}" }

pub fn in_words(names: [Text]) -> Text {
  last = names.last() else return ""
  if names.size == 1 { last } else { "{names[..names.size - 1].join(", ")} and {last}" }
}

expect [0, 5, 250, 123_425].map(amount) == ["0", "0.05", "2.5", "1,234.25"]
expect dollars(2324) == "$2,324" and dollars(0.5) == "$0.50"
expect [percent(1, 3), percent(2, 3), percent(1, 200), percent(0, 0)] == [33, 67, 1, 0]
expect in_words(["a"]) == "a" and in_words(["a", "b", "c"]) == "a, b and c"

test "a price reads back as it's written, with its commas or without" (cents: u32) {
  sum = Usd.units(cents)
  for text in [dollars(sum), dollars_and_cents(sum)] {
    expect read_dollars(text) == sum and read_dollars(text.replace(",", "")) == sum
  }
}
