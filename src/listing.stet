// The reply to `list`, which comes in pages.
part of hunt

const page_size = 20

pub fn Finds.list(self, mosaic: Wall, name: Name, first: Int) -> Text {
  numbers = mosaic.numbers()
  @entries(mosaic, name, page(numbers, first)).join("") + @footer(numbers, name, first)
}

fn page(numbers: [Int], first: Int) -> List<Int> {
  copy numbers.filter(number => first <= number).first_items(page_size)
}

fn Finds.entries(self, mosaic: Wall, name: Name, numbers: [Int]) -> List<Text> {
  claim result.size == numbers.size
  claim every at, number in numbers { some(result[at]) == @entry(mosaic, name, number) }

  numbers.map(
    number => @entry(mosaic, name, number) else panic("a page has only pictures that are up")
  )
}

// A picture's line in the list, or none if it isn't up.
pub fn Finds.entry(self, mosaic: Wall, name: Name, number: Int) -> Text? {
  design = (try mosaic.pictures.get(number)).design
  caption(number, design, @is_known_to(name, number, design))
    + " ({@finds.count_under(number).with_noun("finder", "finders")})\n"
}

// `numbers` has every picture that's up, and not just the page's.
fn Finds.footer(self, numbers: [Int], name: Name, first: Int) -> Text {
  found = numbers.count(number => @finds.has((number, name)))
  var text = "You have found {found} of {numbers.size}. For clues to one, type: hunt NUMBER\n"
  if numbers.filter(number => first <= number).get(page_size) is some(next) {
    text.add("For more, type: list {next}\n")
  }

  text
}
