// The reply to `list`, which comes in pages.
part of hunt

const page_size = 20

pub fn Finds.list(self, mosaic: Wall, name: Name, first: Int) -> Text {
  numbers = mosaic.numbers()
  @list_page(@entries(mosaic, name, page(numbers, first)), numbers, name, first)
}

fn page(numbers: [Int], first: Int) -> List<Int> {
  copy numbers.filter(number => first <= number).first_items(page_size)
}

fn Finds.entries(self, mosaic: Wall, name: Name, numbers: [Int]) -> List<Text?> {
  claim result.size == numbers.size
  claim every at, number in numbers { result[at] == @entry(mosaic, name, number) }

  numbers.map(number => @entry(mosaic, name, number))
}

// A picture's line in the list, or none if it isn't up.
pub fn Finds.entry(self, mosaic: Wall, name: Name, number: Int) -> Text? {
  design = (try mosaic.pictures.get(number)).design
  caption(number, design, @is_known_to(name, number, design))
    + " ({@finds.count_under(number).with_noun("finder", "finders")})\n"
}

fn Finds.list_page(self, entries: [Text?], numbers: [Int], name: Name, first: Int) -> Text {
  var text = ""
  for entry in entries {
    text.add(entry else panic("a page has only pictures that are up"))
  }

  found = numbers.count(number => @finds.has((number, name)))
  text.add("You have found {found} of {numbers.size}. For clues to one, type: hunt NUMBER\n")
  if numbers.filter(number => first <= number).get(page_size) is some(next) {
    text.add("For more, type: list {next}\n")
  }

  text
}
