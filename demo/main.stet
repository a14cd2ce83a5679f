// Edits a long document, and shows how its memory follows its contents.
import narrow { String }

fn show(event: Str, document: String) {
  memory = document.memory()
  by_width = "{memory.one_byte.bytes} + {memory.two_byte.bytes} + {memory.four_byte.bytes}"
  Console.print("{event.pad_end(24)} {document.size()} characters in {by_width} bytes")
}

fn main() {
  original = String.of_text("All work and no play makes Jack a dull boy. ".repeat(25_000))
  show("Plain text", original)

  // The copy shares the original's memory, and editing it leaves the original alone.
  var document = copy original
  document.insert(500_014, String.of_text("🎉"))
  show("With an emoji", document)

  document.append(String.of_text("Τέλος"))
  show("With some Greek", document)

  document = document.replace(String.of_text("🎉"), String.new())
  document.remove_range(original.size(), document.size())
  show("With both removed again", document)

  Console.print("Equal to the original: {document == original}")
  Console.print("Has the same hash: {document.hash() == original.hash()}")
}
