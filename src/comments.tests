// The rules for #, which starts a comment only where it can't be part of a name.
import unicode
import server/scenarios
import ./helpers { all_texts, chars_in_plane, facts_read, parse_errors }
import ./main { expect_diagram, expect_refusal }
import ./notation { Notes, parse }

test "a comment starts before the colon, and never cuts a defect short" {
  expect parse("# d a: crack\n\n  \n") == Notes {}
  expect parse("c a # not b: too tight").cams.map(it => it.section.text) == ["a"]
  expect parse("d a: brick #3: gap > 5 mm").defects[0].description == "brick #3: gap > 5 mm"
}

test "a comment can start after any kind of space" {
  space = each("\u{a0}", "\u{3000}")
  expect parse("{space}# c b\nc a{space}# not b: too tight").cams.map(it => it.section.text)
    == ["a"]
}

test "a # inside a name is part of the name" {
  expect parse("c flue#2 # 3").cams.map(it => it.section.text) == ["flue#2"]
}

test "a # can start a comment, or be in a name, a comment or a defect" with scenarios {
  input = """
    #14 Mill Lane
      ##c flue
    o pot # see #1: clay
    s flue flue#2 #
    j flue#2 > flue > pot #\tchecked
    c flue#2 # flue
    d flue#2: brick #3 is loose

    """
  stdout = """
    ▲ OUTLET pot
    │
    ░ flue    NOT INSPECTED
    █ flue#2  inspected
    █           ✗ DEFECT     brick #3 is loose
    2 sections, 1 NOT INSPECTED, 1 defect recorded

    """
  expect_diagram(input, stdout)
}

test "a numbered name that reads as a comment is refused, with both cures" with scenarios {
  (input, number, line, word) = each(
    ("o pot\ns flue flue#2\nj flue#2 > flue > pot\nc flue #2\n", 4, "c flue #2", "#2"),
    ("o pot #1: clay\ns flue\nj flue > pot\nc flue\n", 1, "o pot #1: clay", "#1"),
    ("o pot\ns flue\nj flue > pot #rear\nc flue\n", 3, "j flue > pot #rear", "#rear"),
  )
  error = "{number}: can't read \"{line}\": \"{word}\" isn't a name or a comment; "
    + "close up the name, as in \"flue#2\", or put a space after the #"
  expect_refusal(input, [error])
}

test "only a # that stands alone can hide any of a line that has names" {
  start = each("o a", "s a", "j a > b", "c a", "d a")
  for rest in all_texts([" ", "\u{3000}", "#", "2", ":", ","], 5) {
    notes = parse(start + rest) catch _ { continue }
    words = unicode.words(start + rest)
    meant = words[..words.find("#") else words.size].join(" ")
    expect facts_read(notes).join(" ").count("2") >= meant.count("2")
  }
}

const all_spaces: List<Char> = chars_in_plane(0)
  .filter(char => char == '\t' or (char.is_space() and not char.is_unsafe_to_print()))

test "a word that begins with # is a comment only before a space, or first on its line" (
  next: Char,
) {
  start = each("o a", "s a", "j a > b", "c a", "d a")
  if next.is_space() or next.is_unsafe_to_print() { return }

  for space in all_spaces {
    for word in ["#{next}", "##", "#:", "#, b", "#2 # why", "#2: crack"] {
      [error] = parse_errors("{start}{space}{word}") else panic("one error")
      expect error.contains("close up the name") and error.contains("put a space after the #")
      if word.contains("\u{feff}") { continue }  // No comment may have a byte order mark.

      expect parse("{word}\n{space}{space}{word}") == Notes {}
      expect parse("c a{space}#{space}{word}\nc b{space}#\r\n") == parse("c a\nc b")
    }
  }
}
