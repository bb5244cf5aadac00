// Types notes for the tests, in all the ways that README.md allows. Part 3 is named p3.
import random { Rng }

pub type Keyword = outlet | section | join | cam | defect

// What one line means. A join line has an arrow between each two groups, and others have one group.
pub data Line {
  keyword: Keyword,
  groups: List<List<Int>>,
  arrows: List<Arrow> = [],
  measures: List<Text> = [],
  text: Text = "",
}

pub type Arrow = right | left

pub fn Line.parts(self) -> List<Int> { @groups.flat_map(group => group) }

pub fn Line.joins(self) -> List<(Int, Int)> {
  var joins = List<(Int, Int)>()
  for at, arrow in @arrows {
    for before in @groups[at] {
      for after in @groups[at + 1] {
        joins.push(if arrow == :right { (before, after) } else { (after, before) })
      }
    }
  }

  joins
}

// The same joins, typed from the other end.
pub fn Line.mirrored(self) -> Line {
  arrows = @arrows.reversed().map(arrow => if arrow == :right { Arrow.left } else { :right })
  Line { ..self, groups: @groups.reversed(), arrows }
}

// Makes the line say what `single` does too, if it can. That has one name, or one join.
fn Line.absorb(edit self, single: Line) -> Bool {
  if @keyword != single.keyword or @measures != single.measures or @text != single.text {
    return false
  }

  last = @groups.size - 1
  if @keyword != :join {
    @groups[0].extend(single.groups[0])
  } else if @groups[last] == single.groups[0] {
    @arrows.push(single.arrows[0])
    @groups.push(single.groups[1])
  } else if @groups[last - 1] == single.groups[0] and @arrows[last - 1] == single.arrows[0] {
    @groups[last].extend(single.groups[1])
  } else {
    return false
  }

  true
}

// Puts lines of one name or one join in any order, and merges some of them into lists and chains.
pub fn shuffled_and_merged(take singles: List<Line>, edit rng: Rng) -> List<Line> {
  rng.shuffle(edit singles)
  var lines = List<Line>()
  for single in singles {
    var is_merged = false
    for edit line in lines {
      if rng.chance(0.5) { line = line.mirrored() }
      is_merged = rng.chance(0.6) and (line.absorb(single) or line.absorb(single.mirrored()))
      if is_merged { break }
    }

    if not is_merged { lines.push(single) }
  }

  lines
}

fn pick(edit rng: Rng, choices: [Text]) -> Text { choices[rng.below(choices.size)] }

// The last two are a no-break space and an ideographic one.
const spaces: List<Text> = [" ", " ", "   ", "\t", "\u{a0}", "\u{3000}"]
const comments: List<Text> = ["#", "# c p2 p3", "#\u{a0}#p2", "# d p2: crack", "# > p0 # again"]
const comment_lines: List<Text> = comments + ["#p2", "##c p2", "#: p2"]

fn space(edit rng: Rng) -> Text { pick(edit rng, spaces) }

fn padding(edit rng: Rng) -> Text {
  if rng.chance(0.5) { space(edit rng) } else { "" }
}

fn separator(edit rng: Rng) -> Text {
  pick(edit rng, [",", ", ", " , ", space(edit rng), space(edit rng)])
}

// A declaration's names are always in lower case, so a test knows how they have to be shown.
fn Line.typed_group(self, group: [Int], edit rng: Rng) -> Text {
  var typed = ""
  for at, part in group {
    if at > 0 { typed += separator(edit rng) }

    is_upper = @keyword is not :outlet | :section and rng.chance(0.5)
    typed += if is_upper { "P{part}" } else { "p{part}" }
  }

  typed
}

pub fn Line.typed(self, edit rng: Rng) -> Text {
  word = if rng.chance(0.5) { @keyword.name } else { @keyword.name[..1] }
  var typed = padding(edit rng)
  typed += pick(edit rng, [word, word.upper_ascii(), word[..1].upper_ascii() + word[1..]])
  typed += space(edit rng) + @typed_group(@groups[0], edit rng)
  for at, arrow in @arrows {
    typed += padding(edit rng) + (if arrow == :right { ">" } else { "<" }) + padding(edit rng)
    typed += @typed_group(@groups[at + 1], edit rng)
  }

  for measure in @measures { typed += separator(edit rng) + measure }
  if not @text.is_empty() {
    var colon = padding(edit rng) + ":" + padding(edit rng)

    // A bare colon between a measure and a digit is refused, since it may be meant for a point.
    if colon == ":" and not @measures.is_empty() and @text[0].is_digit() {
      colon += space(edit rng)
    }

    typed += colon + @text
  } else if rng.chance(0.3) {
    typed += space(edit rng) + pick(edit rng, comments)
  }

  typed + padding(edit rng)
}

// The notes as they were typed, and what each of their lines means, by its number.
pub data Page { text: Text, lines: Map<Int, Line> }

// Keeps the lines' order, and puts blank lines and comments among them. Any line may have been the
// first of a file, with a byte order mark.
pub fn type_up(lines: [Line], edit rng: Rng) -> Page {
  var typed = List<Text>(), numbered = Map<Int, Line>()
  for line in lines {
    while rng.chance(0.2) {
      typed.push(
        padding(edit rng) + if rng.chance(0.5) { pick(edit rng, comment_lines) } else { "" }
      )
    }

    typed.push(line.typed(edit rng))
    numbered[typed.size] = line
  }

  ending = pick(edit rng, ["\n", "\r\n"])
  marked = typed.map(line => pick(edit rng, ["", "\u{feff}"]) + line)
  text = marked.join(ending) + pick(edit rng, ["", ending])
  Page { text, lines: numbered }
}

fn any_group(edit rng: Rng, max_size: Int) -> List<Int> {
  List.filled_by(rng.between(1, max_size), _ => rng.below(12))
}

// A good line of this kind, with no measures.
pub fn any_line(keyword: Keyword, edit rng: Rng) -> Line {
  var line = Line { keyword, groups: [any_group(edit rng, 3)] }
  if keyword == :join {
    for at in 0..rng.between(1, 4) {
      line.arrows.push(if rng.chance(0.5) { :right } else { :left })
      line.groups.push(any_group(edit rng, if line.groups[at].size > 1 { 1 } else { 3 }))
    }
  } else if keyword == :defect or (keyword != :cam and rng.chance(0.5)) {
    line.text = rng.choice(["soot", "#3, P2: gap > 5 mm # wet", "É  <c p1>"]) else panic("texts")
  }

  line
}
