// The text that the commands print for a person to read.
import ./decoder { Decoder }
import ./encoding { Encoding, word_count }
import ./pattern { Mistake, Pattern }

pub fn error_line(file: Str, mistake: Mistake) -> Text {
  "{file}:{mistake.line}: error: {mistake.message}"
}

pub fn warning_line(file: Str, hidden: Pattern) -> Text {
  message = "no word decodes to '{hidden.name}', because its special cases cover it"
  "{file}:{hidden.line}: warning: {message}"
}

pub fn summary(checked: Decoder, gaps: [Encoding]) -> Text {
  patterns = checked.patterns.size.with_noun("pattern", "patterns")
  switches = checked.tree.switch_count().with_noun("switch", "switches")
  illegal = gaps.sum(gap => gap.size())
  tally = "{(word_count - illegal).with_commas()} legal, {illegal.with_commas()} illegal"
  "{patterns} in {switches}, nested {checked.tree.depth()} deep\n"
    + "all {word_count.with_commas()} words checked: {tally}\n"
}

fn gap_line(gap: Encoding) -> Text {
  claim result.starts_with("{gap.diagram()}  # ")

  "{gap.diagram()}  # {gap.size().with_noun("word", "words")}\n"
}

pub fn gap_list(gaps: [Encoding]) -> Text {
  claim result.starts_with(gaps.flat_map(gap => gap_line(gap).bytes) + "# unused: ")

  var list = ""
  for gap in gaps { list.add(gap_line(gap)) }

  total = gaps.sum(gap => gap.size())
  list + "# unused: {total.with_commas()} of {word_count.with_commas()} words\n"
}
