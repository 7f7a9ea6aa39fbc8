// + is a play that worked, and - is one that was ignored.
fn effects(marks: Str) -> List<Effect> {
  marks.bytes.map(mark => if mark == '+' { Effect.worked } else { Effect.ignored })
}

test "a recent result counts for more than an old one" {
  expect weight(effects("--++")) > weight(effects(""))
  expect weight(effects("")) > weight(effects("++--"))
}

test "a play that worked is always favored over one that was ignored" (before: List<Effect>) {
  expect weight(before + [Effect.worked]) > weight(before + [Effect.ignored])
}

test "verdicts" {
  expect verdict(effects(each("", "--"))) == :too_few_results
  expect verdict(effects(each("+++", "++--", "------+++", "+++++++++-"))) == :working
  expect verdict(effects(each("+--", "---+", "++++++-+-+"))) == :wearing_out
  expect verdict(effects(each("---", "+++++++---"))) == :worn_out
}
