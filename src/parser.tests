import ./mistakes { refusal }

test "gates nest, and an input is defined in place or named" {
  document = parse("outcome top = at least 2 \"Top\" \{ a = fault, all \{ a } b } # b = fault")
  expect document.outcome == 2 and document.names == Map.of_pairs([("a", 0), ("top", 2)])
  expect document.definitions == [
    Definition { at: 33, name: "a", description: none, form: :fault },
    Definition {
      at: 44,
      name: none,
      description: none,
      form: :gate(:all_of, [:named(Reference { first: Name { at: 50, text: "a" } })]),
    },
    Definition {
      at: 8,
      name: "top",
      description: "Top",
      form: :gate(:at_least(2), [
        :defined(0),
        :defined(1),
        :named(Reference { first: Name { at: 54, text: "b" } }),
      ]),
    },
  ]
}

test "a description keeps its quotes, backslashes, hashes and accents" {
  document = parse(`outcome top = fault "5 µl \"bolus\" #2 \\"`)
  expect document.definitions[0].description == `5 µl "bolus" #2 \`
}

test "a `#` is found to touch a word whatever description or comment comes before it" {
  prose = each(`"a#b"`, `"\"a#b"`, `"a\\"`, `"\\\"a#b"`, "# a \" or a#b\n", "\"a\"#b\n")
  word = each("valve", "valve_", "valve-", "a.b2", "c = fault", "c = fault @ 1e-3", "at least 2")
  start = "outcome top = any \{ b = fault {prose} {word}"
  expect parse("{start}#2\n}") fails Mistake(mistake) and mistake.at == start.size
}

expect refusal(parse, "outcome a = any \{ b = fault \"b#1\n c = fault \"c#2\" }")
  == "1:29: this description has no closing quote on its line"

test "a stray line break is refused after any `#`, before any other mistake" {
  start = each(`outcome a = fault "b#1"`, "outcome a#1", "outcome a#1\n#", "outcome = \n# b")
  expect parse("{start}\r c = fault") fails Mistake(mistake)
    and mistake.at == start.size
    and mistake.message.starts_with("a comment's line has to end")
}

test "the first `#` that touches a word is reported before a mistake in the grammar" {
  expect refusal(parse, "outcome = \"\\n\t\" a#1\nb#2").starts_with("1:18: a name can't have a `#`")
}

expect refusal(parse, "outcome a = fault \"b\rc\"")
  == "1:19: this description has no closing quote on its line, which ends at U+000D"

test "a description of only unusual spaces is none, and any other keeps its spaces" {
  expect parse("outcome a = fault \"\u{a0} \u{200b}\"").definitions[0].description is none
  expect parse(`outcome a = fault " b "`).definitions[0].description == " b "
}

test "a name may begin with a reserved word" {
  expect refusal(
    parse,
    "outcome any-leak = any \{ alarm = fault, at_rest = fault, faulty = fault }",
  ) == "accepted"
}

test "a name may have any ASCII letter or digit" {
  name = "abcdefghijklmnopqrstuvwxyz-ABCDEFGHIJKLMNOPQRSTUVWXYZ_0123456789"
  expect parse("outcome {name} = fault").definitions[0].name == name
}

test "no reserved word can be a name" {
  word = each("all", "any", "at", "fault", "new", "outcome", "part")
  expect refusal(parse, "outcome {word} = fault")
    == "1:9: expected a name, but `{word}` is a reserved word"
}

test "a description can't have a character that would rewrite the report on a terminal" {
  control = each('\u{0}', '\u{8}', '\u{1b}', '\u{7f}', '\u{9b}', '\u{202e}')
  expect refusal(parse, "outcome a = fault \"{control}\"")
    == "1:20: a description can't have a tab, a control character or a direction mark. "
      + "The character here is {code_of(control)}"
}

fn code_of(c: Char) -> Text { "U+{Int(c).to_radix(16, 4).upper_ascii()}" }

test "a description refuses just the characters that are unsafe to print, and names each" {
  for number in 0..=0x10ffff {
    c = Char.of(u32(number)) else continue
    if c is '"' | '\\' | '\n' { continue }

    message = refusal(parse, "outcome a = fault \"b{c}c\"")
    expect if c.is_unsafe_to_print() {
      message.ends_with(code_of(c))
    } else {
      message == "accepted"
    }
  }
}

test "a character that can't be seen is named wherever a refusal points at it" {
  c = each('\u{0}', '\u{a0}', '\u{200b}', '\u{200f}', '\u{2028}', '\u{feff}')
  text = `
    part p(x) = at least 1 "P" { x } # c
    outcome a = any { b = new p(c), b.d, c = fault "C" @ 0.5 }
    `

  for at in 0..=text.size {
    _ = parse("{text[..at]}{c}{text[at..]}") catch mistake {
      if mistake.at == at { expect mistake.message.ends_with(code_of(c)) }
    }
  }
}

expect refusal(parse, "a = fault")
  == "1:10: there's no outcome. Write one as `outcome NAME = any \{ ... }`"

expect refusal(parse, "outcome a = fault\noutcome b = fault")
  == "2:1: a file has one outcome, and there's already one on line 1"

expect refusal(parse, "outcome a = any \{\n b = fault\n b = fault }")
  == "3:2: `b` is already defined on line 2. To share it, write just its name"

expect refusal(parse, "outcome a = any \{\n a = fault }")
  == "2:2: `a` is already defined on line 1. To share it, write just its name"

expect refusal(parse, "outcome a fault") == "1:11: expected `=` after `a`"
expect refusal(parse, "outcome all = fault") == "1:9: expected a name, but `all` is a reserved word"

expect refusal(parse, "outcome a = b")
  == "1:13: expected `fault`, `all`, `any`, `at least` or `new`"

expect refusal(parse, "outcome a = any b") == "1:17: expected `\{` and the gate's inputs"
expect refusal(parse, "outcome a = any \{ b") == "1:13: this gate has no closing `}`"
expect refusal(parse, "outcome a = any \{ b; c }") == "1:20: expected an input or `}`"
expect refusal(parse, "outcome a = all \{}") == "1:13: this gate has no inputs"

expect refusal(parse, "outcome a = any \{ fault }")
  == "1:19: a fault needs a name, as in `NAME = fault`"

expect refusal(parse, "outcome a = at most 1 \{ b }") == "1:16: expected `least` after `at`"

expect refusal(parse, "outcome a = at least 3 \{ b c }")
  == "1:13: this gate needs 3 inputs, but has only 2"

expect refusal(parse, "outcome a = at least 9 \{ b c }")
  == "1:13: this gate needs 9 inputs, but has only 2"

expect refusal(parse, "outcome a = fault \"b\n\"")
  == "1:19: this description has no closing quote on its line"

expect refusal(parse, "outcome a = fault \"b\r\n\"")
  == "1:19: this description has no closing quote on its line"

expect refusal(parse, `outcome a = fault "\n"`) == "1:20: write a backslash as `\\\\`"

expect refusal(parse, "outcome a = fault \"\t\"")
  == "1:20: a description can't have a tab, a control character or a direction mark. "
    + "The character here is U+0009"

expect refusal(parse, "part p = fault\npart p = fault")
  == "2:6: there's already a part `p`, on line 1"

expect refusal(parse, "part p = new q") == "1:10: expected `fault`, `all`, `any` or `at least`"

expect refusal(parse, `outcome a = any { new p }`)
  == "1:19: an instance needs a name, as in `NAME = new PART`"

expect refusal(parse, "part p(a.b) = fault") == "1:8: a parameter's name can't have a dot"
expect refusal(parse, "part p(a.b.c) = fault") == "1:8: a parameter's name can't have a dot"
expect refusal(parse, `outcome a = any { b. }`) == "1:22: expected a name after the dot"

test "a gate's count has to be a number from 1 up" {
  count = each("0", "-1", "two", "", "99999999999999999999")
  expect refusal(parse, "outcome a = at least {count}\{ b }")
    == "1:22: expected a number of inputs, from 1 up, after `at least`"
}

test "nesting is accepted up to its limit, and refused past it" {
  expect refusal(parse, "outcome a = " + "any\{".repeat(1_000) + "b" + "}".repeat(1_000))
    == "accepted"
  expect refusal(parse, "outcome a = " + "any\{".repeat(1_001))
    == "1:4016: gates are nested more than 1,000 deep"
}

test "a probability ends a fault, after any description" {
  ending = each("@2e-3", "@ 0.002 # Measured", `"Open coil" @ 2.0E-03`)
  expect parse("outcome coil = fault {ending}").definitions[0].probability is some(written)
    and "{written.value.figure()}" == "2.00e-3"
}

test "a value that isn't a probability is refused, even where it's unused" {
  value = each("", "0", "1.5", "1e-31", "-0.5", ".5", "1.", "1e", "0.5x", "0.5.5", "0,5", "low")
  definition = each("spare1 = fault", "part q = fault", "spare1 = new p")
  expect refusal(parse, "outcome a = fault part p = fault\n{definition} @ {value}")
    == "2:18: expected a probability from 1e-30 to 1, such as `0.002` or `2e-3`"
}

test "a probability anywhere else is refused there" {
  text = each(
    `outcome a = any { b } @ 0.5`,
    `outcome a = any "Gate" @ 0.5 { b }`,
    `outcome a = any { all { b } @ 0.5 }`,
    `outcome a = any { c = all { b } @ 0.5 }`,
    `part p = any { b } @ 0.5`,
    `outcome a = any { b @ 0.5 }`,
    `outcome a = any { b.c @ 0.5 }`,
    `outcome a = new p(b @ 0.5)`,
    `outcome a = fault @ 0.5 @ 0.5`,
  )

  column = text.cut_last('@').0.size + 1
  expect refusal(parse, text).starts_with("1:{column}: expected ")
  expect refusal(parse, text).ends_with(". A probability can only end a fault's definition")
}
