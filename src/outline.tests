import server/scenarios { CommandResult }
import ./main { expect_result, refusal }
import ./printouts { printout }
import ./samples { satay_week }

fn read(text: Str) -> List<Section> { sections(Source { name: "f", text }) }

test "headings, fields, entries and comments" {
  found =
    read("# Soups\r\nRecipe  Pea soup:\r\n\tTakes : 1 hour # or so\r\n\r\n  2 cups  peas\npantry")
  expect found.map(section => section.kind) == [:recipe, :pantry]
  expect found[0].name() == "Pea soup"
  expect found[0].required("takes") == Line { place: "f:3", text: "1 hour" }
  expect found[0].entries == [Line { place: "f:5", text: "2 cups peas" }]
}

test "a label's items are gathered from all of its lines" {
  maya = read("person Maya\n  avoids: nuts, egg\n  avoids: soy")[0]
  expect maya.items("avoids").map(item => item.text) == ["nuts", "egg", "soy"]
  expect maya.optional("avoids") fails Mistake { place: "f:3", .. }
  expect maya.required("age") fails Mistake { place: "f:1", .. }
}

test "a line that doesn't fit the layout is reported" {
  line = each("avoids: nuts", "food", "week 12", "person A, B", "  avoids:", "# a\r  avoids: b")
  expect read("person Maya\n{line}\n") fails Mistake { place: "f:2", .. }
  expect read("person Maya # a{each("\u{c}", "\u{1b}", "\u{85}")}  avoids: b") fails Mistake {
    place: "f:1",
    ..,
  }

  expect read("  avoids: nuts") fails Mistake { place: "f:1", .. }
}

test "a line that no reader would look at is reported" {
  maya = read("person Maya\n  {each("avoid: nuts", "avoids nuts")}")[0]
  expect maya.allow_only(["avoids"]) fails Mistake { place: "f:2", .. }
}

test "after other text, only a \"#\" that stands between blanks starts a comment" {
  (before, is_apart) = each((" ", true), ("\t", true), ("", false), (",", false), ("\u{a0}", false))
  (after, is_followed_well) = each(
    ("", true),
    (" soy", true),
    ("\tsoy#1", true),
    ("40, soy", false),
    ("# soy", false),
    (", soy", false),
    ("\u{a0}soy", false),
  )
  text = "person Maya\n  avoids: red{before}#{after}{each("", "\n", "\r\n")}"
  if is_apart and is_followed_well {
    expect read(text)[0].required("avoids").text == "red"
  } else {
    expect read(text) fails Mistake { place: "f:2", .. }
  }

  expect read("{each("", "  ", "\t")}#{after}").is_empty()
}

test "\"red #40\" is a mistake, and doesn't hide the peanuts after it" with scenarios {
  expect_result(
    satay_week(allergens: "allergens; peanuts, red #40", maya: "avoids: red #40, peanuts"),
    refusal(
      `home:2: after other text, "#" starts a comment only with a space or tab before it, `
        + "and a space, a tab or the line's end after it"
    ),
  )
}

test "a comment can fill a line, be empty, follow a tab or hold a \"#\"" with scenarios {
  home = satay_week(
    allergens: "#our kitchen\nallergens #; peanuts, red 40  # the label says red #40",
    maya: "#avoids: chicken; avoids: red 40, peanuts\t# both are serious",
  )
  expect_result(home, CommandResult {
    exit_code: 1,
    stdout: printout([(0, "NO DINNER FITS; Maya can't eat the satay: Skewers")]),
    stderr: "dinners: no dinner fits 1 evening\n",
  })
}
