import server/scenarios { CommandResult, run_command, write_file }
import ./main { friday_week, kitchen, refusal, with_tool }
import ./samples { beef, bowls, cilantro, expanded, pilaf, rice, with_family }

test "a file from Windows reads the same" with scenarios {
  with_tool(() => {
    write_file("windows", "\u{feff}" + kitchen.replace("\n", "\r\n"))
    expect run_command("windows week") == run_command("kitchen week")
  })
}

test "a pantry isn't counted twice because its file is named twice" with scenarios {
  with_tool(() => {
    for name in ["freezer", "garage"] { write_file(name, "pantry\n  1 lb beef, frozen\n") }
    expect run_command("kitchen week freezer garage").exit_code == 0
    again = each("freezer", "./freezer")
    expect run_command("freezer kitchen week {again}")
      == refusal("{again}: this file is named twice")
  })
}

test "a file that's named twice is reported by its longer path" with scenarios {
  with_tool(() => {
    write_file("home.txt", with_family([rice, pilaf, friday_week("1 hour, Ana")]))
    write_file("pantry.txt", "pantry\n  1 lb rice\n")
    expect run_command("./pantry.txt home.txt pantry.txt")
      == refusal("./pantry.txt: this file is named twice")
  })
}

// Burgers and Chops are equally good, so the order of the recipes decides between them.
const beef_or_pork = "{beef}\n{beef.replace("beef", "pork")}"
  + "\npantry; 1 lb beef, use by 2027-01-20; 1 lb pork, use by 2027-01-20"
  + "\nperson Ana\nweek; starts: 2027-01-10; shopping: none; Monday: 1 hour, Ana"

const burgers = "recipe Burgers; takes: 20 min; serves: 1; 1 lb beef"
const chops = "recipe Chops; takes: 20 min; serves: 1; 1 lb pork"
const after_chops = "pantry\n  1 lb beef, use by 2027-01-20\n\neaten\n  2027-01-11: Chops\n"

test "--next records the dinner that was planned, with the files in another order" with scenarios {
  with_tool(() => {
    write_file("home.txt", expanded([beef_or_pork]))
    write_file("a.txt", expanded([burgers]))
    write_file("b.txt", expanded([chops]))
    expect run_command("home.txt a.txt b.txt").stdout.contains("Mon Jan 11  Chops")
    expect run_command("--next home.txt b.txt a.txt") == CommandResult { stdout: after_chops }
  })
}

fn every_order_of(files: [Text]) -> List<Text> {
  if files.size == 1 { return copy files }
  files.flat_map(first => {
    every_order_of(files.filter(file => file != first)).map(rest => "{first} {rest}")
  })
}

test "files go by their names without folders, and then by their contents" with scenarios {
  (first, second) = each(
    ("a", "b"),
    ("z/a", "a/b"),
    ("Z", "a"),
    ("r10", "r2"),
    ("r", "r.txt"),
    ("z", "é"),
    ("z/same", "a/same"),
  )
  with_tool(() => {
    write_file("home", expanded([beef_or_pork]))
    write_file(first, expanded([burgers]))
    write_file(second, expanded([chops]))
    for files in every_order_of(["home", first, second]) {
      expect run_command("--next {files}") == CommandResult { stdout: after_chops }
    }
  })
}

test "the order of the files changes no plan, no next week and no complaint" with scenarios {
  set_time_limit(120s)
  others: List<Text> = each(
    ["more/kitchen", "week"],
    ["more/kitchen", "more/week"],
    ["missing", "gone"],
    ["week", "./kitchen"],
    ["week", "more/week", "other/week"],
    ["more/kitchen"],
  )
  options = each("--details", "--next")
  with_tool(() => {
    write_file("more/kitchen", expanded([cilantro, rice, pilaf, bowls, "person Ben"]))
    for name in ["more/week", "other/week"] { write_file(name, friday_week("1 hour, everyone")) }
    results = every_order_of(others + ["kitchen"]).map(files => run_command("{options} {files}"))
    for found in results { expect found == results[0] }
  })
}
