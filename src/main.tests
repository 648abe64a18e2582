// The command's options and exit codes. Only this file can see main, so it begins with
// the helpers that let each feature's tests run the real command on a simulated machine.
import server/scenarios { CommandResult, run_command, write_file }
import ./samples { beef, expanded }

// The machine starts with the files "kitchen" and "week".
pub fn with_tool(scene: fn()) {
  usual = friday_week("30 min, Ana, 1 guest")
  scenarios.run(main, autostart: false, files: [("kitchen", kitchen), ("week", usual)], scene)
}

pub fn expect_result(home: Str, expected: CommandResult) {
  with_tool(() => {
    write_file("home", home)
    expect run_command("home") == expected
  })
}

pub fn refusal(message: Str) -> CommandResult {
  CommandResult { exit_code: 2, stderr: "dinners: {message}\n" }
}

// Ana and Ben are the family, and `ana` has any lines for her section.
pub fn expect_next(home: [Str], pantry: [Str], eaten: [Str], gaps: Str? = none, ana: Str = "") {
  lines =
    ["pantry"] + pantry.map(line => "  {line}") + ["", "eaten"] + eaten.map(line => "  {line}")
  stdout = "{lines.join("\n")}\n"
  with_tool(() => {
    write_file("home", expanded([expanded(home), "person Ana{ana}", "person Ben"]))
    expect run_command("--next home") == match gaps {
      none => CommandResult { stdout }
      some(evenings) => CommandResult {
        exit_code: 1,
        stdout,
        stderr: "dinners: no dinner fits {evenings}\n",
      }
    }
  })
}

pub fn friday_week(evening: Str, starts: Str = "2027-01-10") -> Text {
  "week\n  starts: {starts}\n  shopping: sunday\n  friday: {evening}\n"
}

pub const kitchen = expanded([
  "allergens; dairy",
  beef,
  "food cheddar; aisle: Dairy; sold: 8 oz; measures: 1 cup = 4 oz; contains: dairy"
    + "; keeps: 2 months; keeps opened: 5 days",
  "recipe Burgers; takes: 25 min; serves: 2; 1 1/2 lb beef; 1/2 cup cheddar",
  "person Ana",
  "guest Maya; avoids: dairy",
  "pantry; 1 lb beef, frozen, bought 2026-12-20",
])

const usual_plan = """
  DINNERS
  Sun Jan 10  Nobody is home
  Mon Jan 11  Nobody is home
  Tue Jan 12  Nobody is home
  Wed Jan 13  Nobody is home
  Thu Jan 14  Nobody is home
  Fri Jan 15  Burgers (25 min)
                for Ana and 1 guest
                uses beef from the freezer
  Sat Jan 16  Nobody is home

  SHOPPING ON SUN JAN 10
  Meat
    [ ] beef     1 lb  for Fri
  Dairy
    [ ] cheddar  8 oz  for Fri

  REMINDERS
  Sun Jan 10  Freeze beef (1 lb) for Friday
  Thu Jan 14  Thaw beef (1 lb, pantry, from Sun Dec 20) for Friday
              Thaw beef (1 lb, bought Sun Jan 10) for Friday

  LEFT OVER
  beef     1/2 lb  use by Fri Jan 15
  cheddar  6 oz    use by Wed Jan 20

  """

test "a week is planned from files in any order" with scenarios {
  with_tool(() => {
    planned = run_command("kitchen week")
    expect planned == CommandResult { stdout: usual_plan }
    expect run_command("week kitchen") == planned
    expect run_command("--details kitchen week").stdout.starts_with("{usual_plan}\nINGREDIENTS\n")
  })
}

test "a trip before the week has its list, and its food is frozen that day" with scenarios {
  with_tool(() => {
    write_file("week", friday_week("30 min, Ana, 1 guest").replace("sunday", "2027-01-08"))
    expected = usual_plan
      .replace("SUN JAN 10", "FRI JAN 8")
      .replace("Sun Jan 10  Freeze", "Fri Jan 8   Freeze")
      .replace("bought Sun Jan 10", "bought Fri Jan 8")
    expect run_command("kitchen week") == CommandResult { stdout: expected }
  })
}

test "capitals change nothing but the capitals in a plan" with scenarios {
  home = expanded([
    kitchen,
    "food buns; aisle: Bakery; sold: 2 boxes, frozen; keeps: forever; thaws: 0 days",
    "food bread; aisle: Bakery; sold: 1 loaf; keeps: 1 week; keeps opened: 3 days",
    "recipe Melts; takes: 1 hour; serves: 2; batch: whole; keeps: 2 days; reheats: 5 minutes",
    "; 3 boxes of buns; 5 loaves bread",
    "pantry; 2 x 1 loaf of bread, opened 2027-01-09, use by 2027-01-20",
    friday_week("30 min, Ana, 1 guest"),
    "; monday: 2 hours, everyone, 2 guests; monday dinner: Melts; tuesday: out",
  ])

  with_tool(() => {
    write_file("home", home)
    write_file("capitals", home.upper_ascii())
    planned = run_command("--details home")
    expect planned.exit_code == 0
    expect run_command("--details capitals").stdout.lower_ascii() == planned.stdout.lower_ascii()
  })
}

test "an evening with no dinner exits with 1" with scenarios {
  with_tool(() => {
    write_file("week", friday_week("30 min, Ana, Maya"))
    planned = run_command("kitchen week")
    expect planned.exit_code == 1 and planned.stderr == "dinners: no dinner fits 1 evening\n"
    expect planned.stdout.contains("Fri Jan 15  NO DINNER FITS")
    expect planned.stdout.contains("Maya can't eat the cheddar: Burgers")
    write_file("week", friday_week("30 min, Ana, Maya") + "  monday: 5 min, Ana\n")
    twice = run_command("kitchen week")
    expect twice.exit_code == 1 and twice.stderr == "dinners: no dinner fits 2 evenings\n"
  })
}

test "a mistake exits with 2, and prints no plan" with scenarios {
  with_tool(() => {
    expect run_command("kitchen x") == refusal(`"x": no such file or folder`)
    expect run_command("kitchen") == refusal(`kitchen: there's no "week" section`)
    expect run_command("").exit_code == 2
    write_file("week", friday_week("30 min, Mayo"))
    expect run_command("kitchen week")
      == refusal(`week:4: no "person" or "guest" section is called "Mayo"`)
    write_file("week", friday_week("30 min, Ana", starts: "9999-12-31"))
    expect run_command("kitchen week")
      == refusal("week:2: a week has to start before the year 9999")
  })
}

test "--next exits with 2 for a mistake, or with --details" with scenarios {
  with_tool(() => {
    write_file("eaten", "eaten\n  2027-01-10: Burgers\n")
    expect run_command("{each("", "--next ")}eaten kitchen week")
      == refusal("eaten:2: 2027-01-10 isn't before the week starts")
    both = run_command("--next --details kitchen week")
    expect both.exit_code == 2 and both.stdout == ""
    expect both.stderr.contains("--next can't be used with --details")
  })
}
