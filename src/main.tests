// These tests run the real main on a simulated machine.
import server/scenarios { CommandResult, run_command, write_file }

const kitchen = """
  allergens
    dairy
  food beef
    aisle: Meat
    sold: 1 lb
    keeps: 2 days
    thaws: 1 day
  food cheddar
    aisle: Dairy
    sold: 8 oz
    measures: 1 cup = 4 oz
    contains: dairy
    keeps: 2 months
    keeps opened: 5 days
  recipe Burgers
    takes: 25 min
    serves: 2
    1 1/2 lb beef
    1/2 cup cheddar
  person Ana
  guest Maya
    avoids: dairy
  pantry
    1 lb beef, frozen, bought 2026-12-20
  """

const usual_plan = """
  DINNERS
  Sun Jan 10  Nobody is home
  Mon Jan 11  Nobody is home
  Tue Jan 12  Nobody is home
  Wed Jan 13  Nobody is home
  Thu Jan 14  Nobody is home
  Fri Jan 15  Burgers (25 min)
                for Ana and 1 guest
                uses beef from the freezer
  Sat Jan 16  Nobody is home

  SHOPPING ON SUN JAN 10
  Meat
    [ ] beef     1 lb  for Fri
  Dairy
    [ ] cheddar  8 oz  for Fri

  REMINDERS
  Sun Jan 10  Freeze beef (1 lb) for Friday
  Thu Jan 14  Thaw beef (1 lb, pantry, from Sun Dec 20) for Friday
              Thaw beef (1 lb, bought Sun Jan 10) for Friday

  LEFT OVER
  beef     1/2 lb  use by Fri Jan 15
  cheddar  6 oz    use by Wed Jan 20

  """

fn week(evening: Str, starts: Str = "2027-01-10") -> Text {
  "week\n  starts: {starts}\n  shopping: sunday\n  friday: {evening}\n"
}

fn with_tool(scene: fn()) {
  usual = week("30 min, Ana, 1 guest")
  scenarios.run(main, autostart: false, files: [("kitchen", kitchen), ("week", usual)], scene)
}

fn refusal(message: Str) -> CommandResult {
  CommandResult { exit_code: 2, stderr: "dinners: {message}\n" }
}

test "a week is planned from files in any order" with scenarios {
  with_tool(() => {
    planned = run_command("kitchen week")
    expect planned == CommandResult { stdout: usual_plan }
    expect run_command("week kitchen") == planned
    expect run_command("--details kitchen week").stdout.starts_with("{usual_plan}\nINGREDIENTS\n")
  })
}

test "a trip before the week has its list, and its food is frozen that day" with scenarios {
  with_tool(() => {
    write_file("week", week("30 min, Ana, 1 guest").replace("sunday", "2027-01-08"))
    expected = usual_plan
      .replace("SUN JAN 10", "FRI JAN 8")
      .replace("Sun Jan 10  Freeze", "Fri Jan 8   Freeze")
      .replace("bought Sun Jan 10", "bought Fri Jan 8")
    expect run_command("kitchen week") == CommandResult { stdout: expected }
  })
}

test "a file from Windows reads the same" with scenarios {
  with_tool(() => {
    write_file("windows", "\u{feff}" + kitchen.replace("\n", "\r\n"))
    expect run_command("windows week") == run_command("kitchen week")
  })
}

test "an evening with no dinner exits with 1" with scenarios {
  with_tool(() => {
    write_file("week", week("30 min, Ana, Maya"))
    planned = run_command("kitchen week")
    expect planned.exit_code == 1 and planned.stderr == "dinners: no dinner fits 1 evening\n"
    expect planned.stdout.contains("Fri Jan 15  NO DINNER FITS")
    expect planned.stdout.contains("Maya can't eat the cheddar: Burgers")
    write_file("week", week("30 min, Ana, Maya") + "  monday: 5 min, Ana\n")
    twice = run_command("kitchen week")
    expect twice.exit_code == 1 and twice.stderr == "dinners: no dinner fits 2 evenings\n"
  })
}

test "a mistake exits with 2, and prints no plan" with scenarios {
  with_tool(() => {
    expect run_command("kitchen x") == refusal(`"x": no such file or folder`)
    expect run_command("kitchen") == refusal(`kitchen: there's no "week" section`)
    expect run_command("").exit_code == 2
    write_file("week", week("30 min, Mayo"))
    expect run_command("kitchen week")
      == refusal(`week:4: no "person" or "guest" section is called "Mayo"`)
    write_file("week", week("30 min, Ana", starts: "9999-12-31"))
    expect run_command("kitchen week")
      == refusal("week:2: a week has to start before the year 9999")
  })
}
