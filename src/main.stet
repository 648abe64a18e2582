// The command: reads the family's files, plans the week and prints the plan.
import cli
import io
import system
import ./household { Household }
import ./next_week { next_week_text }
import ./outline { Mistake }
import ./plan { Plan }
import ./report { report }
import ./search { best_menu }
import ./sources { read_sources }

// Plans a week of dinners, and prints the menu, a shopping list and reminders. The files hold your
// foods, recipes, people, pantry, week and recent dinners, in any order. README.md says how to
// write them.
data Options {
  files: Files,
  details: Bool,  // also print each dinner's ingredients, and each food's totals
  next: Bool,     // print next week's pantry and recent dinners, in place of the plan
} where not (next and details), "--next can't be used with --details"

type Files = List<cli.File> where it.size > 0

Options is cli.Cli { files as "FILE" }

table Exit      | code: u8 {
  planned       | 0
  evening_open  | 1
  invalid_input | 2
  output_lost   | 3
}

fn complain(exit: Exit, message: Str) -> u8 {
  io.report(exit.code, "dinners: {system.unquoted_line(message)}")
}

fn main() -> u8 {
  // What's printed is of an audited plan for the household that was read.
  claim before io.write_stdout(text) {
    last Household.read(_) returned household
      and last Plan.new(planned, _) returned plan
      and identical(planned, household)
      and ((last report(reported, shown, _) returned page
          and identical(reported, household)
          and identical(shown, plan)
          and text == page.bytes)
        or (last next_week_text(carried, followed) returned file
          and identical(carried, household)
          and identical(followed, plan)
          and text == file.bytes))
  }

  options = cli.read<Options>("dinners") catch e { return cli.report(e) }
  household = Household.read(read_sources(options.files)) catch e {
    return match e {
      Mistake(mistake) => complain(:invalid_input, "{mistake.place}: {mistake.message}")
      io.Error(error) => complain(:invalid_input, "{error}")
    }
  }

  plan = Plan.new(household, best_menu(household)) catch _ {
    panic("the chosen menu failed its audit")
  }

  output = if options.next {
    next_week_text(household, plan) catch e {
      return complain(:invalid_input, "no pantry can hold what's left of \"{e.food}\"")
    }
  } else {
    report(household, plan, options.details)
  }

  io.write_stdout(output) catch e {
    return complain(:output_lost, "the output is incomplete: {e}")
  }

  open = plan.menu.count(dinner => dinner is none)
  if open == 0 { return Exit.planned.code }
  complain(:evening_open, "no dinner fits {open.with_noun("evening", "evenings")}")
}
