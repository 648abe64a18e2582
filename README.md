# Weeknight dinners and shopping

`dinners` is for a family that's tired of throwing out half a bunch of cilantro every week. You tell
it your recipes, what's in the pantry, what the store sells, who is home each evening and how long
there is to cook. It picks a week of dinners that share perishables, use up what's open and turn
leftovers into later meals. Then it prints the menu, a shopping list by aisle, reminders to freeze
and thaw, and what will be left over.

## Planning a week
Build the program, and run it on the household in [example/](example):

    stet build -o tmp/dinners
    tmp/dinners example/*.txt

Here are some of the lines that it prints:

    DINNERS
    Sun Jan 10  Roast Chicken (1 hr 45 min)
                  for Ana, Ben, Maya, Theo and Grandma
    Tue Jan 12  Chicken Tacos (20 min)
                  for Ana, Ben, Maya and Theo
                  uses cilantro from Monday
                  uses sour cream from the pantry
                  uses cooked chicken from Sunday

    SHOPPING ON SUN JAN 10
    Produce
      [ ] cilantro          1 bunch    for Mon, Tue
      [ ] scallions         1 bunch    for Thu, Fri

    REMINDERS
    Sun Jan 10  Freeze salmon (2 x 12 oz) for Friday
                Save cooked chicken (1 1/2 lb) for Tuesday and Wednesday
    Thu Jan 14  Thaw salmon (2 x 12 oz, bought Sun Jan 10) for Friday

    LEFT OVER
    eggs            2       use by Fri Jan 22

Add `--details` to see each dinner's ingredients and each food's totals as well.

If no dinner fits an evening, no rule is bent. The command leaves that evening open and says why,
plans the others, and exits with 1. It exits with 2 for a mistake in your files, which it reports with
the file and the line, and with 3 if its output was lost. It never changes your files.

## Carrying the week over
`--next` prints next week's pantry and your recent dinners in place of the plan, as if you had
followed it. These commands carry a copy of the example from one week into the next:

    cp -R example home
    tmp/dinners home/*.txt                      # the week of January 10

    tmp/dinners --next home/*.txt > next.tmp    # at the end of that week, before any edits
    [ $? -le 1 ] && mv next.tmp home/pantry.txt

    sed 's/2027-01-10/2027-01-17/' example/week.txt > home/week.txt    # or edit it by hand
    tmp/dinners home/*.txt                      # the week of January 17

The new home/pantry.txt has these lines, among others. What's too old to carry is only a comment.

    pantry
      # throw out 2 oz spinach
      2 eggs, opened 2027-01-14, use by 2027-01-22

    eaten
      2027-01-10: Roast Chicken
      2027-01-11: Black Bean Bowls

If you strayed from the plan, correct that file. Its `eaten` section steers the next plan away from
what you've cooked in the last 14 days.

Keep `pantry` and `eaten` in one file that has nothing else, since what's printed replaces all of
both. Don't print straight to that file, because the shell would empty it before it's read. You can
name your files in any order, but renaming one can change the plan, so don't do that in midweek.

## Writing your own files
Start from a copy of the example. A section is a heading with indented lines below it. Sections can
be in any file and any order, and case doesn't matter. The samples below make up one household.

A line that starts with `#` is a comment. After other text, `#` starts a comment only with a space or
tab before it, and a space, a tab or the line's end after it. Otherwise it's a mistake.

### Foods
Each food has a section, which says how it's sold, what's in it and how long it keeps.

    allergens
      dairy, peanuts

    food ground beef
      aisle: Meat
      sold: 1 lb                    # a line for each size, or no line if you never buy it
      sold: 3 lb, frozen
      keeps: 2 days                 # required: days, weeks, months, years or forever
      thaws: 1 day                  # without this line, a food is never frozen
      keeps frozen: 4 months
      keeps thawed: 1 day

    food cheddar
      aisle: Dairy
      sold: 8 oz
      measures: 1 cup = 4 oz        # weights already convert to weights, and volumes to volumes
      contains: dairy               # allergens or other foods
      keeps: 2 months
      keeps opened: 3 weeks

    food black beans
      aisle: Groceries
      sold: 1 can                   # "4 cans" would be one package, which is opened all at once
      keeps: forever
      keeps opened: 3 days

    food taco meat
      keeps: 3 days

### Recipes
A recipe needs a time, the number that it serves and its ingredients. The other lines are optional.

    recipe Beef Bake
      takes: 1 hour 15 minutes
      serves: 6
      2 1/2 lb ground beef
      1 cup cheddar
      leaves: 1 lb taco meat        # set aside for a later recipe
      uses up: cheddar, black beans
      batch: whole                  # cooked in whole batches, and not scaled to the company
      keeps: 3 days                 # with these two lines, spare servings
      reheats: 10 minutes           # can be a dinner of their own

If a food after `uses up:` would otherwise be thrown out, the menu tells you to "add the rest" of it
to this dinner. It needn't be among the ingredients, and nothing is bought for it. It's never added
where it could reach someone who can't eat it.

### People

    person Ana
    guest Grandma                   # a guest isn't part of "everyone"
      avoids: dairy                 # allergens or foods

Nobody is served a dinner that holds something they avoid. A dinner holds its ingredients, whatever
is on the `contains:` lines of the foods that it leaves, and whatever those things hold in turn. So
do its spare servings and its other leftovers.

### The pantry

    pantry
      2 x 1 lb ground beef, frozen, bought 2026-12-20
      1/2 lb ground beef, thawed 2027-01-09           # the evening that it was ready
      4 oz cheddar, opened 2027-01-06, use by 2027-02-01
      2 cans black beans
      1/2 can black beans, opened 2027-01-09
      8 oz taco meat, cooked 2027-01-09
      2 servings Beef Bake, cooked 2027-01-09

A line is one package, unless it counts them, as "2 x 1 lb" and "2 cans" do. Food that can spoil
needs a "bought", "cooked", "thawed" or "use by" date. An "opened" date is for every package on its
line, so give an open can a line of its own.

### The week

    week
      starts: 2027-01-10
      shopping: Sunday, Thursday    # days of this week, dates (for an earlier trip too) or none
      Sunday: 2 hours, everyone, 2 guests
      Monday: out                   # the same as leaving the day out
      Tuesday: 20 minutes, Ana
      Sunday dinner: Beef Bake      # requests a recipe, and "skip: NAME" rules one out

    eaten                           # dinners cooked before the week starts
      2027-01-09: Beef Bake

The plan tries first to meet your requests, then to fill every evening, then to avoid repeating a
recipe, and then to waste little. So if a request needs leftovers, earlier dinners are chosen, and
repeated if need be, to leave enough for it. [NOTES.md](NOTES.md) has the finer rules.

## What to watch for
These could make someone ill:
- **The program only knows the labels and keeping times that you enter.** Peanut butter has peanuts
  in it only if it says `contains: peanuts`.
- **"red # 40" starts a comment,** which hides the rest of its line and any allergy there. "red #40"
  is reported as a mistake, so write "red 40".
- **A package counts as sealed unless you give the day that it was opened.** That goes for
  "4 oz cheddar", "2 1/2 slices" of bread and even "1/2 jar salsa", so an old jar can be served.
  Only some such lines are refused. A "1/2 can" that's accepted and isn't frozen counts as opened on
  the week's first day, which may be too late.
- **Avoiding a leftover doesn't avoid the dinner that leaves it.** Someone who `avoids: pulled pork`
  is still served the roast, so name the pork itself.
- **A recipe that takes and leaves the same food makes it new again.** Old cooked rice can be passed
  on like that without end.

These could leave you short:
- **Units that are spelled nearly alike can be taken for one.** "t" and "T" are the same unit, so
  write "tsp" and "tbsp". "Tube" and "tub" are the same too.
- **A copy of the pantry file is counted as well as the original,** with no warning, which keeps food
  off the list. Keep copies, and what `--next` prints, out of `home/*.txt`.
- **`--next` can count on leftovers that you weren't told to save.** "Save" reminders are only for
  this week's dinners. Save all that a recipe `leaves:`, or take it out of the new pantry.

## The limits of the search
The search doesn't try every menu. Even in a household of the example's size, it may miss the best
menu, a way to fill every evening or a way to meet a request, so **"NO DINNER FITS" can be wrong.**
It's exact for a request if that's the week's only one, it takes one leftover food, and the store can
supply all else that it and the earlier dinners take, however many recipes you have.

With up to five frozen packages of a food, the plan thaws those that leave the least to spoil. With
more, it keeps to the usual order, which is what expires first and then what's smallest.

A hundred recipes take about half a second, and a thousand about two. A food that has five different
frozen packages and is in many recipes adds about a second. A week is searched twice if the first
search misses a request, or if it has `eaten` and a repeat or an open evening. A few kinds of week
are much slower:
- With 10,000 packages of one food in the pantry, eight recipes took 20 seconds.
- With no shopping trip, 29 recipes that share seven packages took from 20 to 50 seconds.
- A request can be slow if many recipes both take and leave its food. Ten such recipes took up to 6
  seconds, and a few dozen can take far longer.

## How sure is it?
### Checked on every run
The search isn't proved, so each plan has to pass an audit before it's printed. It's proved that a
plan which passes keeps these rules, for the amounts, dates and labels as they were read:
- No dinner takes longer than its evening allows, or holds anything that someone at home avoids,
  through any chain of labels and leftovers. That includes the labels on what it leaves.
- Its pantry and keeping times are the ones that you entered, and it buys only whole packages that
  the store sells, on your trips.
- Each dinner gets exactly its ingredients, scaled to its company, and the week's leftovers are
  exactly what its dinners leave. This is checked after using up, so that leaves no dinner short.
- The rest of a package goes only into a dinner that lists its food. Nobody who can't eat that food
  is at that dinner or at one that its leftovers reach. If they last into next week, everyone who
  can't eat the food already can't eat them.

That the search's plan always passes is only tested. If one didn't, the command would crash and
print no plan.

`--next` reads each pantry line back as next week will, and prints it only if it's accepted and gives
the same food with the same dates. If no pantry could hold what's left, as with over a million units
of a food, it prints nothing and exits with 2.

### Proved
These rules hold for the amounts, dates and labels as they were read. The proofs stop short of the
page: the wording, amounts and dates that are printed, also by `--next`, are only tested.
- **Keeping times.** Nothing is taken from a package or a leftover before it's bought or cooked,
  before it can have thawed, or after any of its keeping times ends, including those that start when
  a dinner opens it or from a "thawed" date. Until it's opened, a package with only a "use by" date
  has that as its last day. Telling which pantry packages are open, and splitting a line such as
  "2 cans" into its packages, are only tested.
- **Totals.** For each food, pantry stock plus whole packages bought plus leftovers cooked equals
  what's used plus what's left, and each of those five is the sum that its name says.
- **Using up.** A dinner never takes the rest of what's still frozen, of the week's own leftovers or
  of what would last into next week. Taking the rest of a package doesn't change how it was bought,
  or what dinners take from it as ingredients. Which dinner gets it is partly proved: given the
  dinners that list the food and can safely take it, all of the rest goes into the last one at which
  it's at home and good, provided no later dinner takes from it. Finding those dinners is only
  tested. So is the choice where a pantry line counts packages, as "3 cans" and "1/2 bunch" do.
- **Scaling.** A dinner's share of an ingredient is never short for its company, beyond rounding to
  under a millionth of a unit. If one recipe leaves just what a scaled one takes, written the same
  way, and both serve as many, the leftovers are enough for the same company. Telling which amounts
  are whole counts, which are rounded up, is only tested.
- **Diets.** The audit calls a dinner unsafe only if something that a diner avoids reaches it through
  labels or leftovers. It calls a food unsafe to add only for the reasons above. That the search
  passes over no safe dinner is only tested.
- **Shopping.** Every trip has a list. Its items have the plan's number of each package, with fresh
  and frozen apart. Sorting them into aisles is only tested.
- **The freezer.** What's frozen at home gets a reminder for the day it's bought. Frozen food that's
  used gets one to thaw it, on a day that leaves it ready and within `keeps thawed:` at each of its
  dinners. None of these reminders is left out of the printout.
- **Choosing what to thaw.** Compared with the usual order, the choice leaves no dinner short, and
  buys and loses no more of the food, beyond rounding to under a millionth of a unit. "Lost" here is
  what expires this week plus what's thawed and not eaten, even if that lasts into next week, and
  before anything is used up. **So `--next` can still throw out more than with the usual order.**
  That the choice spoils the least is only tested.
- **Other reminders.** Once a package or a leftover has spoiled, it gets a warning by the first
  evening that has its food as an ingredient, unless dinners left under a millionth of a unit of it.
  Good food never gets one. Leftovers that a later dinner uses get a reminder to save them. Finding
  those evenings, and that these reminders are printed, are only tested. So are the "Keep" reminders.
- **Carrying over.** For each food, what's carried plus what's thrown out is what was left, apart
  from any package in which dinners left under a millionth of a unit. Food is thrown out if it's no
  good on next week's first day, and not otherwise. The dates worked out for a package leave it good
  on the same days, whenever it's opened or thawed. That its line gets those dates is only tested,
  and so is separating "3 cans" once a dinner has opened one.
- **Reading.** No name on an `avoids:` or `contains:` line is dropped, and nor is a person who's
  named for an evening, or a recipe's ingredient or `leaves:` line. Pantry food is refused without a
  date if it has a `keeps:` time, or when frozen a `keeps frozen:` time. Cutting off comments,
  splitting the files into sections, matching names, and putting the sections together are only
  tested.

### Only tested
The rest is only tested. That includes reading numbers and dates, converting units, the printed text,
requests and `skip:`, `eaten`, the order of the files, and how good the menu is. Beside their worked
cases, the tests generate households and check these things:
- **The printout.** A model cook follows it, package by package, through weeks with two diets, opened,
  dated and frozen food, early trips, requests and fractions of an ounce. The cook also objects if an
  evening is left open that a recipe plainly fits. Counting a food in another unit changes only the
  numbers. Nothing that's added or thawed reads like a package that has spoiled by then.
- **The search.** In small households it matches trying every menu. A single request for a leftover
  is refused only if no choice of earlier dinners would do, even with sealed, open and frozen packages
  of that food, and recipes that take it as well as leave it.
- **Cans.** Opening one ages no other, however they're written or sold. Part of a can is either
  refused or counted as open.
- **Opening packages.** With four packages and no trip, a dinner is refused only if no order of opening
  them would do, and a cook who follows the reminders never runs short. With many different packages
  of one food, the program doesn't try every order. Where dinners take whole packages of one size,
  none is bought that the pantry could have spared.
- **Thawing.** With up to five frozen packages, a fresh one and a store that sells one size, what's
  thawed is the best of every way of thawing, and a tie keeps the usual order.
- **Using up.** What's added is what a slow model of the rule adds. The dinners, the shopping and the
  rest of the printout are the same without the `uses up:` lines.
- **Carrying over.** Pantries with mixed dates, and units that don't convert exactly, are carried over
  twice. Each file is accepted, adds up to a millionth of a unit, and changes no last day.

Another test drops, doubles, swaps and mistypes each character of a sample file, and puts a `#`
against each word. Each slip is either reported or loses no allergy or date. But a slip that makes
another valid name, number, date or comment can't be noticed.

## Changing the program
`stet prove --thorough` proves the claims, and `stet test --thorough --scripts` runs the tests. Each
feature's tests are beside its code, as src/thawing.tests is beside src/thawing.stet. They get their
households from samples.tests and worlds.tests, read printouts with printouts.tests, and run the whole
command with the helpers at the top of main.tests.
