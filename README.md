# Weeknight dinners and shopping

`dinners` picks a week of dinners to suit each evening's time and company. It favors dinners that
share perishables, use up what's open and turn leftovers into later meals. It prints the menu, a
shopping list by aisle, reminders to freeze and thaw, and what will be left over.

    stet build -o tmp/dinners
    tmp/dinners example/*.txt
    tmp/dinners --details example/*.txt    # adds each dinner's ingredients and each food's totals

Here is part of what the first run prints:

    Tue Jan 12  Chicken Tacos (20 min)
                  for Ana, Ben, Maya and Theo
                  uses cilantro from Monday
                  uses sour cream from the pantry
                  uses cooked chicken from Sunday

    SHOPPING ON SUN JAN 10
    Produce
      [ ] cilantro          1 bunch    for Mon, Tue
      [ ] scallions         1 bunch    for Thu, Fri

    REMINDERS
    Sun Jan 10  Freeze salmon (2 x 12 oz) for Friday
                Save cooked chicken (1 1/2 lb) for Tuesday and Wednesday
    Thu Jan 14  Thaw salmon (2 x 12 oz, bought Sun Jan 10) for Friday

It changes no files. It exits with 1 if no dinner fits some evening (the menu says why), with 2 for a
mistake in the input, and with 3 if output was lost.

The same files always give the same plan and the same next week, in whatever order you name them.
They're read in order of their names, without folders, and files of the same name go by their
contents. So renaming a file can change the plan.

## From one week to the next
`--next` prints next week's pantry and your recent dinners in place of the plan, as if you'd followed
it. It exits with the same codes, and can't be used with `--details`. Keep `pantry` and `eaten` in one
file that has nothing else, as in the example, since what's printed replaces all of both.

    cp -R example home
    tmp/dinners home/*.txt                      # the week of January 10

    tmp/dinners --next home/*.txt > next.tmp    # at the end of that week, before any edits
    [ $? -le 1 ] && mv next.tmp home/pantry.txt

    # In home/week.txt, write "starts: 2027-01-17" and the new evenings.
    tmp/dinners home/*.txt                      # the week of January 17

Don't print straight to home/pantry.txt, which the shell would empty before it's read, or to another
home/*.txt, which would count the pantry twice. If you strayed from the plan, correct the new file.

    pantry
      # throw out 2 oz spinach
      1/2 can black beans, opened 2027-01-15
      2 x 1 can black beans
      4 servings Chili, cooked 2027-01-16

    eaten
      2027-01-16: Chili

Amounts aren't rounded, and are in the unit of TOTALS unless that would mean something else: a sealed
8 oz isn't written as "1/2 can". What's too old for next week is only in a `# throw out` comment.

`eaten` has the dinners cooked in the last 14 days. Cooking one again counts as half a package wasted,
or a quarter if it was last eaten over 7 days before the week starts. That never costs a request,
leaves an evening open or causes a repeat. Reheating counts nothing.

## Writing your own files
Start from a copy of [example/](example). A section is a heading with indented lines below it.
Sections can be in any file and any order, and case doesn't matter.

A line that starts with `#` is a comment. After other text, `#` starts one only with a space or tab
before it, and a space, a tab or the line's end after it. Otherwise it's a mistake, as in "red #40".
**"red # 40" still starts a comment,** which hides the rest of its line, so write "red 40".

    allergens
      dairy, peanuts

    food ground beef
      aisle: Meat
      sold: 1 lb                    # a line for each size, or none if you never buy it
      sold: 3 lb, frozen
      keeps: 2 days                 # required: days, weeks, months, years or forever
      thaws: 1 day                  # without this line, a food is never frozen
      keeps frozen: 4 months
      keeps thawed: 1 day

    food cheddar
      aisle: Dairy
      sold: 8 oz
      measures: 1 cup = 4 oz        # weights already convert to weights, and volumes to volumes
      contains: dairy               # allergens or other foods
      keeps: 2 months
      keeps opened: 3 weeks

    food taco meat
      keeps: 3 days

    recipe Beef Bake
      takes: 1 hour 15 minutes
      serves: 6
      2 1/2 lb ground beef
      1 cup cheddar
      leaves: 1 lb taco meat        # set aside for a later recipe
      uses up: cheddar              # takes the rest of these foods, if it would be thrown out
      batch: whole                  # cooked in whole batches, and not scaled to the company
      keeps: 3 days                 # with these two lines, spare servings
      reheats: 10 minutes           # can be a dinner of their own

    person Ana
    guest Grandma                   # a guest isn't part of "everyone"
      avoids: dairy                 # allergens or foods

    pantry                          # a line is one package, which is sealed unless it says opened
      2 x 1 lb ground beef, frozen, bought 2026-12-20
      4 oz cheddar, opened 2027-01-06, use by 2027-02-01
      8 oz taco meat, cooked 2027-01-09
      1/2 lb ground beef, thawed 2027-01-09
      2 servings Beef Bake, cooked 2027-01-09

    eaten                           # dinners cooked before the week starts
      2027-01-09: Beef Bake

    week
      starts: 2027-01-10
      shopping: Sunday, Thursday    # weekdays, dates or none
      Sunday: 2 hours, everyone, 2 guests
      Monday: out                   # the same as leaving the day out
      Tuesday: 20 minutes, Ana
      Sunday dinner: Beef Bake      # asks for a recipe, and "skip: NAME" rules one out

A sealed package with only a "use by" date is good through that date. Once a dinner opens it,
`keeps:` and `keeps opened:` count from that day too. `keeps:` never applies to food from the
freezer.

"Thawed" gives the evening that the food was ready, and is the only date that it needs. It's open, and
is used like fresh food. `keeps thawed:` and `keeps opened:` count from that evening, and "use by" and
`keeps frozen:` still apply.

Servings need a "cooked" date and a recipe with `reheats:`, and can't be frozen or thawed. If a food
has the recipe's name and is measured in servings too, write "2 spare servings" for the recipe's.

An "opened" date is for every package on its line, so give the open can a line of its own:

    pantry
      2 cans black beans
      1/2 can black beans, opened 2027-01-09

- `sold: 4 cans` is one package, which is opened all at once. Write cans that are sealed apart as
  `sold: 1 can`.
- Where a line counts the store's packages and the food has `keeps opened:`, a count that isn't
  whole is a mistake without an "opened" or "cooked" date, unless it's frozen.
- Any other part of a can that isn't frozen counts as opened on the week's first day, so give the
  real date if it was sooner.
- **A weight or a volume, such as "4 oz cheddar", counts as sealed unless you say "opened".** So
  does any other count, such as "2 1/2 slices" of a food that's sold by the loaf.

A dinner holds its ingredients, whatever is on the `contains:` lines of the foods that it leaves, and
whatever those things hold in turn. So do its spare servings and its other leftovers. Avoiding a
leftover by name doesn't rule out the dinner that leaves it.

**The program only knows the labels and keeping times that you enter.** Peanut butter has peanuts in
it only if it says `contains: peanuts`. [NOTES.md](NOTES.md) has the finer rules.

## Requests that need leftovers
Requests come ahead of variety, so earlier dinners are chosen, and repeated if need be, to leave
enough for one. **This is exact if it's the week's only request, it takes one leftover food, and the
store can supply all else that it and those dinners take,** however many recipes you have. Otherwise
the search is limited, and can miss a way to meet a request.

## Using up the rest
A recipe can say `uses up: cilantro, spinach`, on one line or several. They needn't be among its
ingredients, and nothing is bought for them: dinners and shopping are chosen without these lines.

    Wed Jan 13  Soup (20 min)
                  for Ana and Ben
                  add the rest of the cilantro (1/2 bunch, bought Sun Jan 10)

Each package that `--next` would throw out, sealed or open, goes into the last dinner that lists its
food while it's at home and still good, provided no later dinner takes from it. It then counts as
used in TOTALS, and is no longer left over, warned against or thrown out. The rest of the printout is
the same, except for the words that tell look-alikes apart. Reheating uses up nothing, and what stays
frozen and the week's own leftovers are left alone.

**A dinner is passed over if someone who can't eat the food would be served it,** that evening or
through leftovers. Leftovers that last into next week could reach any person or guest in your files.

## Packages that read alike
A "Don't use" reminder can have the same food and source as an "add the rest" line or a "Thaw"
reminder for a good package. Those "Don't use" and "add the rest" lines then end their brackets with
the first of these that applies:
- "thawed for Friday" or "opened for Monday", if the first dinner that has it as an ingredient thaws
  or opens it.
- "never frozen", if it wasn't and the other was.
- "unopened", if it's sealed.

## What gets thawed
Fresh food at home is used first, then the freezer, and then the store. The usual order of thawing is
what expires first, and then what's smallest. The plan thaws other packages if that leaves less of
the food to spoil over the week, without buying or losing more of it. What's thawed and not eaten this
week counts as lost, even if it's carried over, so the plan may throw out a little in order to carry
over less. What stays frozen with a last day within the week counts as lost too.

**This is exact with up to five frozen packages of a food. With more, the usual order is kept,** so
the plan is no better and no worse than that. Packages that have already expired aren't counted.
To stay quick, a long search compares its later menus by the usual order, but the choice is always
made in full for the menu that's printed.

## How sure is it?
### Checked on every run
The search isn't proved, so each plan has to pass an audit before it's printed. It's proved that a
plan which passes keeps these rules, for the amounts, dates and labels as they were read:
- No dinner takes longer than its evening allows, or holds anything that someone at home avoids,
  through any chain of labels and leftovers. That includes the labels on what it leaves.
- Its pantry and keeping times are the ones that you entered, and it buys only whole packages that
  the store sells, on your trips.
- Each dinner gets exactly its ingredients, scaled to its company, and the week's leftovers are
  exactly what its dinners leave. This is checked after using up, so that leaves no dinner short.
- The rest of a package goes only into a dinner that lists its food. Nobody who can't eat that food
  is at that dinner or at one that its leftovers reach. If they last into next week, everyone who
  can't eat the food already can't eat them.

That the search's plan always passes is only tested. If one didn't, the command would crash and
print no plan.

`--next` reads each pantry line back as next week will, and prints it only if it's accepted and gives
the same food with the same dates. If no pantry could hold what's left, as with over a million units
of a food, it prints nothing and exits with 2.

### Proved
These rules hold for the amounts, dates and labels as they were read. The proofs stop short of the
page: the wording, amounts and dates that are printed, also by `--next`, are only tested.
- **Keeping times.** Nothing is taken from a package or a leftover before it's bought or cooked,
  before it can have thawed, or after any of its keeping times ends, including those that start when
  a dinner opens it or from a "thawed" date. Until it's opened, a package with only a "use by" date
  has that as its last day. Telling which pantry packages are open, and splitting a line such as
  "2 cans" into its packages, are only tested.
- **Totals.** For each food, pantry stock plus whole packages bought plus leftovers cooked equals
  what's used plus what's left, and each of those five is the sum that its name says.
- **Using up.** A dinner never takes the rest of what's still frozen, of the week's own leftovers or
  of what would last into next week. Taking the rest of a package doesn't change how it was bought,
  or what dinners take from it as ingredients. Which dinner gets it is partly proved: given the
  dinners that list the food and can safely take it, all of the rest goes into the last one at which
  it's at home and good, provided no later dinner takes from it. Finding those dinners is only
  tested. So is the choice where a pantry line counts packages, as "3 cans" and "1/2 bunch" do.
- **Scaling.** A dinner's share of an ingredient is never short for its company, beyond rounding to
  under a millionth of a unit. If one recipe leaves just what a scaled one takes, written the same
  way, and both serve as many, the leftovers are enough for the same company. Telling which amounts
  are whole counts, which are rounded up, is only tested.
- **Diets.** The audit calls a dinner unsafe only if something that a diner avoids reaches it through
  labels or leftovers. It calls a food unsafe to add only for the reasons above. That the search
  passes over no safe dinner is only tested.
- **Shopping.** Every trip has a list. Its items have the plan's number of each package, with fresh
  and frozen apart. Sorting them into aisles is only tested.
- **The freezer.** What's frozen at home gets a reminder for the day it's bought. Frozen food that's
  used gets one to thaw it, on a day that leaves it ready and within `keeps thawed:` at each of its
  dinners. None of these reminders is left out of the printout.
- **Choosing what to thaw.** Compared with the usual order, the choice leaves no dinner short, and
  buys and loses no more of the food, beyond rounding to under a millionth of a unit. "Lost" here is
  what expires this week plus what's thawed and not eaten, even if that lasts into next week, and
  before anything is used up. **So `--next` can still throw out more than with the usual order.**
  That the choice spoils the least is only tested.
- **Other reminders.** Once a package or a leftover has spoiled, it gets a warning by the first
  evening that has its food as an ingredient, unless dinners left under a millionth of a unit of it.
  Good food never gets one. Leftovers that a later dinner uses get a reminder to save them. Finding
  those evenings, and that these reminders are printed, are only tested. So are the "Keep" reminders.
- **Carrying over.** For each food, what's carried plus what's thrown out is what was left, apart
  from any package in which dinners left under a millionth of a unit. Food is thrown out if it's no
  good on next week's first day, and not otherwise. The dates worked out for a package leave it good
  on the same days, whenever it's opened or thawed. That its line gets those dates is only tested,
  and so is separating "3 cans" once a dinner has opened one.
- **Reading.** No name on an `avoids:` or `contains:` line is dropped, and nor is a person who's
  named for an evening, or a recipe's ingredient or `leaves:` line. Pantry food is refused without a
  date if it has a `keeps:` time, or when frozen a `keeps frozen:` time. Cutting off comments,
  splitting the files into sections, matching names, and putting the sections together are only
  tested.

### Only tested
This covers reading numbers and dates, converting units, the rest of the printed text, requests and
`skip:`, `eaten`, the order of the files, and how good the menu is.
- A model cook follows the printouts of generated households, package by package. They have two
  diets, opened, dated and frozen food, trips before the week, requests and fractional amounts, all
  in ounces. The cook also objects if an evening is left open that a recipe plainly fits.
- Generated weeks are planned with and without `uses up:` lines. The dinners, the shopping and the
  rest of the printout are the same, and what's added is what a slow model of the rule adds.
- In generated weeks whose fresh, open and frozen packages share their dates, nothing that's added or
  thawed reads like a package that has spoiled by then.
- Generated pantries are carried over twice, with mixed dates and units that don't convert exactly.
  Each file is accepted, adds up to a millionth of a unit, and changes no last day, sealed or opened.
- Generated sealed cans are followed one by one, whether they're written as "2 cans", "2 1/2 cans",
  "2 x 1 can" or a line each, and sold by the can or by weight. Opening one ages no other.
- In generated pantry lines, part of a can is either refused or counted as open.
- With four generated packages and no trip, a dinner is refused only if no order of opening them
  would do, and a cook who follows the reminders never runs short. With many different packages of
  one food, not every order is tried.
- With up to five generated frozen packages, a fresh one and a store that sells one size, what's
  thawed is the best of every way of thawing, and a tie keeps the usual order.
- Where dinners take whole packages of one size, none is bought that the pantry could have spared.
- Counting a food in another unit changes only the numbers in a generated week's printout.
- In a sample file, each character is dropped, doubled, swapped and mistyped, and that's either
  reported or loses no allergy or date. The same goes for a `#` that touches a word. A slip that
  makes another valid name, number, date or comment can't be noticed.
- In small generated households the search matches trying every menu. In others, even of the
  example's size, it may miss the best menu, a way to fill every evening, or a way to meet a request
  that's outside the limit above. So "NO DINNER FITS" can be wrong.
- In generated weeks with one request for a leftover, it's refused only if no choice of earlier
  dinners would do. Those weeks have sealed, open and frozen packages of that food, and recipes that
  take it as well as leave it.
- A hundred recipes take about half a second, and a thousand about two. Thousands of pantry packages
  of one food are slower: 10,000 took 20 seconds with eight recipes. A food that has five different
  frozen packages and is in many recipes adds about a second. With `eaten`, a week that has a repeat
  or an open evening is searched twice. So is a week with a request that the first search misses.
- Two kinds of week are much slower. With no trip, 29 recipes that share seven packages took over 20
  seconds. And a request can be slow to settle if many recipes both take and leave its food: ten such
  recipes took up to 6 seconds, and a few dozen can take far longer.
