# Notes

## Rules that must always hold
1. Nobody is served what they can't eat, even through leftovers, whether the label is on an
   ingredient, on what the dinner leaves or on what it uses up.
2. Food is used only after it's bought or cooked, and before its entered keeping time ends. That goes
   for opened food too, whether it was opened before the week or during it.
3. Pantry stock plus whole packages bought equals the amounts used plus what's left. Leftovers that
   are cooked during the week count as stock too.
4. If we buy what's on the list, every dinner has all of its ingredients for everyone who's home.
5. No dinner takes longer than we have that evening.
6. Frozen food is never needed before it can have thawed, and we're told when to take it out.
7. A typing mistake is reported. It never quietly drops an allergy or a date, and nor does a `#` that
   touches a name.
8. A sealed package isn't counted as spoiled because another was opened.
9. Part of a can is never taken for a sealed one where that would let us eat it too late.
10. Choosing what to thaw never leaves a dinner short, or makes us buy or lose more of that food for
    the same dinners. Thawed food that isn't eaten this week counts as lost, even if it's carried over.
11. What `--next` prints is accepted next week. What it carries plus what it throws out is what was
    left, to a millionth of a unit.
12. Carrying food over never changes its last day, sealed or once opened, or who can eat it.
13. What we've eaten lately never costs a request, leaves an evening open or causes a repeat.
14. A `uses up:` line never changes which dinners we have or what we buy.
15. Using something up never leaves another dinner short.
16. A spoiled package is never described just like a good one that we're told to add or thaw.
17. The same files give the same plan and the same next week, in whatever order they're named.

## Other rules
These are the ones that neither SPEC.md nor README.md gives.

### Choosing dinners
- Waste is counted in packages, as there are no prices, and what keeps past the week counts for less.
  A shorter shopping list and a dinner made from this week's leftovers each count a little in a
  menu's favor. Leftovers from the pantry count only for the waste that eating them saves.
- Each cooking of a recipe that we last ate in the 7 days before the week counts as half a package
  wasted, and in the 7 days before those as a quarter. Reheating counts nothing, so under `eaten`,
  "Leftover Chili" is accepted and ignored. A line that's there twice counts once.
- A request overrides `skip:`, and leaves its evening open if it can't be met. Where the search isn't
  exact, each request that it missed gets a limited search of its own, earliest first.
- If several recipes leave the same food, it's taken to hold what any of them holds, even when it
  comes from the pantry or the store. A leftover's label is given as the reason against a recipe only
  if there's no other. Unnamed guests eat anything.
- When a recipe is scaled, a whole count such as "3 eggs" is rounded up, under `leaves:` too.

### Keeping times
- The last day of a keeping time counts as good, and so does a "use by" date. What's bought or cooked
  on Sunday and keeps 2 days may be eaten on Tuesday. Where several times apply, the first to end
  counts. A month is 30 days, and a year 365.
- Shopping comes before that day's dinner. Leftovers can be used from the day after they're cooked.
- A sealed package is opened by the first dinner that takes from it, and then keeps as if its line
  said so, throughout the printout. A lone "use by" date stands in for `keeps:` only until then.
  Opened food was bought by the day it was opened, so `keeps:` or `keeps frozen:` counts from then at
  the latest.
- `keeps:` never applies to food from the freezer, so with no `keeps frozen:` or "use by" date it
  doesn't spoil there. Both of those still apply once it's thawed. It's used on the evening that it's
  ready, and keeps longer only with `keeps thawed:`. `keeps opened:` starts again that evening.
- Pantry food that says "thawed" is open, and is used like fresh food, also in choosing what to thaw.
  Its `keeps frozen:` counts from the earliest of its dates.

### Cans and other counted packages
- In the pantry, "3 cans" are three packages if the store sells a can, as "1 can" or as the weight
  that one measures, and "2 1/2 cans" are two cans and a half one. The same goes for any counted
  thing. So "3 jars" of a food that isn't sold by the jar is one package, and "3 x 1 jar" is three.
- Where a line counts the store's packages and the food has `keeps opened:` (other than forever), a
  count that isn't whole is a mistake, unless it's opened, cooked, thawed or frozen. Otherwise it's
  accepted, and only the word "can" makes the part count as opened.
- Each of "3 cans" is used up by itself, so two can go into Monday's soup, as "2 x 1 can", though
  Wednesday takes from the third. "Opened for" names the first dinner to take from that very can, and
  one warning for several cans goes by the open one. Where opening a can changes no last day, `--next`
  leaves the line as it was written until a dinner opens one, and only that one gains "opened".

### What's used, bought and thawed
- What spoils first is used first, then the freezer, and then the store. Of packages that spoil
  together, the smallest is opened first. Fresh packages are opened in another order only if an evening
  would otherwise go without.
- Food at home is kept back for an evening that no trip can supply, but only as much as it needs, and
  never just to spoil less if the usual order of thawing feeds every evening without that. A "Keep"
  reminder names what a dinner would have used but has to leave for a later one, unless that dinner
  gets all of the food from the store.
- Food is bought on the latest trip that will do, and frozen at home only if it wouldn't keep. A
  package is frozen and thawed whole, and the week's leftovers are never frozen. Thawing is counted
  from dinnertime to dinnertime, and starts no earlier than the week or its first trip.
- In choosing what to thaw, what "spoils" is what's thawed and not eaten this week, even from the
  store, and what stays frozen with a last day within the week. That and the fresh food that expires
  within the week are lost, for rule 10. Of equally good choices, the one that follows the usual order
  longest wins. Packages that have already expired don't count toward the limit of five. A long search
  compares its later menus by the usual order, but the choice is always made for the printed one.

### Using up
- Each package that `--next` would throw out, sealed or open, goes into the last dinner that lists its
  food while it's at home and still good, provided no later dinner takes from it. It then counts as
  used in TOTALS, and is no longer left over, warned against or thrown out. Nothing else in the
  printout changes, except the marks of look-alikes. Reheating uses up nothing, and what stays frozen
  and the week's own leftovers are left alone.
- A dinner is passed over if someone who can't eat the food is at it, or at one that its leftovers
  reach. Next week's pantry wouldn't say what was added, so leftovers that last until then are taken
  to reach everyone, even a guest who isn't coming, unless they can't eat those leftovers anyway.
- What to thaw is chosen, and rule 10 is judged, before anything is used up. So a small package may
  expire in the freezer, where the usual order would have thawed it and a large one, and a soup would
  have finished both.
- `uses up:` can be on several lines, and a food that it names twice counts once. It can't name an
  allergen or a dish's spare servings.

### The printout
- The cook is warned off spoiled food on the first evening that has that food among its ingredients.
- A spoiled package and a good one are look-alikes if they have the same food and source. A good one
  is any that we're told to add or thaw, on whichever day, unless both are thawed for the same dinner.
  Their "Don't use" and "add the rest" lines end their brackets with the first mark that applies:
  1. "thawed for Friday" or "opened for Monday", if the first dinner that has it as an ingredient
     thaws or opens it.
  2. "never frozen", if it wasn't and the other was. A sealed package skips this one if a look-alike
     is open and wasn't frozen either.
  3. "unopened", if it's sealed.

  So two that were opened before the week and have the same dates can read alike, but both are still
  good on the day that we're told to use one.
- Amounts are rounded to two places unless a kitchen fraction is exact, though the sums behind them
  aren't. What would round to nothing is "a trace". But if converting units leaves under a millionth
  of a unit in a package that dinners have used up, it counts as finished.
- "Left over" lists what spoils by the end of next week, and `--details` has the rest.

### Next week's pantry
- `--next` exits with the same codes as the plan, and can't be used with `--details`.
- Its amounts aren't rounded. A simple fraction has a denominator of up to 100, and any other amount
  is the shortest decimal that reads back the same. What keeps forever comes last among its food's
  packages, and a new line starts after 10,000 packages.
- A line is in the unit of TOTALS unless that would break rule 11 or 12, as "1/2 can" would for a
  sealed 8 oz. It then takes the first unit from `measures:` that reads back the same. Likewise it
  says "1 head of lettuce" if "1 head lettuce" would be another food.

### Reading the files
- Files are read in order of their names, without folders, and then of their contents. Both are
  compared by their characters' Unicode numbers, so "Z" comes before "a", and "r10" before "r2".
- The first mistake stops the run. Naming a file twice is a mistake too.
- Servings in the pantry need a "cooked" date and a recipe with `reheats:`, and can't be frozen or
  thawed. If Chili is also a food that's measured in servings, "4 servings Chili" is the food. The
  recipe's are then "4 spare servings Chili", and `--next` writes them so.
- So that nothing overflows, an evening has at most 1,000 diners, an amount is at most a million of
  its food's unit, a pantry line has at most 10,000 packages, and a week starts before the year 9999.
  A larger count of open packages that aren't frozen is taken as one, since a dinner can leave it.
  "20000 cans" is also accepted where opening one changes no last day.
