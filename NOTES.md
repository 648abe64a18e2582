# Notes

## Rules that must always hold
1. Nobody is served what they can't eat, even through leftovers, whether the label is on an
   ingredient, on what the dinner leaves or on what it uses up.
2. Food is used only after it's bought or cooked, and before its entered keeping time ends. That goes
   for opened food too, whether it was opened before the week or during it.
3. Pantry stock plus whole packages bought equals the amounts used plus what's left. Leftovers that
   are cooked during the week count as stock too.
4. If we buy what's on the list, every dinner has all of its ingredients for everyone who's home.
5. No dinner takes longer than we have that evening.
6. Frozen food is never needed before it can have thawed, and we're told when to take it out.
7. A typing mistake is reported. It never quietly drops an allergy or a date, and nor does a `#` that
   touches a name.
8. A sealed package isn't counted as spoiled because another was opened.
9. Part of a can is never taken for a sealed one where that would let us eat it too late.
10. Choosing what to thaw never leaves a dinner short, or makes us buy or lose more of that food for
    the same dinners. Thawed food that isn't eaten this week counts as lost, even if it's carried over.
11. What `--next` prints is accepted next week. What it carries plus what it throws out is what was
    left, to a millionth of a unit.
12. Carrying food over never changes its last day, sealed or once opened, or who can eat it.
13. What we've eaten lately never costs a request, leaves an evening open or causes a repeat.
14. A `uses up:` line never changes which dinners we have or what we buy.
15. Using something up never leaves another dinner short.
16. A spoiled package is never described just like a good one that we're told to add or thaw.
17. The same files give the same plan and the same next week, in whatever order they're named.

## Other rules
- A menu is judged first by the requests that it meets, then by the evenings that it fills, then by
  how seldom it repeats a recipe, and then by its waste. So a recipe is repeated only for lack of
  another.
- Waste is counted in packages, as there are no prices, and what keeps past the week counts for less.
  A shorter shopping list and a dinner made from this week's leftovers each count a little in a
  menu's favor. Leftovers from the pantry count only for the waste that eating them saves.
- Each cooking of a recipe that we last ate in the 7 days before the week counts as half a package
  wasted, and in the 7 days before those as a quarter.
- Under `eaten`, "Leftover Chili" is accepted and ignored, and a line that's there twice counts once.
- If no dinner fits an evening, no rule is bent. The other evenings are planned, that one is left
  open with the reasons, and the command exits with 1.
- A request is met whenever earlier dinners could leave enough for it. That's exact within the limit
  that README.md gives. Beyond it, each request that was missed gets a limited search, earliest first.
- A request that can't be met leaves its evening open. A request overrides `skip:`.
- If several recipes leave the same food, it's taken to hold what any of them holds, even when it
  comes from the pantry or the store. Unnamed guests eat anything.
- A leftover's label is given as the reason against a recipe only if there's no other.
- Shopping comes before that day's dinner. Leftovers can be used from the day after they're cooked.
- A weekday after `shopping:` is within the week. A trip before the week starts is given by its date.
- What spoils first is used first, then the freezer, and then the store, unless what's at home is
  needed for an evening that no trip can supply. Only as much as that evening needs is kept back.
- Of packages that spoil together, the smallest is opened first. Fresh packages are opened in
  another order only if an evening would otherwise go without.
- In choosing what to thaw, thawed food from the store counts as spoiling too. Fresh food that
  expires within the week doesn't, but it counts as lost for rule 10. Of equally good choices,
  the one that follows the usual order longest wins.
- Food at home isn't kept back for an evening with no trip just to spoil less, if the usual order of
  thawing feeds every evening without that.
- A "Keep" reminder names food that this order would use, but that a dinner has to leave for a later
  one. There's none if the dinner gets all of that food from the store.
- Food is bought on the latest trip that will do, and frozen at home only if it wouldn't keep. A
  package is frozen and thawed whole, and the week's leftovers are never frozen.
- Thawing is counted from dinnertime to dinnertime, and starts no earlier than the week or its first
  trip. Thawed food is used on the day it's ready, and keeps longer only with `keeps thawed:`. Frozen
  food with no `keeps frozen:` or "use by" date doesn't spoil in the freezer.
- In the freezer, `keeps:` doesn't apply, and `keeps opened:` starts again when the food is thawed.
- Pantry food that says "thawed" is open, and is used like fresh food, also in choosing what to thaw.
  Its `keeps frozen:` counts from the earliest of its dates.
- The last day of a keeping time counts as good. What is bought or cooked on Sunday and keeps 2 days
  may be eaten at Tuesday's dinner, and food may be used on its "use by" date.
- Where several keeping times apply, the first to end counts. A month is 30 days, and a year 365.
- Pantry food that can spoil needs a date. With only a "use by" date, that stands in for `keeps:`,
  but not once the package is open. Opened food was bought by the day it was opened, so `keeps:` or
  `keeps frozen:` counts from then at the latest.
- A sealed pantry package is opened by the first dinner that takes from it. From then on it keeps as
  if its line said it was opened that day, and the whole printout follows that last day.
- In the pantry, "3 cans" are three packages if the store sells a can, as "1 can" or as the weight
  that one measures, and "2 1/2 cans" are then two cans and a half one. A line's "opened" date is
  for all of its packages.
- A `sold:` line is one package, so opening one can of `sold: 4 cans` ages all four. In the pantry,
  "3 jars" of a food that isn't sold by the jar is one package too, and "3 x 1 jar" is three.
- "1/2 can" with no "opened" date is accepted if its food has no `keeps opened:`, or isn't sold by the
  single can. It counts as opened on the week's first day. That goes only for the word "can": in the
  same case, "1/2 jar" and "1/2 bunch" count as sealed.
- `keeps opened: forever` is the same as no such line, so "1/2 can" then needs no "opened" date.
- When a recipe is scaled, a whole count such as "3 eggs" is rounded up, under `leaves:` too.
- Printed amounts are rounded to two places unless a kitchen fraction is exact. The sums aren't.
  What would round to nothing is "a trace". But if converting units leaves under a millionth of a
  unit in a package that dinners have used up, it counts as finished.
- "Left over" lists what spoils by the end of next week, and `--details` has the rest.
- In `--next`, a simple fraction has a denominator of up to 100. Any other amount is the shortest
  decimal that reads back the same. What keeps forever comes last among its food's packages.
- Where opening a can changes no last day, `--next` leaves "3 cans" as it was written until a dinner
  opens one. Only that one gains "opened".
- `--next` writes "1 head of lettuce" if "1 head lettuce" would be another food, and starts a new line
  after 10,000 packages. If no pantry could hold what's left, as with over a million units of a food,
  it prints nothing and exits with 2.
- If Chili is both a recipe and a food that's measured in servings, "4 servings Chili" is the food.
  The recipe's are then "4 spare servings Chili", and `--next` writes them so.
- `--next` leaves the unit of TOTALS where that unit would break rule 11 or 12, as "1/2 can" would for
  a sealed 8 oz. Such a line takes the first unit from `measures:` that reads back the same.
- A dinner doesn't use up a food if that would break rule 1 or 12: if someone who can't eat it is at
  that dinner, or at one that its leftovers reach, or could be served them next week. The package
  then goes into the last dinner that can take it, if there is one.
- Next week's pantry wouldn't say what was added. So a dinner whose leftovers last into next week
  doesn't use up a food that anyone avoids, even a guest who isn't coming, unless they can't eat
  those leftovers anyway.
- Of "3 cans" in the pantry, each is used up by itself. So two can go into Monday's soup, as
  "2 x 1 can", though Wednesday takes from the third.
- What to thaw is chosen, and rule 10 is judged, before anything is used up. So a small package may
  expire in the freezer, where the usual order would have thawed it and a large one, and a soup would
  have finished both.
- `uses up:` can't name an allergen or a dish's spare servings. A food that it names twice counts once.
- The cook is warned off spoiled food on the first evening that has that food among its ingredients.
- Of "3 cans" in the pantry, "opened for" names the first dinner to take from that very can. One
  warning for several of them goes by the open one.
- A "good" look-alike is any package that we're told to add or thaw, on whichever day, even if it's
  eaten before the other spoils. But packages that are thawed for the same dinner aren't told from
  each other, since they spoil together.
- There's no mark for an open package that no dinner opened. So two that were opened before the week
  and have the same dates can read alike, but both are good on the day that we're told to use one.
- A sealed package says "unopened" in place of "never frozen" if one of its look-alikes is open and
  wasn't frozen either, since both could then read the same.
- Files' names and contents are compared by their characters' Unicode numbers, so "Z" comes before
  "a", and "r10" before "r2".
- The first mistake in the files stops the run, and is reported with its file and line. Naming a
  file twice is a mistake too.
- So that nothing overflows, an evening has at most 1,000 diners, an amount is at most a million of
  its food's unit, a pantry line has at most 10,000 packages, and a week starts before the year 9999.
  A larger count of open packages that aren't frozen is taken as one, since a dinner can leave it.
