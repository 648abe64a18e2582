# Reviews
Bugs 1, 3 and 4 and gaps 1, 2 and 15 have since been mended. The owner made rules of bug 2 and of gaps
10 and 11, and left the other findings as they are.

## 2027-01-08, of commit 82e2efe
I ran 2,500 generated households for three weeks each, feeding `--next` back in, with and without
their `uses up:` lines. None crashed, every carried pantry was accepted, and those lines changed no
dinner, purchase or carried package. By hand I tried requests that need leftovers, close choices of
what to thaw, bad dates, CRLF, UTF-16, odd characters, a file named twice or through a link, a full
disk, and the gaps below. Large inputs took seconds, except for 10,000 cans in eight recipes for
1,000 diners, which took 38.

### Bugs
**1. A request that can be met is refused for "not enough" of a leftover.** Use example/, with this
as week.txt:

    week
      starts: 2027-01-10
      shopping: Sunday
      Sunday: 1 hour, everyone
      Monday: 1 hour, everyone
      Tuesday: 1 hour, everyone
      Wednesday: 1 hour, everyone, 5 guests
      Thursday: 1 hour, everyone
      Friday: 1 hour, everyone
      Saturday: 1 hour, everyone
      Wednesday dinner: Fried Rice

- Right: Black Bean Bowls from Sunday to Tuesday, Fried Rice on Wednesday, and exit 0. NOTES.md puts
  requests and filled evenings ahead of repeats. The program prints that menu if the three Bowls are
  requested too, and finds one like it unasked if the party and its request are on Thursday.
- Seen: Wednesday has "NO DINNER FITS" and "not enough usable cooked rice: Fried Rice", with exit 1.
  So does a party on Friday.
- README.md allowed for a miss only in a large household. The example has 12 recipes, and I saw the
  same with 8. With 200, a request that needed a recipe cooked just twice was refused too.

**2. The choice of what to thaw throws out beef where the usual order throws out none.**

    food beef
      keeps: 2 days
      thaws: 1 day
      keeps thawed: 2 days
    pantry
      2 x 8 oz beef, frozen
      20 oz beef, frozen
    recipe Burgers
      takes: 20 min
      serves: 1
      16 oz beef
    recipe Tacos
      takes: 20 min
      serves: 1
      8 oz beef
    person Ana
    week
      starts: 2027-01-10
      shopping: none
      Monday: 1 hour, Ana
      Monday dinner: Burgers
      Saturday: 1 hour, Ana
      Saturday dinner: Tacos

- Right: thaw 2 x 8 oz for Monday and 20 oz for Saturday. Nothing is thrown out, and `--next` carries
  12 oz that's good through Monday the 18th. That's the usual order, as adding
  `3 x 5 lb beef, frozen` shows. Rule 10 says that the choice never throws out more, and README.md
  called it proved that it "throws out no more this week".
- Seen: it thaws 20 oz for Monday and 8 oz for Saturday, and `--next` has `# throw out 4 oz beef`.
- The owner did ask that the 12 oz count as *spoiling*. If they should count as *thrown out* too,
  though `--next` carries them, then it's rule 10's wording that has to change.

### For the owner to decide
Each of these follows README.md, NOTES.md or a ticket, and each could hurt. I saw them all.
1. **A `#` in a name silently drops the allergies after it.** With `peanuts, red #40` under
   `allergens`, Maya's `avoids: red #40, peanuts` is accepted, and she's served peanuts.
2. **One description can be both added and warned against.** Beef is sold by the pound, keeps 2 days
   and can be frozen. Monday and Friday each take 1/2 lb, and Friday's recipe uses it up. Friday has
   "add the rest of the beef (1/2 lb, bought Sun Jan 10)" and "Don't use the old beef (1/2 lb, bought
   Sun Jan 10)". The first means the thawed package, but doesn't say so.
3. **"Add the rest" comes with no warning about a spoiled package.** With 4 oz of spinach from
   January 2 and 4 oz from January 9, the soup takes the newer. Only LEFT OVER mentions the old one.
4. **Half a jar can count as sealed.** Salsa has `sold: 16 oz`, `measures: 1 jar = 12 oz`,
   `keeps: 1 year` and `keeps opened: 5 days`. `1/2 jar salsa, bought 2026-10-01` is served on
   January 16.
5. **Avoiding a leftover doesn't avoid its dinner.** Ben `avoids: pulled pork`, and is served the
   roast that `leaves: 1 lb pulled pork`.
6. **"t" and "T" are one unit.** With `measures: 1 t = 1 tsp`, a recipe's `4 T oil` and `1 t oil` count
   as 5 tsp and print as "5 Ts". With 2 tbsp at home, no oil is bought.
7. **Sealed cans go into the soup.** With `sold: 4 cans` and `keeps opened: 3 days`, `6 cans beans` is
   one package. A soup that takes one can is told to add the other five, or else they're thrown out.
8. **A sixth frozen package turns off the choice of what to thaw.** With an older 5 lb and
   `5 x 1 lb`, a dinner of 1 lb thaws the 5 lb and throws out 4. With `4 x 1 lb`, none is lost.
9. **A copy of the pantry file counts twice,** with no warning, which can keep food off the list.
10. **Open question 1 in NOTES.md:** a bunch of cilantro is thrown out, and not put in Friday's chili,
    because a guest who isn't coming avoids it.
11. **Open question 2:** the freezer has `12 oz` with a "use by" date, `2 x 4 oz` and `2 oz`. Monday's
    soup takes 8 oz and uses up the rest, and Thursday takes 10 oz. The plan loses 2 oz, where the
    usual order loses nothing.

## 2027-01-08, second review, of commit c306931
I looked where the first review didn't: the order of the files, scaled leftovers, weeks with no trip,
pantries built from a known answer, odd units and names that start with a digit, and `--next` piped
back into the program. The example gave the same plan when moved to each of 430 starting days, and ran
for 104 weeks in a row with no open evening. All 120 pantries that held just seven dinners filled the
week. I saw no crash. The numbers go on from those above.

### Bugs
**3. The same files in another order give another plan, so `--next` records the wrong week.**

    # home.txt
    food beef
      keeps: 3 days
    food pork
      keeps: 3 days
    pantry
      1 lb beef, use by 2027-01-20
      1 lb pork, use by 2027-01-20
    person Ana
    week
      starts: 2027-01-10
      shopping: none
      Monday: 1 hour, Ana

    # a.txt
    recipe Burgers
      takes: 20 min
      serves: 1
      1 lb beef

    # b.txt
    recipe Chops
      takes: 20 min
      serves: 1
      1 lb pork

- Right: `dinners home.txt a.txt b.txt` and `dinners --next home.txt b.txt a.txt` agree on the dinner.
  README.md says that "the same files always give the same plan", that sections can be "in any file and
  any order", and that `--next` is as if you'd followed the plan.
- Seen: the plan has Chops. `--next` says that Burgers were eaten, carries the pork that's gone and
  loses the beef that's there, with no warning.
- With the example's recipes as two files of six, their order swaps Friday's and Saturday's dinners.
  It changed `--next` in 69 of the 104 weeks. Always writing `home/*.txt` avoids this.

**4. A counted leftover is rounded up for the dinner that takes it, but not for the one that leaves it.**

    food eggs
      keeps: 3 weeks
    food egg whites
      keeps: 3 days
    pantry
      12 eggs, bought 2027-01-09
    recipe Carbonara
      takes: 20 min
      serves: 4
      3 eggs
      leaves: 3 egg whites
    recipe Omelet
      takes: 20 min
      serves: 4
      3 egg whites
    person Ana
    person Ben
    week
      starts: 2027-01-10
      shopping: none
      Monday: 1 hour, everyone
      Tuesday: 1 hour, everyone
      Tuesday dinner: Omelet

- Right: Carbonara takes 2 eggs and leaves 2 whites, the Omelet takes both, and exit 0. NOTES.md says
  "When a recipe is scaled, a whole count such as "3 eggs" is rounded up". One recipe leaves just what
  the other takes, for the same people, and with four diners it's planned.
- Seen: 2 eggs leave 1 1/2 whites, which are thrown out. Tuesday has "NO DINNER FITS" and "not enough
  usable egg whites", with exit 1. Without the request, Carbonara is served twice.

**5. A week of eating from a small freezer takes 20 seconds.** This script prints the input:

    printf 'food beef\n keeps: 2 days\n thaws: 1 day\nperson Ana\npantry\n'
    printf ' %s oz beef, frozen\n' 10 13 14 22 42
    printf ' %s oz beef, use by 2027-01-20\n' 34 37
    for n in $(seq 12 40); do printf "recipe R$n\n takes: 20 min\n serves: 4\n $n oz beef\n"; done
    printf 'week\n starts: 2027-01-10\n shopping: none\n'
    printf ' %sday: 1 hour, Ana, 4 guests\n' Sun Mon Tues Wednes Thurs Fri Satur

- Right: a second or two, for 29 recipes and seven packages. README.md gives half a second for a
  hundred recipes, and one more for five frozen packages. With beef for sale on two trips, it takes 0.5.
- Seen: 21 to 25 seconds, and 19 with a sixth frozen package. The slowest such household that I found
  took 37, so this is the least of the three.

### For the owner to decide
I saw each of these too.

12. **Next week counts on leftovers that nobody was told to save.** Saturday's roast
    `leaves: 4 cups stock`, which keeps 2 weeks. The stock is nowhere in the plain printout: it gets no
    "Save" and isn't under LEFT OVER. `--next` carries it, and none is bought for the next day's soup.
13. **A recipe that takes and leaves the same food renews it without end.** Cooked rice keeps 2 days,
    and a recipe's only ingredient and its `leaves:` are both `2 cups cooked rice`. Rice from January 8
    is served on the 10th, 12th, 14th and 16th, and carried as "cooked 2027-01-16".
14. **Fresh food in the pantry is never frozen.** `1 lb beef, bought 2027-01-10` keeps 2 days, and
    Friday takes 1 lb. On that same January 10 the plan buys and freezes another, and lets the first spoil.
15. **"Thaw" and "Don't use" can describe two packages alike,** as in gap 2. Of two pounds bought on
    January 3, one was frozen. Both reminders say "beef (1 lb, pantry, from Sun Jan 3)".
16. **Sealed cartons are opened only to be thrown out.** Broth is sold by 32 oz and keeps 3 days open.
    The pantry has 32 oz that's good until October and 8 oz until November. Monday takes 8 oz and
    Saturday 32. The plan opens the large one on Monday, throws out 24 oz and buys another. With only
    the 8 oz at home and one dinner of 32, it opens that as well as a new carton, and throws out 8 oz.
17. **A second night of leftovers counts as a repeat.** With the example's recipes,
    `4 servings Chili, cooked 2027-01-09`, and two diners on Sunday and Monday, the plan throws out two
    servings and buys three foods for a frittata.
18. **A skipped recipe still rules out others.** Add to the example a peanut dish that leaves cooked
    rice, and `skip:` it. Fried Rice is refused with "Maya can't eat the cooked rice", though the pantry
    has none, and nothing names the dish that's to blame.
19. **Twelve frozen packages can give a wrong "not enough".** With 10, 13, 17, 18, 22, 22, 25, 26, 27,
    28, 29 and 35 oz, no trip and no `keeps thawed:`, ask for 86, 52, 36, 57, 13 and 28 oz from Monday
    on. Friday is refused, though they divide exactly. None of 1,400 smaller freezers was.
20. **"Tube" and "tub" are one unit,** like the spoons of gap 6. With `sold: 1 tub`, a recipe's
    `1 tube pesto` is accepted and takes the whole tub.
