# Reviews

## 2027-01-08, of commit 82e2efe
I ran 2,500 generated households for three weeks each, feeding `--next` back in, with and without
their `uses up:` lines. None crashed, every carried pantry was accepted, and those lines changed no
dinner, purchase or carried package. By hand I tried requests that need leftovers, close choices of
what to thaw, bad dates, CRLF, UTF-16, odd characters, a file named twice or through a link, a full
disk, and the gaps below. Large inputs took seconds, except for 10,000 cans in eight recipes for
1,000 diners, which took 38.

### Bugs
**1. A request that can be met is refused for "not enough" of a leftover.** Use example/, with this
as week.txt:

    week
      starts: 2027-01-10
      shopping: Sunday
      Sunday: 1 hour, everyone
      Monday: 1 hour, everyone
      Tuesday: 1 hour, everyone
      Wednesday: 1 hour, everyone, 5 guests
      Thursday: 1 hour, everyone
      Friday: 1 hour, everyone
      Saturday: 1 hour, everyone
      Wednesday dinner: Fried Rice

- Right: Black Bean Bowls from Sunday to Tuesday, Fried Rice on Wednesday, and exit 0. NOTES.md puts
  requests and filled evenings ahead of repeats. The program prints that menu if the three Bowls are
  requested too, and finds one like it unasked if the party and its request are on Thursday.
- Seen: Wednesday has "NO DINNER FITS" and "not enough usable cooked rice: Fried Rice", with exit 1.
  So does a party on Friday.
- README.md allowed for a miss only in a large household. The example has 12 recipes, and I saw the
  same with 8. With 200, a request that needed a recipe cooked just twice was refused too.

**2. The choice of what to thaw throws out beef where the usual order throws out none.**

    food beef
      keeps: 2 days
      thaws: 1 day
      keeps thawed: 2 days
    pantry
      2 x 8 oz beef, frozen
      20 oz beef, frozen
    recipe Burgers
      takes: 20 min
      serves: 1
      16 oz beef
    recipe Tacos
      takes: 20 min
      serves: 1
      8 oz beef
    person Ana
    week
      starts: 2027-01-10
      shopping: none
      Monday: 1 hour, Ana
      Monday dinner: Burgers
      Saturday: 1 hour, Ana
      Saturday dinner: Tacos

- Right: thaw 2 x 8 oz for Monday and 20 oz for Saturday. Nothing is thrown out, and `--next` carries
  12 oz that's good through Monday the 18th. That's the usual order, as adding
  `3 x 5 lb beef, frozen` shows. Rule 10 says that the choice never throws out more, and README.md
  called it proved that it "throws out no more this week".
- Seen: it thaws 20 oz for Monday and 8 oz for Saturday, and `--next` has `# throw out 4 oz beef`.
- The owner did ask that the 12 oz count as *spoiling*. If they should count as *thrown out* too,
  though `--next` carries them, then it's rule 10's wording that has to change.

### For the owner to decide
Each of these follows README.md, NOTES.md or a ticket, and each could hurt. I saw them all.
1. **A `#` in a name silently drops the allergies after it.** With `peanuts, red #40` under
   `allergens`, Maya's `avoids: red #40, peanuts` is accepted, and she's served peanuts.
2. **One description can be both added and warned against.** Beef is sold by the pound, keeps 2 days
   and can be frozen. Monday and Friday each take 1/2 lb, and Friday's recipe uses it up. Friday has
   "add the rest of the beef (1/2 lb, bought Sun Jan 10)" and "Don't use the old beef (1/2 lb, bought
   Sun Jan 10)". The first means the thawed package, but doesn't say so.
3. **"Add the rest" comes with no warning about a spoiled package.** With 4 oz of spinach from
   January 2 and 4 oz from January 9, the soup takes the newer. Only LEFT OVER mentions the old one.
4. **Half a jar can count as sealed.** Salsa has `sold: 16 oz`, `measures: 1 jar = 12 oz`,
   `keeps: 1 year` and `keeps opened: 5 days`. `1/2 jar salsa, bought 2026-10-01` is served on
   January 16.
5. **Avoiding a leftover doesn't avoid its dinner.** Ben `avoids: pulled pork`, and is served the
   roast that `leaves: 1 lb pulled pork`.
6. **"t" and "T" are one unit.** With `measures: 1 t = 1 tsp`, a recipe's `4 T oil` and `1 t oil` count
   as 5 tsp and print as "5 Ts". With 2 tbsp at home, no oil is bought.
7. **Sealed cans go into the soup.** With `sold: 4 cans` and `keeps opened: 3 days`, `6 cans beans` is
   one package. A soup that takes one can is told to add the other five, or else they're thrown out.
8. **A sixth frozen package turns off the choice of what to thaw.** With an older 5 lb and
   `5 x 1 lb`, a dinner of 1 lb thaws the 5 lb and throws out 4. With `4 x 1 lb`, none is lost.
9. **A copy of the pantry file counts twice,** with no warning, which can keep food off the list.
10. **Open question 1 in NOTES.md:** a bunch of cilantro is thrown out, and not put in Friday's chili,
    because a guest who isn't coming avoids it.
11. **Open question 2:** the freezer has `12 oz` with a "use by" date, `2 x 4 oz` and `2 oz`. Monday's
    soup takes 8 oz and uses up the rest, and Thursday takes 10 oz. The plan loses 2 oz, where the
    usual order loses nothing.
