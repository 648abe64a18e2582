#!/bin/sh
# Plans a week from a very large cookbook, one with the largest amounts that are accepted, and one
# in which every recipe has a choice of five frozen packages. Then carries a very large pantry over,
# uses very many packages up, and meets a request that takes all that a week can leave.
set -eu

week() {
  printf 'week\n starts: 2027-01-10\n shopping: sunday, thursday\n'
  for day in sunday monday tuesday wednesday thursday friday saturday; do
    echo " $day: 1 hour, $1"
  done
}

awk 'BEGIN {
  for (f = 0; f < 500; f++) {
    printf "food f%d\n aisle: A%d\n sold: %d oz\n sold: %d oz\n", f, f % 12, 4 + f % 13, 17 + f % 23
    printf " keeps: %d days\n keeps opened: %d days\n", 3 + f % 17, 1 + f % 7
  }
  for (r = 0; r < 1000; r++) {
    printf "recipe R%d\n takes: %d min\n serves: 4\n", r, 10 + r % 80
    for (i = 1; i <= 10; i++) printf " %d oz f%d\n", 1 + (r + i) % 16, (r * i + 37 * i * i) % 500
    if (r % 10 == 0) printf " leaves: 1 lb f%d\n", r % 499
  }
  print "pantry"
  for (f = 0; f < 300; f++) printf " %d oz f%d, use by 2027-01-%d\n", 1 + f % 16, f, 10 + f % 20
}' > cookbook
week '4 guests' > week
"$PROGRAM" --details cookbook week > plain
[ "$(grep -c 'for 4 guests' plain)" = 7 ]

cat > banquet <<'END'
food rice
  aisle: Bulk
  sold: 0.00000001 g
  sold: 1000000 g
  keeps: 1000000 days
food pilaf
  keeps: 1000000 days
recipe Pilaf
  takes: 1 min
  serves: 1
  1000000 g rice
  leaves: 1000000 g pilaf
pantry
  10000 x 100 g rice, bought 0001-01-01
END
week '1000 guests' > week
"$PROGRAM" --details banquet week > out
tr -s ' ' < out | grep -qx 'rice 1000000 g 6999000000 g - 7000000000 g -'

# However long the search, the plan thaws the one package that Monday finishes. Nobody is home on
# Sunday, whose fresh beef would be used first.
awk 'BEGIN {
  print "food beef\n aisle: Meat\n sold: 1 lb\n sold: 3 lb\n keeps: 2 days\n thaws: 1 day"
  for (r = 0; r < 100; r++) printf "recipe R%d\n takes: 1 min\n serves: 4\n %d oz beef\n", r, 8 + r
  print "recipe Sliders\n takes: 1 min\n serves: 4\n 1 oz beef"
  print "pantry\n 1 oz beef, frozen, use by 2027-04-01"
  for (p = 1; p <= 4; p++) printf " %d oz beef, frozen, use by 2027-03-0%d\n", 10 + 13 * p, p
}' > freezer
{ week '4 guests' | grep -v '^ sunday:'; echo ' monday dinner: Sliders'; } > week
"$PROGRAM" freezer week > out
grep -q 'Thaw beef (0.06 lb, pantry, use by Thu Apr 1) for Monday' out

# Nothing takes these beans, so next week prints the same 20,000 packages again.
awk 'BEGIN {
  print "food beans\n aisle: Cans\n sold: 1 can\n measures: 1 can = 15 oz"
  print " keeps: forever\n keeps opened: 3 days"
  print "food rice\n aisle: Bulk\n sold: 1 lb\n keeps: forever"
  print "recipe Rice\n takes: 1 min\n serves: 4\n 1 lb rice"
}' > cellar
awk 'BEGIN {
  print "pantry\n 10000 cans beans"
  for (p = 1; p <= 10000; p++) printf " %d g beans\n", p
}' > pantry
week '4 guests' > week
"$PROGRAM" --next cellar pantry week > second
week '4 guests' | sed 's/2027-01-10/2027-01-17/' > week
"$PROGRAM" --next cellar second week > third
[ "$(grep -c beans second)" = 10001 ]
[ "$(grep beans second)" = "$(grep beans third)" ]

# Every recipe of the large cookbook lists all 500 foods, and the same dinners take what would spoil.
week '4 guests' > week
awk 'BEGIN { list = "f0"; for (f = 1; f < 500; f++) list = list ", f" f }
  { print } /^recipe/ { print " uses up: " list }' cookbook > thrifty
"$PROGRAM" thrifty week > out
grep -q 'add the rest of the' out
[ "$(sed '/^REMINDERS/,$d; /add the rest of the/d' out)" = "$(sed '/^REMINDERS/,$d' plain)" ]

# One dinner takes a million cans on one line, and 10,000 packages of as many sizes.
awk 'BEGIN {
  print "food corn\n aisle: Cans\n sold: 1 can\n keeps: forever\nfood peas\n keeps: forever"
  print "recipe Soup\n takes: 1 min\n serves: 4\n 1 lb rice\n uses up: corn, peas"
  print "pantry\n 1000000 cans corn, use by 2027-01-16"
  for (p = 1; p <= 10000; p++) printf " %.2f g peas, use by 2027-01-16\n", p / 100
}' > glut
echo ' skip: Rice' >> week
"$PROGRAM" cellar glut week > out
grep -q 'add the rest of the corn (1000000 x 1 can, pantry, use by Sat Jan 16)' out
[ "$(grep -c 'add the rest of the peas' out)" = 10000 ]

# Of 2,000 more recipes that leave dough, only the one that leaves most will do, six times over.
party() {
  awk -v ounces="$1" 'BEGIN {
    print "food flour\n aisle: Bulk\n sold: 1 lb\n keeps: forever\nfood dough\n keeps: 6 days"
    for (r = 1; r <= 2000; r++) {
      printf "recipe Bread %d\n takes: 1 min\n serves: 4\n 1 lb flour\n leaves: %d oz dough\n", r, r
    }
    printf "recipe Pizza\n takes: 1 min\n serves: 4\n %d oz dough\n", ounces
  }' > bakery
  "$PROGRAM" bakery cookbook week > out
}

{ week '4 guests'; echo ' saturday dinner: Pizza'; } > week
party 12000
[ "$(grep -c 'Bread 2000 ' out)" = 6 ]
if party 12001 2> err; then exit 1; fi
grep -q 'not enough usable dough: Pizza' out
