import ./quantities { Quantity }
import ./samples { household_of }

pub fn purchase(day: Day, is_frozen: Bool = false) -> Purchase {
  Purchase { day, package: Package { size: 10, label: Quantity.read("1"), is_frozen }, count: 2 }
}

// The week starts on 2027-01-10.
pub fn from_pantry(notes: Str, keeps_opened: Str = "2 days") -> Lot {
  household = household_of([
    "food stock; keeps: 5 days; keeps opened: {keeps_opened}; keeps frozen: 30 days; thaws: 1 day",
    "pantry; 1 quart stock, {notes}",
    "week; shopping: none; monday: 1 hour, 1 guest",
  ])
  Lot.new(:pantry(household.pantry[0], 0), household.catalog.foods[0].keeping)
}

// Nothing but its "use by" date, which is Thursday, ends the time of this corn.
fn corn(amount: Str) -> Lot {
  household = household_of([
    "food corn; aisle: A; sold: 1 can; measures: 1 can = 1 lb; keeps: forever",
    "pantry; {amount} corn, use by 2027-01-14",
    "week; shopping: none; monday: 1 hour, 1 guest",
  ])
  Lot.new(:pantry(household.pantry[0], 0), household.catalog.foods[0].keeping)
}

const half_can = parts_per_unit / 2

test "what's left of a lot is told apart by its packages" {
  (amount, halves_taken, expected): (Str, Int, List<(Int, Int, Day?)>) = each(
    ("3 lb", 1, [(1, 5, 3)]),
    ("3 cans", 1, [(2, 2, none), (1, 1, 3)]),
    ("3 cans", 2, [(1, 2, none), (1, 2, none)]),
    ("2 1/2 cans", 0, [(2, 2, none), (1, 1, none)]),
  )
  var lot = corn(amount)
  _ = lot.draw(3, halves_taken * half_can)
  expect lot.remainders().map(part => (Int(part.count), part.amount / half_can, part.last_use))
    == expected
}

fn Lot.used_up_on(self, days: [Day]) -> List<Day> {
  var lot = copy self
  lot.use_up(days)
  lot.additions.map(addition => addition.day)
}

test "the rest of a package goes into the last dinner that can take it, and counts as used" {
  var lot = Lot.new(:bought(purchase(1)), Keeping { fresh: 4 })
  _ = lot.draw(2, 15)
  expect lot.used_up_on([0, 1, 6]) == [] and lot.used_up_on([2]) == [2]
  lot.use_up([3, 6, 5, 4])
  expect lot.additions == [Addition { day: 5, count: 1, amount: 5 }]
  expect Balance.of([lot]) == Balance { pantry: 0, bought: 20, cooked: 0, used: 20, left: 0 }
}

test "what lasts into next week isn't used up, even if opening it would end that" {
  expect from_pantry("use by 2027-01-16").used_up_on([0]) == [0]
  expect from_pantry("use by 2027-01-17").used_up_on([0]) == []
}

test "what stays frozen and the week's own leftovers aren't used up" {
  expect Lot.new(:cooked(0, 5), Keeping { fresh: 2 }).used_up_on([1]) == []
  expect from_pantry("cooked 2027-01-09").used_up_on([1]) == [1]
  var lot = from_pantry("frozen, use by 2027-01-15")
  expect lot.used_up_on([2]) == []
  _ = lot.draw(2, 1)
  expect lot.used_up_on([1, 3]) == [] and lot.used_up_on([2]) == [2]
}

test "the cans that a later dinner doesn't open can be used up before it" {
  var lot = corn("3 cans")
  _ = lot.draw(3, half_can)
  expect lot.used_up_on([1, 4]) == [4, 4]
  lot.use_up([1])
  expect lot.additions == [Addition { day: 1, count: 2, amount: 2 * half_can }]
  expect lot.left == half_can
}
