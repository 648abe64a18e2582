// Finds earlier dinners that leave enough for the requests. The search changes a dinner or two at a
// time, so it can miss a request that needs several, none of which helps alone.
import ./calendar { Day, days_in_week }
import ./catalog { FoodId }
import ./household { Household }
import ./lots { Lot }
import ./makers { Maker, Makers, Turnover }
import ./plan { Menu }
import ./quantities { Amount }
import ./shortfalls { Shortfall, shortfalls }
import ./supply { can_buy_for }

// Where several foods can run out there are too many menus to try, so this limits the work.
const max_menus_tried = 2000

// `passed_over` has a food and an evening's position once all of that evening's makers of the food
// have failed. The evening stays free for makers of other foods.
type Backtracking {
  household: read Household,
  makers: Makers,
  menu: Menu,
  tries_left: Int?,
  passed_over: List<(FoodId, Int)> = [],
}

// Adds dinners to `requested` until no food runs out. If only one food is short, and simple makers
// could leave enough of it, this always finds them.
pub fn with_leftovers_for(household: Household, makers: Makers, requested: Menu) -> Menu? {
  ranked = makers.best_first()
  if shortfalls(household, requested) is [only] {
    simple = ranked.strongest_simple(only.food)
    var exact = Backtracking { household, makers: simple, menu: requested, tries_left: none }
    if exact.completes() { return exact.menu }
  }

  var limited = Backtracking {
    household,
    makers: ranked,
    menu: requested,
    tries_left: max_menus_tried,
  }

  if limited.completes() { limited.menu } else { none }
}

// Gives the last free evening before a shortfall each of its makers in turn, and then none. If this
// returns false, the menu and `passed_over` are as they were.
fn Backtracking.completes(edit self) -> Bool {
  if @tries_left == 0 { return false }
  @tries_left = @tries_left.map(tries => tries - 1)
  short = shortfalls(@household, @menu)
  Shortfall { food, day, .. } = short.first() else return true
  if not short.all(each => @could_cover(each)) { return false }
  at = @last_chance(food, day) else return false
  for maker in copy @untried(food, at) {
    @menu[at] = maker.recipe
    if @completes() { return true }
  }

  @menu[at] = none
  @passed_over.push((food, at))
  if @completes() { return true }
  _ = @passed_over.pop()
  false
}

fn Backtracking.last_chance(self, food: FoodId, day: Day) -> Int? {
  for at, evening in reverse @household.week.evenings {
    if evening.day < day and not @untried(food, at).is_empty() { return at }
  }

  none
}

fn Backtracking.untried(self, food: FoodId, at: Int) -> [Maker] {
  if @menu[at] is none and not @passed_over.has((food, at)) { @makers.on(food, at) } else { [] }
}

// This is false only if no makers on the free evenings would do, so it may guess too high but never
// too low. That's why it takes it that opening a package doesn't shorten its time.
fn Backtracking.could_cover(self, shortfall: Shortfall) -> Bool {
  keeping = @household.food(shortfall.food).keeping
  arrivals = pantry_by_first_day(@household, shortfall.food)

  // Of the food that's ready by today and not yet eaten, at most `most[day]` is still good on
  // `day`, whichever makers were chosen so far. Different days' bounds may come from different
  // choices.
  var most: ByDay = [0; days_in_week]
  for today in 0..days_in_week {
    for day in today..days_in_week { most[day] += arrivals[today][day] }
    on_hand = most[today]
    var options = @options_on(today, shortfall)
    options.retain(option => option.takes <= on_hand)
    if options.is_empty() { return false }

    // What's good on a later day is good today too, so it's part of `on_hand`. Whichever packages
    // a dinner takes from, that part can't grow, or be more than all that the dinner doesn't take.
    // The dinner's own leftovers come on top, and the best option's total bounds every option's.
    for day in today + 1..days_in_week {
      still_keeps = Lot.new(:cooked(today, 1), keeping).is_usable(day)
      before = replace(edit most[day], 0)
      for option in options {
        added = if still_keeps { option.leaves } else { 0 }
        most[day] = max(most[day], min(before, on_hand - option.takes) + added)
      }
    }
  }

  true
}

// What that day's dinner could take from the food at home, and leave: as the menu stands, or with
// any maker that's still untried.
fn Backtracking.options_on(self, day: Day, shortfall: Shortfall) -> List<Turnover> {
  week = @household.week
  flow = shortfall.flow
  var options: List<Turnover> = [Turnover { takes: flow.needed[day], leaves: flow.cooked[day] }]
  if week.evenings.find_where(evening => evening.day == day) is some(at) {
    for maker in @untried(shortfall.food, at) { options.push(maker.turnover) }
  }

  if can_buy_for(@household.food(shortfall.food), week.trips, day) {
    for edit option in options { option.takes = 0 }
  }

  options
}

type ByDay = [Amount; days_in_week]

// For each day, how much of what can first be used then is still good on each later day.
fn pantry_by_first_day(household: Household, id: FoodId) -> [ByDay; days_in_week] {
  var arrivals: [ByDay; days_in_week] = [[0; days_in_week]; days_in_week]
  for stock in household.stock_of(id) {
    lot = Lot.new(:pantry(stock, household.week.first_day()), household.food(id).keeping)
    var first: Day? = none
    for day in 0..days_in_week {
      if not lot.is_usable(day) { continue }
      first = first else day
      arrivals[first else day][day] += stock.amount
    }
  }

  arrivals
}
