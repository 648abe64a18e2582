// Finds a good menu by simulated annealing. Nothing here is trusted: Plan.new audits the result.
import random
import ./choices { Choices }
import ./cookbook { RecipeId }
import ./household { Household }
import ./makers { Makers }
import ./plan { Menu }
import ./requests { with_leftovers_for }
import ./scoring { Flaws, Score, Scorer, Unworkable }

const restarts = 8
const max_steps = 6000
const steps_per_choice = 60

// Roughly how much worse a step may make the menu, in packages of wasted food.
const first_temperature = 0.6
const last_temperature = 0.03

// How many other dinners to try on an evening whose food runs out, before it's left open.
const repair_attempts = 3

type Scored { menu: Menu, score: Score }

type Search {
  household: read Household,
  allowed: List<List<RecipeId>>,
  makers: Makers,
  scorer: Scorer,
  rng: random.Rng,
}

// The seed is fixed, so the same files always give the same menu. No change to a single evening
// would improve it, so an evening is open only if no recipe can be added there.
pub fn best_menu(household: Household) -> Menu {
  var search = Search.new(household)
  best = search.best_with_requests()
  if household.eaten.is_empty() or best.score.flaws == Flaws {} { return best.menu }

  // Recent dinners only weigh against waste, but they can lead the search past a fuller menu.
  forgetful = Household { ..household, eaten: [] }
  var plain_search = Search.new(forgetful)
  plain = plain_search.best_with_requests()
  if best.score.flaws <= plain.score.flaws { return best.menu }
  search.polished(search.repaired(plain.menu)).menu
}

fn Search.new(household: Household) -> Search {
  allowed = household.week.evenings.map(evening => Choices.of(household, evening).allowed)
  makers = Makers.among(household, allowed)
  Search { household, allowed, makers, scorer: Scorer.new(), rng: random.new(1) }
}

// A request that the annealing missed is built up directly, and the annealing starts over from
// there. It never gives up a request for anything but another.
fn Search.best_with_requests(edit self) -> Scored {
  var best = @best_of_restarts(none)
  for at in 0..best.menu.size {
    if best.menu[at] is none and @start_for_request(best.menu, at) is some(start) {
      best = @best_of_restarts(start)
    }
  }

  best
}

// A menu with that evening's request, the requests that `menu` meets, and dinners that leave enough
// for them all.
fn Search.start_for_request(self, menu: Menu, at: Int) -> Menu? {
  request = try @household.week.evenings[at].request
  if not @allowed[at].has(request) { return none }
  var requested = copy menu
  for other, evening in @household.week.evenings {
    if evening.request is none { requested[other] = none }
  }

  requested[at] = request
  with_leftovers_for(@household, @makers, requested)
}

// With no `start`, each run has a random one.
fn Search.best_of_restarts(edit self, start: Menu?) -> Scored {
  steps = min(steps_per_choice * @allowed.sum(recipes => recipes.size), max_steps)
  var best = @annealed(start, steps)
  for _ in 1..restarts {
    found = @annealed(start, steps)
    if found.score.beats(best.score) { best = found }
  }

  best
}

// One run of the annealing.
fn Search.annealed(edit self, start: Menu?, steps: Int) -> Scored {
  var current = @repaired(start else @allowed.map(recipes => @rng.choice(recipes)))
  var best = current
  for step in 0..steps {
    progress = F64(step) / F64(steps)
    temperature = first_temperature * (last_temperature / first_temperature).pow(progress)
    next = @repaired(@neighbor(current.menu))
    allowance = -temperature * (1.0 - @rng.float()).ln()
    if not Score { ..current.score, cost: current.score.cost + allowance }.beats(next.score) {
      current = next
      if current.score.beats(best.score) { best = current }
    }
  }

  @polished(best)
}

fn Search.neighbor(edit self, take menu: Menu) -> Menu {
  at = @rng.below(menu.size)
  other = @rng.below(menu.size)
  if @rng.chance(0.25) and @may_move(menu[at], other) and @may_move(menu[other], at) {
    menu.swap(at, other)
    return menu
  }

  @place_any(edit menu, at)
  if @rng.chance(0.25) { @place_any(edit menu, other) }
  menu
}

fn Search.may_move(self, dinner: RecipeId?, to: Int) -> Bool {
  @allowed[to].has(dinner else return true)
}

// Now and then this clears the evening, which can free scarce food for another.
fn Search.place_any(edit self, edit menu: Menu, at: Int) {
  if @rng.chance(0.95) and @rng.choice(@allowed[at]) is some(recipe) {
    @place(edit menu, at, recipe)
  } else {
    menu[at] = none
  }
}

// Tacos and the roast that feeds them have to arrive together, since neither helps alone.
fn Search.place(edit self, edit menu: Menu, at: Int, recipe: RecipeId) {
  if menu.find(recipe) is some(previous) { menu[previous] = @rng.choice(@allowed[previous]) }
  menu[at] = recipe
  needs = @household.recipe(recipe).needs.map(need => need.food)
  for food in needs {
    if not @makers.has(food) { continue }
    earlier = @makers.before(food, at)
    is_made = earlier.any(maker => menu[maker.at] == maker.recipe)
    if @rng.chance(if is_made { 0.2 } else { 0.8 }) and @rng.choice(earlier) is some(maker) {
      @place(edit menu, maker.at, maker.recipe)
    }
  }
}

// Replaces dinners until no food runs out. A menu with no dinners always works, so this ends.
fn Search.repaired(edit self, take menu: Menu) -> Scored {
  var attempts = 0
  loop {
    score = @scorer.score(@household, menu) catch unworkable {
      at = @evening_to_change(menu, unworkable)
      menu[at] = if attempts < repair_attempts { @rng.choice(@allowed[at]) } else { none }
      attempts += 1
      continue
    }

    return Scored { menu, score }
  }
}

// Any dinner that took the food may give way, not just the one that found it gone. Otherwise the
// start of the week would always get scarce food, even ahead of a request.
fn Search.evening_to_change(edit self, menu: Menu, unworkable: Unworkable) -> Int {
  var rivals = List<Int>()
  for at, evening in @household.week.evenings {
    needs = @household.recipe(menu[at] else continue).needs
    if evening.day <= unworkable.day and needs.any(need => need.food == unworkable.food) {
      rivals.push(at)
    }
  }

  @rng.choice(rivals) else panic("only a dinner can run short")
}

fn Search.polished(edit self, take best: Scored) -> Scored {
  loop {
    before = best.score
    for at in 0..best.menu.size {
      for recipe in copy @allowed[at] {
        var menu = best.menu
        menu[at] = recipe
        score = @scorer.score(@household, menu) catch _ { continue }
        if score.beats(best.score) { best = Scored { menu, score } }
      }
    }

    if not best.score.beats(before) { return best }
  }
}
