# How each food is sold and how long it keeps. The shopping list follows this order.
# These keeping times and labels are only examples. Enter your own.

allergens
  dairy, gluten, peanuts, soy

food cilantro
  aisle: Produce
  sold: 1 bunch
  keeps: 6 days

food scallions
  aisle: Produce
  sold: 1 bunch
  keeps: 7 days

food spinach
  aisle: Produce
  sold: 5 oz
  sold: 10 oz
  keeps: 6 days

food broccoli
  aisle: Produce
  sold: 1 head
  keeps: 6 days

food limes
  aisle: Produce
  sold: 1
  keeps: 2 weeks

food onions
  aisle: Produce
  sold: 1
  keeps: 1 month

food carrots
  aisle: Produce
  sold: 1 lb
  measures: 1 lb = 6
  keeps: 3 weeks

food potatoes
  aisle: Produce
  sold: 2 lb
  sold: 5 lb
  keeps: 3 weeks

food whole chicken
  aisle: Meat
  sold: 1
  keeps: 2 days

food ground beef
  aisle: Meat
  sold: 1 lb
  keeps: 2 days
  keeps frozen: 4 months
  thaws: 1 day
  keeps thawed: 1 day

food salmon
  aisle: Meat
  sold: 12 oz
  keeps: 1 day
  thaws: 1 day

food eggs
  aisle: Dairy
  sold: 12
  keeps: 3 weeks

food butter
  aisle: Dairy
  sold: 8 oz
  measures: 1 oz = 2 tbsp
  contains: dairy
  keeps: 2 months

food cheddar
  aisle: Dairy
  sold: 8 oz
  contains: dairy
  keeps: 2 months
  keeps opened: 3 weeks

food sour cream
  aisle: Dairy
  sold: 8 oz
  measures: 1 cup = 8 oz
  contains: dairy
  keeps: 3 weeks
  keeps opened: 7 days

food tortillas
  aisle: Groceries
  sold: 8
  contains: gluten
  keeps: 3 weeks
  keeps opened: 7 days

food black beans
  aisle: Groceries
  sold: 1 can
  keeps: forever
  keeps opened: 3 days

food crushed tomatoes
  aisle: Groceries
  sold: 28 oz
  keeps: forever
  keeps opened: 5 days

food rice
  aisle: Groceries
  sold: 2 lb
  measures: 1 lb = 2 1/2 cups
  keeps: forever

food spaghetti
  aisle: Groceries
  sold: 1 lb
  contains: gluten
  keeps: forever

food soy sauce
  aisle: Groceries
  sold: 10 fl oz
  contains: soy, gluten
  keeps: forever

food peanut butter
  aisle: Groceries
  sold: 16 oz
  contains: peanuts
  keeps: forever

# A food that isn't sold has to come from the pantry or from a recipe.
food cooked chicken
  keeps: 3 days

food cooked rice
  keeps: 3 days
