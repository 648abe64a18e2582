# A recipe is scaled to whoever is home, unless it says "batch: whole".

recipe Roast Chicken
  takes: 1 hour 45 minutes
  serves: 5
  batch: whole
  2 whole chickens
  2 lb potatoes
  4 carrots
  2 tbsp butter
  leaves: 1 1/2 lb cooked chicken

recipe Chicken Tacos
  takes: 20 minutes
  serves: 4
  1 lb cooked chicken
  8 tortillas
  1/2 bunch cilantro
  1/2 cup sour cream
  1 lime

recipe Chicken Noodle Soup
  takes: 35 minutes
  serves: 4
  12 oz cooked chicken
  2 carrots
  1 onion
  8 oz spaghetti

recipe Chili
  takes: 1 hour
  serves: 8
  batch: whole
  keeps: 3 days
  reheats: 10 minutes
  2 lb ground beef
  2 cans black beans
  28 oz crushed tomatoes
  2 onions
  1/2 bunch scallions

recipe Black Bean Bowls
  takes: 30 minutes
  serves: 4
  2 cans black beans
  2 1/2 cups rice
  1/2 bunch cilantro
  2 limes
  leaves: 4 cups cooked rice

recipe Fried Rice
  takes: 15 minutes
  serves: 4
  4 cups cooked rice
  4 eggs
  2 carrots
  1/2 bunch scallions
  3 tbsp soy sauce

recipe Peanut Noodles
  takes: 20 minutes
  serves: 4
  1 lb spaghetti
  4 oz peanut butter
  2 tbsp soy sauce
  1/2 bunch cilantro
  1/2 bunch scallions

recipe Spaghetti with Meat Sauce
  takes: 35 minutes
  serves: 4
  1 lb spaghetti
  1 lb ground beef
  28 oz crushed tomatoes
  1 onion

recipe Salmon and Broccoli
  takes: 30 minutes
  serves: 4
  1 1/2 lb salmon
  1 head broccoli
  1 1/4 cups rice
  2 tbsp soy sauce
  1/2 bunch scallions

recipe Spinach Frittata
  takes: 25 minutes
  serves: 4
  8 eggs
  5 oz spinach
  4 oz cheddar

recipe Quesadillas
  takes: 15 minutes
  serves: 4
  8 tortillas
  8 oz cheddar
  1 can black beans
  1/2 cup sour cream

recipe Loaded Baked Potatoes
  takes: 1 hour 10 minutes
  serves: 4
  3 lb potatoes
  1/2 head broccoli
  4 oz cheddar
  1/2 cup sour cream
