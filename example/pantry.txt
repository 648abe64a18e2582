# Each week, replace this file with what --next prints.

pantry
  1 lb ground beef, frozen, bought 2026-12-20
  4 oz sour cream, opened 2027-01-06, use by 2027-01-20
  2 oz spinach, bought 2027-01-02
  6 eggs, use by 2027-01-22
  6 oz butter, bought 2027-01-03
  2 lb rice
  1 can black beans
  8 fl oz soy sauce
