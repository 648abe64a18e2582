# This is the file that changes each week.

week
  starts: 2027-01-10
  shopping: Sunday
  Sunday: 2 hours, everyone, Grandma
  Monday: 30 minutes, everyone
  Tuesday: 20 minutes, everyone
  Wednesday: 40 minutes, Ana, Theo
  Thursday: 15 minutes, everyone
  Friday: 45 minutes, everyone
  Saturday: 1 hour, everyone

pantry
  1 lb ground beef, frozen, bought 2026-12-20
  4 oz sour cream, opened 2027-01-06, use by 2027-01-20
  2 oz spinach, bought 2027-01-02
  6 eggs, use by 2027-01-22
  6 oz butter, bought 2027-01-03
  2 lb rice
  1 can black beans
  8 fl oz soy sauce
