# This is the file that you change each week.

week
  starts: 2027-01-10
  shopping: Sunday
  Sunday: 2 hours, everyone, Grandma
  Monday: 30 minutes, everyone
  Tuesday: 20 minutes, everyone
  Wednesday: 40 minutes, Ana, Theo
  Thursday: 15 minutes, everyone
  Friday: 45 minutes, everyone
  Saturday: 1 hour, everyone
