# "everyone" means each person. A guest only comes when named.

person Ana

person Ben

person Maya
  avoids: peanuts

person Theo

guest Grandma
  avoids: gluten
