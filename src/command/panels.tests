// Panels that the tests of several topics use.

pub const small = """
  taster,recipe,sweet,salty,bitter
  Ann,old,3,5,2
  Ann,new,6,4,2
  Bo,old,4,4,1
  Bo,new,5,6,1
  Cy,old,2,5,3
  Cy,new,6,5,3
  Di,old,5,3,1
  Di,new,7,4,1
  Ed,old,3,6,2
  Ed,new,4,5,2
  Flo,old,4,2,4
  Flo,new,8,3,4
  Gus,old,1,5,2
  Gus,new,3,5,2
  """

// Every taster found the new recipe sweeter, so only flipping all of them or none is as extreme.
pub const small_report = """
  7 tasters, 2 recipes, 3 attributes
  Exact: all 128 arrangements were counted.

  attribute   old   new  count       p  adj. count  adj. p  holds up
  sweet      3.14  5.57      2  0.0157           2  0.0157  yes
  salty      4.29  4.57     96   0.750          96   0.750  no
  bitter     2.14  2.14    128    1.00         128    1.00  no

  Differences that hold up at 0.05, allowing for 3 attributes: 1

  """

// It's scored from 1 to 9.
pub const ketchup: Str = embed "../../examples/ketchup.csv"

pub const three_recipes = """
  taster,recipe,sweet,salty,sour
  Ann,old,6,6,3
  Ann,less sugar,4,6,5
  Ann,less salt,6,3,3
  Bo,old,7,5,4
  Bo,less sugar,4,6,6
  Bo,less salt,6,4,5
  Cy,old,5,7,2
  Cy,less sugar,3,6,5
  Cy,less salt,6,4,2
  Di,old,6,6,4
  Di,less sugar,5,5,5
  Di,less salt,6,4,3
  Ed,old,8,5,3
  Ed,less sugar,5,5,4
  Ed,less salt,7,2,4
  Flo,old,6,7,3
  Flo,less sugar,4,7,6
  Flo,less salt,7,5,3
  Gus,old,7,6,5
  Gus,less sugar,4,7,7
  Gus,less salt,7,3,4
  Hal,old,5,5,4
  Hal,less sugar,2,5,6
  Hal,less salt,5,4,6
  """

pub const three_tasters =
  "taster,recipe,sweet\nAnn,old,1\nAnn,new,2\nBo,old,0\nBo,new,0\nCy,old,0\nCy,new,0\n"
