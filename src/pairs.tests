fn listed(choice: Choice) -> List<(Int, Int)> {
  four = Panel.parse("taster,recipe,x\nt,old,1\nt,Crème,2\nt,less salt,3\nt,472,4")
  list(four, choice).map(pair => (Int(pair.second), Int(pair.first)))
}

test listed {
  :every_two                    => [(1, 0), (2, 0), (3, 0), (2, 1), (3, 1), (3, 2)]
  :against("old")               => [(1, 0), (2, 0), (3, 0)]
  :against("CRÈME")             => [(0, 1), (2, 1), (3, 1)]
  :against("\u{a0}Less Salt\t") => [(0, 2), (1, 2), (3, 2)]
  :against("472")               => [(0, 3), (1, 3), (2, 3)]
}

expect listed(:against(" Less ")) fails UnknownRecipe { name: "Less" }
expect listed(:against("")) fails UnknownRecipe { name: "" }
