// Estimates, and the choice between one and an exact answer.
import server/scenarios { CommandResult, run_command }
import /src/main { refusal, with_tool }
import /src/model
import ./panels { ketchup, small_report, three_recipes }

// This also pins the samples that a seed gives, which people will have put in their own reports.
const small_estimate = """
  7 tasters, 2 recipes, 3 attributes
  Estimate: a sample of 1,000 was counted (seed 42).

  attribute   old   new  count        p  adj. count   adj. p  holds up
  sweet      3.14  5.57     19  ~0.0200          19  ~0.0200  yes
  salty      4.29  4.57    779   ~0.780         779   ~0.780  no
  bitter     2.14  2.14  1,000    ~1.00       1,000    ~1.00  no

  Differences that hold up at 0.05, allowing for 3 attributes: 1 (estimate)

  """

test "an estimate is labeled, and is the same at any thread count" with scenarios {
  with_tool(() => {
    for count in [1, 7] {
      expect run_command("small.csv --samples 1000 --seed 42 --threads {count}")
        == CommandResult { stdout: small_estimate }
    }
  })
}

test "an estimate for pairs is labeled, and may be unclear" with scenarios {
  expected = """
    8 tasters, 3 recipes, 3 attributes, 3 pairs
    Estimate: a sample of 1,500 was counted for each pair (seed 7).

    less sugar against old
    attribute   old  less sugar  difference  count         p  adj. count    adj. p  overall p  holds up
    sweet      6.25        3.88       -2.38      6  ~0.00467           6  ~0.00467    ~0.0140  yes
    sour       3.50        5.50       +2.00      6  ~0.00467           6  ~0.00467    ~0.0140  yes
    salty      5.88        5.88        0.00  1,500     ~1.00       1,500     ~1.00      ~1.00  no

    less salt against old
    attribute   old  less salt  difference  count         p  adj. count    adj. p  overall p  holds up
    salty      5.88       3.63       -2.25      6  ~0.00467           6  ~0.00467    ~0.0140  yes
    sour       3.50       3.75       +0.25  1,131    ~0.755       1,360    ~0.907      ~1.00  no
    sweet      6.25       6.25        0.00  1,500     ~1.00       1,500     ~1.00      ~1.00  no

    less salt against less sugar
    attribute  less sugar  less salt  difference  count         p  adj. count    adj. p  overall p  holds up
    sweet            3.88       6.25       +2.38      6  ~0.00467           6  ~0.00467    ~0.0140  yes
    salty            5.88       3.63       -2.25      6  ~0.00467           6  ~0.00467    ~0.0140  yes
    sour             5.50       3.75       -1.75     38   ~0.0260          38   ~0.0260    ~0.0780  unclear

    Differences that hold up at 0.05, allowing for 3 attributes and 3 pairs: 5 (estimate)
    less sugar against old: sweet lower, sour higher
    less salt against old: salty lower
    less salt against less sugar: sweet higher, salty lower
    Too close to call: 1. More --samples may settle that.

    """
  with_tool(() => {
    expect run_command("--pairs --samples 1500 --seed 7", input: three_recipes)
      == CommandResult { stdout: expected }
  })
}

test "with --csv, every row of an estimate says that it is one" with scenarios {
  expected = """
    attribute,old,new,count,p,adj. count,adj. p,holds up,method
    sweet,3.14,5.57,19,0.0200,19,0.0200,yes,estimate
    salty,4.29,4.57,779,0.780,779,0.780,no,estimate
    bitter,2.14,2.14,1000,1.00,1000,1.00,no,estimate

    """
  with_tool(() => {
    expect run_command("small.csv --csv --samples 1000 --seed 42")
      == CommandResult { stdout: expected }
  })
}

test "--exact never falls back on an estimate" with scenarios {
  with_tool(() => {
    expect run_command("small.csv --exact") == CommandResult { stdout: small_report }
    expect run_command("--exact", input: model.to_csv(model.random_scores(1, 63, 2, 1, levels: 9)))
      == refusal(2, "there are too many arrangements for --exact")
    expect run_command("small.csv --exact --samples 9").stderr.contains("can't be used together")
    expect run_command("small.csv --samples 0").exit_code == 2
  })
}

test "an estimate that's close to alpha isn't called either way" with scenarios {
  with_tool(() => {
    output = run_command("small.csv --samples 1000 --alpha 0.015").stdout
    expect output.contains("  unclear\n")
    expect output.ends_with(
      ": 0 (estimate)\nToo close to call: 1. More --samples may settle that.\n"
    )
  })
}

// For `sour`, the band is 60.8 ± 23.8.
test "an estimate on the very edge of the band is unclear" with scenarios {
  expected = """
    12 tasters, 3 recipes, 8 attributes
    Estimate: a sample of 1,216 was counted (seed 11).

    attribute   current  less sugar  less salt  count         p  adj. count   adj. p  holds up
    sweet          5.75        4.50       6.25      3  ~0.00329          12  ~0.0107  yes
    sour           4.50        5.50       5.42      2  ~0.00247          37  ~0.0313  unclear
    thick          6.08        5.00       5.75     60   ~0.0502         330   ~0.272  no
    salty          5.42        5.83       5.08     79   ~0.0658         330   ~0.272  no
    aftertaste     3.75        3.58       3.17    241    ~0.199         658   ~0.542  no
    spice          4.25        3.67       4.25    229    ~0.189         658   ~0.542  no
    tomato         6.00        6.42       6.08    667    ~0.549         870   ~0.716  no
    bitter         2.33        2.42       2.50  1,172    ~0.964       1,172   ~0.964  no

    Differences that hold up at 0.05, allowing for 8 attributes: 1 (estimate)
    Too close to call: 1. More --samples may settle that.

    """
  with_tool(() => {
    expect run_command("--samples 1216 --seed 11", input: ketchup)
      == CommandResult { stdout: expected }
  })
}

test "a p-value that rounds up to a power of ten still has three digits" with scenarios {
  rows = List.filled_by(40, t => "t{t + 1},old,1\nt{t + 1},new,9\n")
  input = "taster,recipe,sweet\n{rows.join("")}"
  expected = """
    40 tasters, 2 recipes, 1 attribute
    Estimate: a sample of 1,000,000 was counted (seed 1).

    attribute   old   new  count            p  adj. count       adj. p  holds up
    sweet      1.00  9.00      0  ~0.00000100           0  ~0.00000100  yes

    Differences that hold up at 0.05, allowing for 1 attribute: 1 (estimate)

    """
  with_tool(() => {
    expect run_command("", input) == CommandResult { stdout: expected }
    expect run_command("--pairs --csv --samples 1000", input).stdout
      .ends_with(",0,0.00100,0,0.00100,0.00100,yes,estimate\n")
  })
}

test "with --csv, an estimate with no hits has a p-value above 0" with scenarios {
  rows = List.filled_by(40, t => "t{t + 1},old,5,1\nt{t + 1},new,5,9\n")
  input = "taster,recipe,salty,sweet\n{rows.join("")}"
  expected = """
    attribute,old,new,count,p,adj. count,adj. p,holds up,method
    sweet,1.00,9.00,0,0.00100,0,0.00100,yes,estimate
    salty,5.00,5.00,999,1.00,999,1.00,no,estimate

    """
  with_tool(() => {
    expect run_command("--csv --samples 999", input) == CommandResult { stdout: expected }
  })
}
