// Whole legends, exactly as they're printed and saved.
import server/scenarios { CommandResult, run_command }
import ../main { with_tool }
import ./runs { read_legend }

const color_key = """
  Colors, from highest to lowest:
    #faf8f4  land  snow
    #bcaea0  land  peaks
    #967a58  land  mountains
    #ac9c60  land  highlands
    #92a458  land  hills
    #669448  land  plains
    #427e3e  land  lowlands
    #ded096  land  beach
    #56a4c8  sea   shallows
    #347eb4  sea   shelf
    #22609c  sea   slope
    #1a4e8a  sea   ocean
    #15417a  sea   deep
    #11366c  sea   abyss
  """

fn expect_legend(folder: Str, options: Str, text: Text) {
  with_tool(() => {
    expect run_command("{folder} {options}") == CommandResult { stdout: text }
    expect read_legend(folder) == text
  })
}

test "the legend is printed and saved" with scenarios {
  expect_legend(
    "out",
    "--seed 9 --land 0.4 --size 1 --lat -33.9 --lon 151.2",
    """
      Seed            9
      Globe faces     33.9 S, 151.2 E
      Land requested  0.400000
      Land reached    0.500000

      {color_key}

      """,
  )
}

test "a run from above the south pole, into folders that are missing" with scenarios {
  expect_legend(
    "atlas/new/w",
    "--seed 0 --size 5 --lat -90 --lon 180",
    """
      Seed            0
      Globe faces     90 S, 180 W
      Land requested  0.300000
      Land reached    0.294098

      {color_key}

      """,
  )
}

test "a run whose centre is halfway between two edges" with scenarios {
  expect_legend(
    "w",
    "--land 0.5 --size 6 --centre 15",
    """
      Seed            1
      Globe faces     0 N, 0 E
      Map centre      30 E
      Land requested  0.500000
      Land reached    0.500000

      {color_key}

      """,
  )
}

test "a run that lists, faces and centres a dry world" with scenarios {
  expect_legend(
    "w",
    "--land 1 --size 7 --masses 99999999999999999999 --face 1 --centre -60",
    """
      Seed            1
      Globe faces     77.142858 N, 167.142858 W
      Map centre      51.428571 W
      Land requested  1.000000
      Land reached    1.000000

      {color_key}

      Land masses     1
        1  #e6194b  1.000000  77.142858 N, 167.142858 W
      Other land      0.000000

      """,
  )
}

// Mass 4's true share is 0.0218345002, but the rows' rounded areas put it just under the half.
test "a run with a share that's very near a half" with scenarios {
  expect_legend(
    "w",
    "--seed 18446744073709551615 --land 0.1932 --size 54 --masses 4",
    """
      Seed            18446744073709551615
      Globe faces     0 N, 0 E
      Land requested  0.193200
      Land reached    0.193289

      {color_key}

      Land masses     46
        1  #e6194b  0.037185  15 S, 55 W
        2  #3cb44b  0.026925  48.333334 N, 131.666667 W
        3  #ffe119  0.025561  1.666666 S, 15 E
        4  #f58231  0.021834  68.333334 N, 128.333333 E
      Other land      0.081784

      """,
  )
}
