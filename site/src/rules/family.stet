// The shoes that are on the rack to begin with. Their taps are made up, stumbles and all, and are
// read in the same way as anyone's.
import ./shoes { Shoes }
import ./takes { Take }

// He swings, with each "&" about a third of a step late.
pub const grandfather = Shoes {
  id: "grandfather",
  name: "Grandfather",
  leather: :chestnut,
  tapped: Take {
    pace: :brisk,
    taps: [
      -571,
      34, 441, 644, 1039, 1238, 1642, 1842, 2258,
      2445, 2825, 3046, 3435, 3653, 4038, 4235, 4282, 4655,
      4834, 5229, 5449, 5850, 6162, 6449, 6644, 7053,
      7247, 7649, 7821, 8268, 8425, 8815, 9039, 9438,
    ],
  },
}

// She can't wait, and snatches at each "&".
const aunt_rosa = Shoes {
  id: "aunt-rosa",
  name: "Aunt Rosa",
  leather: :cherry,
  tapped: Take {
    pace: :brisk,
    taps: [
      -9, 238, 595, 811, 1197, 1452, 1798, 2017,
      2392, 2646, 3068, 3226, 3586, 3854, 4179, 4414,
      4773, 5035, 5375, 5611, 5987, 6237, 6584, 6811,
      7184, 7453, 7798, 8004, 8370, 8629, 8979, 9186,
      9590,
    ],
  },
}

// He drags on 2 and 4, and then has to catch up.
const uncle_theo = Shoes {
  id: "uncle-theo",
  name: "Uncle Theo",
  leather: :blue,
  tapped: Take {
    pace: :brisk,
    taps: [
      23, 372, 700, 1013, 1222, 1479, 1889, 2226,
      2420, 2768, 3113, 3425, 3622, 3973, 4308, 4624,
      4830, 4882, 5176, 5502, 5821, 6031, 6379, 6694, 7050,
      7243, 7889, 8229, 8441, 8761, 9113, 9448,
    ],
  },
}

pub const family: List<Shoes> = [grandfather, aunt_rosa, uncle_theo]
