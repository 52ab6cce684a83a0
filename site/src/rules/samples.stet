// The frame that a new visitor sees. Two of its tubes have a fault, to show how one is reported.
import ./frame { Frame }
import ./material
import ./tube { Tube }

const down_tube = Tube {
  id: 1,
  name: "Down tube",
  length: 620,
  mandrel: 42,
  code: """
    # The first ply goes on the mandrel.
    [±45/HM 0x2/90]o

    # Head tube and bottom bracket
    [±30]2 @0..130 step 50 per 2
    0x3 @end-170..end step 45

    # Bottle bosses. Try adding: step 25
    [0/90/0] @230..370

    TW 0
    """,
}

const top_tube = Tube {
  id: 2,
  name: "Top tube",
  length: 540,
  mandrel: 32,
  code: """
    # Butted: thick ends, a thin middle
    90/±45
    0x3 @0..150 step 40
    HM 0x2
    0x2 @end-120..end step 50
    ∓45/0
    """,
}

const chainstay = Tube {
  id: 3,
  name: "Chainstay",
  length: 400,
  mandrel: 20,
  code: """
    # Glass keeps carbon off the dropout.
    GL 0 @end-50..end
    [±30/0]2s

    # One of these outruns its partner.
    45 @0..160
    -45 @0..100

    TW 0
    """,
}

pub const starting_frame = Frame {
  tubes: [down_tube, top_tube, chainstay],
  materials: material.stock,
}
