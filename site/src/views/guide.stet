// A reminder of the notation.

pub data Example { key code: Text, meaning: Text }

pub const examples: List<Example> = [
  Example { code: "0/45/90", meaning: "Plies, from the mandrel out. A new line works as / does." },
  Example { code: "+-45", meaning: "A pair, +45 and then −45. ±45 is the same." },
  Example { code: "0x3", meaning: "Three of a ply." },
  Example { code: "[0/90]2", meaning: "A group, twice." },
  Example { code: "[0/45]s", meaning: "Mirrored: 0/45/45/0. _s is the same." },
  Example {
    code: "[0/45/90]o",
    meaning: "Mirrored about the last ply: 0/45/90/45/0. _o is the same.",
  },
  Example { code: "0/45/90s", meaning: "A mirror is of one ply, pair or group: 0/45/90/90." },
  Example { code: "HM [0/90]", meaning: "Another material, for one ply, pair or group." },
  Example { code: "0 @40..120", meaning: "A patch of one ply or group, from 40 to 120 mm." },
  Example { code: "0 @mid..end-20", meaning: "Measured from the middle or the far end." },
  Example { code: "0x3 @0..90 step 15", meaning: "Each ply is 15 mm shorter at its free edges." },
  Example { code: "±45x2 @0..90 step 15 per 2", meaning: "Stepped two plies at a time." },
  Example { code: "# note", meaning: "The rest of the line is ignored." },
]

pub view Guide() {
  <details>
    <summary>"How to write a layup"</summary>
    <dl>
      for example in examples {
        <div><dt><code>{example.code}</code></dt><dd>{example.meaning}</dd></div>
      }
    </dl>
  </details>
}
