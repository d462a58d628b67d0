# The ferryman confesses only to a passenger whom he trusts, and who hasn't lied to him.
score trust = 1
score coins = 2
flag lied
flag knows_name
flag has_locket

scene landing: The Landing
  > Mist lies on the river. An old man is bailing a flat black boat.

  line greet: "Cold night for it."
    once
    set trust += 2
    > "They're all cold," he says, but he shifts his lantern to light your way.
  line chapel: Walk up to the chapel.
    if visits(chapel) < 2
    go chapel
  line board: Step aboard.
    go toll

scene chapel: The Drowned Chapel
  > Water stands between the pews. One candle is still burning.

  line plaque: Read the plaque under the candle.
    once
    set knows_name = true
    > MARA, AGED NINE. THE RIVER KEPT HER.
  line font: Reach into the font.
    once
    if visits(chapel) >= 2 or knows_name
    set has_locket = true
    > Your fingers close on a child's locket.
  line leave: Go back down to the river.
    go landing

scene toll: The Toll
  > He holds out a palm as creased as a map. "Two coins."

  line pay: Pay him.
    if coins >= 2
    set coins -= 2
    set trust += 1
    > He doesn't count them.
    go shallows
  line plead: "I haven't a penny."
    set lied = true
    set trust -= 2
    > Your purse clinks as you sit. He says nothing.
    go shallows

scene shallows: The Shallows
  > Reeds drag along the hull. He's breathing hard.

  line row: Offer to take an oar.
    set trust += 1
    > He makes room on the bench.
    go midstream
  line hurry: "Can't this go any faster?"
    set trust -= 1
    go midstream

scene midstream: Midstream
  > Both banks are gone. He ships the oars, and lets the boat turn.

  line mara: "Who was Mara?"
    once
    if knows_name
    set trust += 1
    > "Somebody's daughter," he tells the water.
  line confession: "You can tell me what happened."
    if trust >= 4 and not lied
    if heard(midstream.mara) or has_locket
    go confession
  line haggle: "Wait. Let me pay you after all."
    if lied and coins >= 2
    set coins -= 2
    set lied = false
    set trust += 1
    > "I wondered how long you'd sit on them."
  line silence: Say nothing.
    go far_bank

scene confession: The Confession
  > "I heard her calling from the weir. I had a paying fare aboard, and I finished the crossing."

  line forgive: "You've carried it far enough."
    set trust += 2
    go far_bank

scene far_bank: The Far Bank
  > The keel grates on shingle. When you look back, there's only mist.
