import ./helpers { after_a_theft, bring, each_random_turn }

test "the reveal tells of a theft and a fake" {
  expect lines(after_a_theft()).join("\n") == """
    THE WEEK IS OVER. Here is where everything really is.

        A  B  C  D  E  F  G  H  I  J  K  L  M  N  O
      +---------------------------------------------+
    1 |            ###       +          '''         | @  You    5
    2 |   [=][=]   ###               #########      | M  Mabel  0
    3 |   [=][=]         '''               ###      | O  Otto   2
    4 |                        ######             + |
    5 | +       ######            ###   '''         |
    6 |         ###          +                [=][=]|
    7 |   '''   ###            '''            [=][=]|
    8 |               [=][=]      #########         |
    9 |         '''   [=][=]          O2   '''      |
      +---------------------------------------------+

    Your bones
      --  marrowbone (5)     still being carried

    Mabel's bones
      Nothing at all.

    Otto's bones
      K9  pig's trotter (2)  buried Tuesday afternoon, seen by nobody

    Nobody's bones
      A5  antler (3)         lying by the bin
      A5  drumstick (1)      lying by the bin
      A5  rubber bone (1)    lying by the bin
      H1  biscuit bone (1)   lying by the door
      H6  fish bone (1)      lying by the bench
      O4  duck wing (1)      lying by the gate
      O4  soup bone (2)      lying by the gate
      --  Still indoors: wishbone, spare rib, lamb chop, turkey neck, rawhide knot,
          oxtail, beef knuckle, mutton shank, T-bone, ham bone, venison shin,
          Sunday joint.

    What you got wrong
      G4  "There's a bone here." Otto faked it on Wednesday afternoon.
      G5  "My pig's trotter is here." Otto dug it up on Tuesday afternoon.
      --  "Mabel saw the digging at G4." It was too far to make out.
      --  "Otto didn't see the digging at G5." Oh, but Otto did.

    What Mabel got wrong
      Nothing at all.

    What Otto got wrong
      --  "Mabel saw the digging at G4." It was too far to make out.

    You win, with 5 points. Good dog!
    """
}

// Reads the reveal as a player would. A bone with its worth is a row under its owner's heading.
fn expect_every_bone_listed(game: Game) {
  var heading: Text = "", listed = Map<Bone, (Text, Text)>()
  for line in lines(game) {
    if not line.starts_with(" ") { heading = line }
    for bone in Bone.all {
      if not line.contains("{bone.title} ({bone.worth})") { continue }
      expect not listed.has(bone)
      listed[bone] = (copy heading, copy line[2..4])
    }
  }

  headings = ["Your bones", "Mabel's bones", "Otto's bones"]
  for bone in Bone.all {
    match game.world.place_of(bone) {
      :buried(spot, owner) => expect listed[bone] == (headings[Int(owner)], "{spot}")
      :carried(owner) => expect listed[bone] == (headings[Int(owner)], "--")
      :lying(landmark) => expect listed[bone] == ("Nobody's bones", "{landmark.spot}")
      :indoors => expect not listed.has(bone)
    }
  }
}

test "whenever the week is ended, each bone is listed once, where it really is" {
  each_random_turn(each(0..6), (_, dog, game) => {
    if dog is :otto and game.time.turn % 10 == 9 { expect_every_bone_listed(game) }
  })
}

test "the richest dog wins, and equals tie" {
  var world = World.new()
  expect verdict(world) == "All three of you tie, with 0 points each."
  bring(edit world, :otto, :wing, "H6")
  expect verdict(world) == "Otto wins, with 1 point."
  bring(edit world, :mabel, :fish, "H6")
  expect verdict(world) == "Mabel and Otto tie, with 1 point each."
  bring(edit world, :you, :ham, "H6")
  expect verdict(world) == "You win, with 4 points. Good dog!"
}
