import ./driving { transcript }
import ./phrasebook { Claim }

test "a plain so that leads to can't gives a result, unless no reason comes before it" {
  claimed = each(Claim.all)
  for verb in ["can't", "cannot", "couldn't", "could not", "really can't"] {
    ending = "sheep {verb} sleep"
    for before in [
      "hay is dull",
      "hay is dull because it rains",
      "{claimed.stated} because it rains",
    ] {
      expect transcript([claimed.stated, "{before} so {ending}"])
        == transcript([claimed.stated, "{before}, so {ending}"])
    }

    expect transcript([claimed.stated, "hay is dull so that {ending}"])
      == transcript([claimed.stated, "hay is dull because {ending}"])
    for before in ["", "no idea", claimed.stated] {
      expect transcript([claimed.stated, "{before} so {ending}"])
        == transcript([claimed.stated, ending])
    }
  }
}
