// The shed lists the beams by name. aside.tests has setting them aside.
import ./player { player_in }
import ./screen_reader { shed_lines }

test "the shed lists each beam by name, with its tool marks" {
  var player = player_in(1)

  // They were felled in 1771, 1821, 1782 and 1880, and on the right in 1986, 1927, 1902 and 1735.
  expect shed_lines(player.press(""), 4) == [
    "▸ Bridge pile         axe-hewn            Holt Barn tie beam  mill-sawn",
    "  Chapel rafter       pit-sawn            Inn mantel          mill-sawn",
    "  Crag Barn cruck     axe-hewn            Mill lintel         mill-sawn",
    "  Granary post        pit-sawn            Tithe Barn purlin   axe-hewn",
  ]
}

test "the shed lists the strays among the other beams, by name" {
  var player = player_in(1, :master)

  // The strays are the Forge joist and the Granary post.
  expect shed_lines(player.press(""), 5) == [
    "▸ Bridge pile         mill-sawn           Holt Barn tie beam  mill-sawn",
    "  Chapel rafter       axe-hewn            Inn mantel          pit-sawn",
    "  Crag Barn cruck     axe-hewn            Mill lintel         pit-sawn",
    "  Forge joist         axe-hewn            School sill         mill-sawn",
    "  Granary post        pit-sawn            Tithe Barn purlin   axe-hewn",
  ]
}
