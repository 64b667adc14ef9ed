// A first draft, with faults that a walk in the intended order never meets.
title The Vanishing of the Marigold
range 3

map
####B######D###########
#.......#.....#...5...#
#.......#.....#.......#
#.......+.....+.......E
#.......#.....#.......#
#...2...#..4..#.......#
##+###+##########F#+###
#...#.......#.........#
#.1.#..3....C.........#
#...#.......#.........#
#...#########..6......G
#...#...7...#.........#
#...+.......+.........#
A...#.......#.........#
#...#.......#.........#
##*####=#H#############
end

room 1: Foyer
room 2: Harbor
room 3: Cabin
room 4: Storm
room 5: Inquiry
room 6: Island
room 7: Shop

panel A faces east: A ship leaves port
  introduces the Marigold
  text In March 1871 the brig Marigold left Falmouth with a crew of nine. She never arrived.

panel B faces south: Forty crates of silver
  assumes the Marigold
  introduces the silver
  text Her hold was sealed, and insured for more than the ship was worth.

panel C faces west: Captain Ada Voss
  assumes the Marigold
  introduces Captain Voss
  text Twenty years at sea, no ship lost, and debts that nobody knew of.

panel D faces south: The night of the storm
  assumes the Marigold
  introduces the wreck
  text At dawn a lifeboat washed ashore. It was empty, and quite dry inside.

panel E faces west: Who was to blame?
  assumes the wreck
  assumes Captain Voss
  text The inquiry found that Voss had gone down with her ship.

panel F faces north: The insurers pay
  assumes the silver
  assumes the wreck
  text Eleven thousand pounds went to a widower whom nobody had ever met.

panel G faces west: A grave dated 1902
  range 4
  assumes Captain Voss
  assumes the wreck
  introduces the faked sinking
  text Voss died in her bed on Tristan, thirty-one years later, in a house roofed with a brig's keel.

panel H faces north: Take the story home
  gives away the faked sinking
  text Tea towels, 12 pounds: "I faked my own shipwreck and all I got was this island."
