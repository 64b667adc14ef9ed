title The Vanishing of the Marigold

map
#######################
#.......#.....#.......#
#.......#.....#.......#
#.......+.....+.......#
#.......#.....#.......#
#.......#.....#.......#
##+###+###########+####
#...#.......#.........#
#...#.......#.........#
#...#.......#.........#
#...#########.........#
#...#.......#.........#
#...+.......+.........#
#...#.......#.........#
#...#.......#.........#
##*#####=##############
end
