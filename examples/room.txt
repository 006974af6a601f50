##D##
#...#
#####
