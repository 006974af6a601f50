# Fewest Rectangles Partition

Divides a right-angled shape with holes into the fewest possible rectangles.
