import big { Integer }
import ./samples { at }

// There are few values, so that ties are common.
type Few = Int where 0 <= it <= 4

test "the worst are the first few of a full sort" (distances: Map<(Few, Few), Few>) {
  items = distances.map((place, distance) => (distance, place.0, place.1))
  count = each(0, 1, 3, 10)
  differences = items.map(((distance, column, row)) => Difference {
    position: at(row, column),
    squared_distance: Huge.new(Integer.from_int(distance), 0),
  })

  sorted = items.sorted_by(((distance, column, row)) => (-distance, column, row))
  expect worst(differences, count).map(found => found.position)
    == sorted.first_items(count).map(((_, column, row)) => at(row, column))
}
