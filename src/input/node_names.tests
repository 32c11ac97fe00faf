expect node_names(["a/cars.csv", "b/cars.csv", "b/hotels.csv", "boats"])
  == ["a/cars.csv", "b/cars.csv", "hotels", "boats"]

expect node_names(["cars.csv", "old/cars.csv", "cars.csv.csv"])
  == ["cars.csv", "old/cars.csv", "cars.csv.csv"]

type PathPart = Int where 0 <= it <= 2

test "different paths give different names" (parts: List<(PathPart, PathPart)>) {
  folders = ["", "a/", "b/"]
  paths = Set.of(parts.map(((folder, endings)) => "{folders[folder]}x{".csv".repeat(endings)}"))
  expect Set.of(node_names(paths.keys())).size == paths.size
}

expect node_names(["ca\nrs.csv"]) == ["ca\u{fffd}rs"]
