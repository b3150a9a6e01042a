// A program that uses the package to find photos by their tags.
import multimap { MultiMap }

data Photo { file: Text, tags: Text }

const photos: List<Photo> = [
  Photo { file: "heron.jpg", tags: "bird river" },
  Photo { file: "otter.jpg", tags: "river blurry" },
  Photo { file: "gull.jpg", tags: "bird harbor" },
  Photo { file: "dipper.jpg", tags: "bird river" },
]

fn print_index(index: MultiMap<Text, Int>) {
  // Keys come in no particular order, but each one's values are in the order they were added.
  for entry in index.entries().list().sorted_by(each_entry => each_entry.key) {
    files = entry.values.map(id => photos[id].file)
    Console.print("  {entry.key}: {files.join(", ")}")
  }
}

fn main() {
  var index = MultiMap<Text, Int>.new(max_waste_percent: 25)
  for id, photo in photos {
    for tag in photo.tags.words() { index.append(tag, id) }
  }

  Console.print("{index.get("bird").size} of the photos show birds. All the tags:")
  print_index(index)

  // "blurry" goes along with its only photo.
  otter = 1
  for tag in photos[otter].tags.words() { index.remove(tag, otter) }
  Console.print("Without {photos[otter].file}:")
  print_index(index)
}
