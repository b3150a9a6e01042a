import multimap { MultiMap }
import multimap/hashing { Hashed }

type Login { name: Text }

Login is Equal {
  fn equals(self, other: Login) -> Bool { @name.equals_no_case_ascii(other.name) }
}

// The hash has to ignore all that `equals` does.
Login is Hashed {
  fn hash(self, seed: u64) -> u64 { @name.lower_ascii().hash(seed) }
}

fn main() {
  var index = MultiMap<Login, u32>.new()
  index.append(Login { name: "Ann" }, 1)
  index.append(Login { name: "ANN" }, 2)
  index.append(Login { name: "Bob" }, 3)
  Console.print("{index.key_count()} keys")            // 2 keys
  Console.print("{index.get(Login { name: "ann" })}")  // [1, 2]
  Console.print("{index.get(Login { name: "BOB" })}")  // [3]
}
