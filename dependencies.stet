// What capabilities need of each other.

import ./needs { Need }

// Says that `capability` only works while `need` is met by capabilities that work.
pub data Dependency { capability: Text, need: Need }
