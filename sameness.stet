// Tells whether two values are the very same. `==` can't, since it takes 0.0 for -0.0, ignores the
// order of a Set or a Map, and says that a NaN differs from itself.

import bitset { BitSet }
import sorted { SortedMap, SortedSet }
import type_parts { Array }

// The member has no claim, since each importer's release would have to prove that for its own
// types, and could fail.
pub trait Comparable: Equal reads {
  // True exactly when no function could tell the two values apart.
  is_identical(self, other: Self) -> Bool uses nothing

  else "If it's your own record, write `T is interest.Comparable \{ may read }` below it. Otherwise hold it in a record that gives its own `is_identical`."
}

F64 is Comparable {
  fn is_identical(self, other: Self) -> Bool { @bits() == other.bits() }
}

F32 is Comparable {
  fn is_identical(self, other: Self) -> Bool { @bits() == other.bits() }
}

BitSet is Comparable {
  fn is_identical(self, other: Self) -> Bool { self == other }
}

List<T: Comparable> is Comparable {
  fn is_identical(self, other: Self) -> Bool {
    @size == other.size and every at in 0..@size { self[at].is_identical(other[at]) }
  }
}

Array<T: Comparable, n> is Comparable {
  fn is_identical(self, other: Self) -> Bool {
    every at in 0..n { self[at].is_identical(other[at]) }
  }
}

Deque<T: Comparable> is Comparable {
  fn is_identical(self, other: Self) -> Bool {
    @size == other.size and every at in 0..@size { self[at].is_identical(other[at]) }
  }
}

Set<K: Key> is Comparable {
  fn is_identical(self, other: Self) -> Bool {
    @size == other.size and every at in 0..@size { @key_at(at) == other.key_at(at) }
  }
}

Map<K: Key, V: Comparable> is Comparable {
  fn is_identical(self, other: Self) -> Bool {
    @size == other.size and every at in 0..@size {
      @key_at(at) == other.key_at(at) and @value_at(at).is_identical(other.value_at(at))
    }
  }
}

SortedSet<K: Key + Ordered> is Comparable {
  fn is_identical(self, other: Self) -> Bool { self == other }
}

SortedMap<K: Key + Ordered, V: Comparable> is Comparable {
  fn is_identical(self, other: Self) -> Bool {
    @size == other.size
      and @iter().all((key, ours) => other.get(key) is some(theirs) and ours.is_identical(theirs))
  }
}

every record of Comparable is Comparable {
  fn is_identical(self, other: Self) -> Bool {
    for part in Self {
      if not self[part].is_identical(other[part]) { return false }
    }

    true
  }
}

every wrapper of Comparable is Comparable {
  fn is_identical(self, other: Self) -> Bool {
    for part in Self {
      if not self[part].is_identical(other[part]) { return false }
    }

    true
  }
}

every variant of Comparable is Comparable {
  fn is_identical(self, other: Self) -> Bool {
    match self {
      for case(ours) => {
        case(theirs) = other else return false
        for part in case {
          if not ours[part].is_identical(theirs[part]) { return false }
        }

        true
      }
    }
  }
}

// A type that can be a key holds no float, Set or Map, so its `==` is exact. Any other type that
// hides its parts is refused, since a guess would lose a demand or invent a change. That includes a
// Url, whose `==` ignores marks such as whether it came from outside.
every other KeyLike is Comparable {
  fn is_identical(self, other: Self) -> Bool { self == other }
}

// A block's head can't name a built-in trait, so this stands for Key.
trait KeyLike: Key {}
every other type is KeyLike {}
