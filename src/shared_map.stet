// A map from text that's cheap to copy, which is what makes a snapshot cheap. Its entries are
// spread over buckets that the copies share, and a write copies only the bucket that it changes.
import crc

const bucket_count = 1024

type Bucket<V> = Frozen<Map<Text, Frozen<V>>>

pub type SharedMap<V: Copy + Owned> { buckets: Frozen<List<Bucket<V>>> }
  claim @buckets.size == bucket_count
  claim every at, bucket in @buckets {
    every key: Text {
      if bucket.has(key) { bucket_of(key) == at }
    }
  }

fn bucket_of(key: Str) -> Size { Int(crc.crc32c(0, key)) % bucket_count }

pub fn SharedMap.new() -> SharedMap<V> {
  claim every key: Text { result.get(key) is none }

  SharedMap { buckets: Frozen.of(List.filled(bucket_count, Frozen.of(Map<Text, Frozen<V>>()))) }
}

pub fn SharedMap.get(self, key: Str) -> read V? { (try @buckets[bucket_of(key)].get(key)).value }

pub fn SharedMap.put(edit self, key: Str, take value: V) {
  claim identical(@get(key), some(old value))
  claim every other: Text {
    other == key or identical(@get(other), (old self).get(other))
  }

  shared = Frozen.of(value)
  @buckets.edit_value(buckets => buckets[bucket_of(key)].edit_value(bucket => bucket[key] = shared))
}

// Changes a key's value, which starts as `initial` if it had none. The value is only copied if
// another map shares it.
pub inline fn SharedMap.update(
  edit self,
  key: Str,
  take initial: V,
  change: nonblocking fn(edit V),
) {
  @buckets.edit_value(buckets => buckets[bucket_of(key)].edit_value(bucket => {
    bucket.get_or_insert(key, Frozen.of(initial)).edit_value(change)
  }))
}

// Returns the keys in order.
pub fn SharedMap.keys(self) -> List<Text> {
  claim every key: Text { result.has(key) == (@get(key) is not none) }
  claim result.all_distinct(key => key)

  var keys = List<Text>()
  for at, bucket in @buckets {
    invariant every key: Text {
      keys.has(key) == (bucket_of(key) < at and @get(key) is not none)
    }

    invariant keys.all_distinct(key => key)

    keys.append(bucket.keys())
  }

  keys.sort()
  keys
}
