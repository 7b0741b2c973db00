// Shows that a search from the roots finds just the claims that stand.
part of memory

// The set has every root, and every reason for a claim that it has.
spec fn is_closed(live: Set<Text>, told: [Told]) -> Bool {
  (every key: Text {
    if is_root(key, told) { live.has(key) }
  })
    and every each in told {
      every key: Text {
        if live.has(each.about.key) and gives(each, key) { live.has(key) }
      }
    }
}

// Each claim is a root, or a reason for an earlier one.
spec fn is_grounded(keys: [Text], told: [Told]) -> Bool {
  every at, key in keys {
    is_root(key, told) or any earlier in 0..at {
      any each in told { each.about.key == keys[earlier] and gives(each, key) }
    }
  }
}

proof fn finds_what_stands(live: Set<Text>, told: [Told]) {
  require is_closed(live, told) and is_grounded(live.keys(), told)
  claim every key: Text { live.has(key) == stands(key, told) }

  prove every depth: Depth {
    every key: Text {
      if hangs_within(key, told, depth.links) { live.has(key) }
    }
  } by {
    misses_none(live, told, depth.links)
  }

  adds_none(live.keys(), told, live.keys().size)
}

proof fn misses_none(live: Set<Text>, told: [Told], links: Int) {
  require is_closed(live, told)
  claim every key: Text {
    if hangs_within(key, told, links) { live.has(key) }
  }

  decreases links

  if links > 0 { misses_none(live, told, links - 1) }
}

proof fn adds_none(keys: [Text], told: [Told], count: Int) {
  require 0 <= count <= keys.size and is_grounded(keys, told)
  claim every at in 0..count { stands(keys[at], told) }

  if count > 0 {
    adds_none(keys, told, count - 1)
    key = keys[count - 1]
    prove every each in told {
      if stands(each.about.key, told) and gives(each, key) { stands(key, told) }
    } by {
      reason_stands(each, key, told)
    }
  }
}

pub proof fn root_stands(key: Text, told: [Told]) {
  require is_root(key, told)
  claim stands(key, told)
}

proof fn reason_stands(each: Told, key: Text, told: [Told]) {
  require told.has(each) and stands(each.about.key, told) and gives(each, key)
  claim stands(key, told)

  prove every depth: Depth {
    if hangs_within(each.about.key, told, depth.links) { stands(key, told) }
  } by {
    prove hangs_within(each.about.key, told, max(depth.links, 0))
    stands_at(key, told, Depth { links: max(depth.links, 0) + 1 })
  }
}

proof fn stands_at(key: Text, told: [Told], depth: Depth) {
  require hangs_within(key, told, depth.links)
  claim stands(key, told)
}

proof fn more_told_still_stands(before: [Told], after: [Told]) {
  require every told in before { after.has(told) }
  claim every key: Text {
    if stands(key, before) { stands(key, after) }
  }

  prove every depth: Depth {
    every key: Text {
      if hangs_within(key, before, depth.links) { stands(key, after) }
    }
  } by {
    still_hangs(before, after, depth.links)
  }
}

proof fn still_hangs(before: [Told], after: [Told], links: Int) {
  require every told in before { after.has(told) }
  claim every key: Text {
    if hangs_within(key, before, links) { hangs_within(key, after, links) }
  }

  decreases links

  if links > 0 { still_hangs(before, after, links - 1) }
}

proof fn claims_stand(told: [Told]) {
  claim every key: Text {
    if is_root(key, told) { stands(key, told) }
  }

  claim every each in told {
    if stands(each.about.key, told) and each.answer is :because(reason) | :agreed(reason) {
      stands(reason.key, told)
    }
  } by {
    if each.answer is :because(reason) | :agreed(reason) { reason_stands(each, reason.key, told) }
  }
}
