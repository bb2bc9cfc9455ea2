// Reordering a ranking. The page does this too, so that a drag shows before it's been saved.

// Puts `id` just ahead of `before`, or last if that's none. If either has left the ranking, as it
// may have on another device, nothing moves.
pub fn moved(choices: [Text], id: Text, before: Text?) -> List<Text> {
  claim is_permutation(result, choices)
  claim result.filter(it => it != id) == choices.filter(it => it != id)
  claim if choices.has(id) and before is none { result.last() == id }
  claim if choices.has(id) and before is some(next) and next != id and choices.has(next) {
    any at in 1..result.size { result[at - 1] == id and result[at] == next }
  }

  var reordered: List<Text> = choices
  from = reordered.find(id) else return choices
  _ = reordered.remove(from)
  prove choices == choices[..from] + [id] + choices[from + 1..]
    and reordered == choices[..from] + choices[from + 1..]
  prove reordered.filter(it => it != id) == choices.filter(it => it != id)
  spec rest = reordered
  to = if before is some(next) { reordered.find(next) else return choices } else { reordered.size }
  reordered.insert(to, id)
  prove reordered == rest[..to] + [id] + rest[to..] and rest == rest[..to] + rest[to..]
  reordered
}

const abc: List<Text> = ["a", "b", "c"]

expect moved(abc, "c", "a") == ["c", "a", "b"]
expect moved(abc, "a", "c") == ["b", "a", "c"]
expect moved(abc, "a", none) == ["b", "c", "a"]

expect moved(abc, "a", "a") == abc
  and moved(abc, "a", "gone") == abc
  and moved(abc, "gone", "a") == abc
